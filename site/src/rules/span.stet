// A border's span is the straight distance between its two furthest points.
import ./grid { CellCm }
import ./spots { Spot }

// The square of the distance between two spots, in half cells.
spec fn square_between(a: Spot, b: Spot) -> Int {
  (a.x - b.x) * (a.x - b.x) + (a.y - b.y) * (a.y - b.y)
}

// Some two of the spots are at least this far apart.
pub spec fn stretch_over(spots: [Spot], cell_cm: Int, length_cm: Int) -> Bool {
  any a in spots {
    any b in spots {
      4 * length_cm * length_cm <= square_between(a, b) * cell_cm * cell_cm
    }
  }
}

// It's rounded down to a whole centimeter.
pub spec fn is_span(spots: [Spot], cell_cm: Int, span_cm: Int) -> Bool {
  opaque

  span_cm >= 0
    and stretch_over(spots, cell_cm, span_cm)
    and not stretch_over(spots, cell_cm, span_cm + 1)
}

pub fn span_of(spots: [Spot], cell_cm: CellCm) -> Int {
  require spots.size > 0
  claim is_span(spots, cell_cm, result)

  (greatest_square(spots) * cell_cm * cell_cm).isqrt() / 2
}

fn greatest_square(spots: [Spot]) -> Int {
  require spots.size > 0
  claim any a in spots {
    any b in spots { square_between(a, b) == result }
  }

  claim every a in spots {
    every b in spots { square_between(a, b) <= result }
  }

  var low = spots[0], high = spots[0]
  for done, spot in spots {
    invariant every seen in spots[..done] {
      low.x <= seen.x <= high.x and low.y <= seen.y <= high.y
    }

    low = Spot { x: min(low.x, spot.x), y: min(low.y, spot.y) }
    high = Spot { x: max(high.x, spot.x), y: max(high.y, spot.y) }
  }

  var greatest = 0
  for done, a in spots {
    invariant every tried in spots[..done] {
      every b in spots { square_between(tried, b) <= greatest }
    }

    // Few spots of a long border are far enough from a corner of the box round it to matter.
    (across, down) = (max(a.x - low.x, high.x - a.x), max(a.y - low.y, high.y - a.y))
    prove every b in spots { square_between(a, b) <= across * across + down * down } by {
      prove (a.x - b.x).abs() <= across and (a.y - b.y).abs() <= down
      prove (a.x - b.x) * (a.x - b.x) <= across * across
      prove (a.y - b.y) * (a.y - b.y) <= down * down
    }

    if across * across + down * down <= greatest { continue }
    for b in spots {
      greatest = max(greatest, (a.x - b.x) * (a.x - b.x) + (a.y - b.y) * (a.y - b.y))
    }
  }

  greatest
}
