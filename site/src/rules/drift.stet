// Whether a straightened ring has stayed near the cells that it stands for. Lengths are in cells.
import ./point { Point }

// Every point of each ring is within `leeway` of the other ring.
pub fn are_near(a: [Point], b: [Point], leeway: F64) -> Bool {
  follows(a, b, leeway) and follows(b, a, leeway)
}

// The ring is taken a cell's length at a time. If both ends of a piece are near one side of the
// guide, so is all that's between them.
fn follows(ring: [Point], guide: [Point], leeway: F64) -> Bool {
  var side = 0
  for index, start in ring {
    offset = ring[(index + 1) % ring.size].minus(start)
    pieces = max(offset.dot(offset).sqrt().ceil().to_int_clamped(), 1)
    for piece in 0..pieces {
      from = start.plus(offset.times(F64(piece) / F64(pieces)))
      to = start.plus(offset.times(F64(piece + 1) / F64(pieces)))
      side = side_near(guide, side, from, to, leeway) else return false
    }
  }

  true
}

// The two rings run the same way, so the search goes outward from the side that served last.
fn side_near(guide: [Point], last: Int, from: Point, to: Point, leeway: F64) -> Int? {
  for tried in 0..guide.size {
    side = (last + if tried % 2 == 0 { -tried / 2 } else { (tried + 1) / 2 }).floor_mod(guide.size)
    (start, end) = (guide[side], guide[(side + 1) % guide.size])
    if to.distance_to_segment(start, end) <= leeway
        and from.distance_to_segment(start, end) <= leeway {
      return side
    }
  }

  none
}

test "a ring that cuts off a spur or grows one has drifted, whichever is given first" {
  square = [(0.0, 0.0), (9.0, 0.0), (9.0, 9.0), (0.0, 9.0)].map(((x, y)) => Point { x, y })
  spurred = square + [(0.0, 5.0), (-3.0, 4.5), (0.0, 4.0)].map(((x, y)) => Point { x, y })
  expect are_near(square, spurred, 3.0) and are_near(spurred, square, 3.0)
  expect not are_near(square, spurred, 2.9) and not are_near(spurred, square, 2.9)
}
