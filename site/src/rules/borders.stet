// Where rooms meet.
import graph
import ./robot { touches_cell }
import ./rooms { Rooms }
import ./shape { Step, side_steps }
import ./spots { Spot }

// A stretch of border between two rooms, with the spots that lie on it.
pub data Border { from: Int, to: Int, spots: List<Spot> }

// A spot where two rooms might meet. The room with the lower number is `from`.
pub data Contact { from: Int, to: Int, spot: Spot }

// The cell at (x, y) and the next one, east or south, are in the contact's rooms, and its spot is
// on the side that they share.
spec fn Contact.is_on_side(self, rooms: Rooms, x: Int, y: Int, step: Step) -> Bool {
  if rooms.floor.grid.shape.cell_at(x, y) is none { return false }
  (here, there) = (rooms.at(x, y), rooms.at(x + step.dx, y + step.dy))
  step is :east | :south
    and @from < @to
    and ((here == @from and there == @to) or (here == @to and there == @from))
    and touches_cell(@spot, x, y)
    and touches_cell(@spot, x + step.dx, y + step.dy)
}

pub spec fn Contact.is_in(self, rooms: Rooms) -> Bool {
  any x: Int {
    any y: Int {
      @is_on_side(rooms, x, y, :east) or @is_on_side(rooms, x, y, :south)
    }
  }
}

pub spec fn Border.has(self, contact: Contact) -> Bool {
  @from == contact.from and @to == contact.to and @spots.has(contact.spot)
}

type SpotsBetween = Map<(Int, Int), Set<Spot>>

spec fn lists(between: SpotsBetween, contact: Contact) -> Bool {
  between.get((contact.from, contact.to)) is some(spots) and spots.has(contact.spot)
}

spec fn lists_side(between: SpotsBetween, rooms: Rooms, x: Int, y: Int, step: Step) -> Bool {
  every contact: Contact {
    not contact.is_on_side(rooms, x, y, step) or lists(between, contact)
  }
}

spec fn lists_row(between: SpotsBetween, rooms: Rooms, y: Int, width: Int) -> Bool {
  every x in 0..width {
    lists_side(between, rooms, x, y, :east) and lists_side(between, rooms, x, y, :south)
  }
}

// The sides of cells that lie between two rooms, sorted into unbroken stretches.
pub fn find(rooms: Rooms) -> List<Border> {
  claim every border in result { border.from < border.to }
  claim every contact: Contact {
    if contact.is_in(rooms) {
      any border in result { border.has(contact) }
    }
  }

  between = spots_between(rooms)
  var found = List<Border>()
  for (from, to), spots in between {
    invariant every contact: Contact {
      if lists(between, contact) and not _rest.has((contact.from, contact.to)) {
        any border in found { border.has(contact) }
      }
    }

    found.append(stretches(spots).map(stretch => Border { from, to, spots: stretch }))
  }

  found
}

fn spots_between(rooms: Rooms) -> SpotsBetween {
  claim every (from, to), _ in result { from < to }
  claim every contact: Contact { not contact.is_in(rooms) or lists(result, contact) }

  shape = rooms.floor.grid.shape
  var between = SpotsBetween()
  for y in 0..shape.height {
    for x in 0..shape.width {
      invariant every row in 0..y { lists_row(between, rooms, row, shape.width) }
      invariant lists_row(between, rooms, y, x)

      add_side(edit between, rooms, x, y, :east)
      add_side(edit between, rooms, x, y, :south)
    }
  }

  between
}

fn add_side(edit between: SpotsBetween, rooms: Rooms, x: Int, y: Int, step: Step) {
  proved require every (from, to), _ in between { from < to }
  claim every (from, to), _ in between { from < to }
  claim lists_side(between, rooms, x, y, step)
  claim every contact: Contact { not lists(old between, contact) or lists(between, contact) }

  here = rooms.at(x, y) else return
  there = rooms.at(x + step.dx, y + step.dy) else return
  if there == here { return }
  edit spots = between.get_or_insert((min(here, there), max(here, there)), Set())
  for along in -1..=1 {
    spots.add(Spot {
      x: 2 * x + 1 + step.dx + along * step.dy,
      y: 2 * y + 1 + step.dy + along * step.dx,
    })
  }
}

fn stretches(spots: Set<Spot>) -> List<List<Spot>> {
  claim every spot in spots {
    any stretch in result { stretch.has(spot) }
  }

  var found = List<List<Spot>>(), seen = Set<Spot>()
  for first in spots {
    if seen.has(first) { continue }
    stretch = graph.reachable([first], spot => {
      side_steps.map(step => spot.neighbor(step)).filter(next => spots.has(next))
    })

    for spot in stretch { seen.add(spot) }
    found.push(stretch.keys())
  }

  found
}

// The middle of each side that's between two rooms now, and was inside one with the earlier labels.
pub fn parted_since(earlier: [Int?], rooms: Rooms) -> List<Spot> {
  (shape, labels) = (rooms.floor.grid.shape, rooms.parts.labels)
  var parted = List<Spot>()
  for y in 0..shape.height {
    for x in 0..shape.width {
      cell = y * shape.width + x
      (east, south) = (cell + 1, cell + shape.width)
      if x + 1 < shape.width and labels[east] != labels[cell] and earlier[east] == earlier[cell] {
        parted.push(Spot { x: 2 * x + 2, y: 2 * y + 1 })
      }

      if south < labels.size and labels[south] != labels[cell] and earlier[south] == earlier[cell] {
        parted.push(Spot { x: 2 * x + 1, y: 2 * y + 2 })
      }
    }
  }

  parted
}
