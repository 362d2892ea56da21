// Where rooms meet.
import graph
import ./robot { touches_cell }
import ./rooms { Rooms }
import ./shape { Step, max_side, side_steps }
import ./spots { Spot, middle_of }

// A stretch of border between two rooms, with the spots that lie on it.
pub data Border { from: Int, to: Int, spots: List<Spot> }

// A spot where two rooms might meet. The room with the lower number is `from`.
pub data Contact { from: Int, to: Int, spot: Spot }

// The cell at (x, y) and the next one, east or south, are in the contact's rooms, and its spot is
// on the side that they share.
spec fn Contact.is_on_side(self, rooms: Rooms, x: Int, y: Int, step: Step) -> Bool {
  if rooms.floor.grid.shape.cell_at(x, y) is none { return false }
  (here, there) = (rooms.at(x, y), rooms.at(x + step.dx, y + step.dy))
  step is :east | :south
    and @from < @to
    and ((here == @from and there == @to) or (here == @to and there == @from))
    and touches_cell(@spot, x, y)
    and touches_cell(@spot, x + step.dx, y + step.dy)
}

pub spec fn Contact.is_in(self, rooms: Rooms) -> Bool {
  any x: Int {
    any y: Int {
      @is_on_side(rooms, x, y, :east) or @is_on_side(rooms, x, y, :south)
    }
  }
}

pub spec fn Border.has(self, contact: Contact) -> Bool {
  @from == contact.from and @to == contact.to and @spots.has(contact.spot)
}

type SpotsBetween = Map<(Int, Int), Set<Spot>>

spec fn lists(between: SpotsBetween, contact: Contact) -> Bool {
  between.get((contact.from, contact.to)) is some(spots) and spots.has(contact.spot)
}

// The sides of cells that lie between two rooms, sorted into unbroken stretches.
pub fn find(rooms: Rooms) -> List<Border> {
  claim every border in result { border.from < border.to }
  claim every contact: Contact {
    if contact.is_in(rooms) {
      any border in result { border.has(contact) }
    }
  }

  between = spots_between(rooms)
  var found = List<Border>()
  for (from, to), spots in between {
    invariant every contact: Contact {
      if lists(between, contact) and not _rest.has((contact.from, contact.to)) {
        any border in found { border.has(contact) }
      }
    }

    found.append(stretches(spots).map(stretch => Border { from, to, spots: stretch }))
  }

  found
}

fn spots_between(rooms: Rooms) -> SpotsBetween {
  claim every (from, to), _ in result { from < to }
  claim every contact: Contact { not contact.is_in(rooms) or lists(result, contact) }

  sides = sides_between(rooms, (_, _) => true)
  var between = SpotsBetween()
  for done, side in sides {
    invariant every contact: Contact {
      every added in sides[..done] { not added.has(contact) or lists(between, contact) }
    }

    edit spots = between.get_or_insert((side.from, side.to), Set())
    for spot in side.spots() { spots.add(spot) }
  }

  between
}

fn stretches(spots: Set<Spot>) -> List<List<Spot>> {
  claim every spot in spots {
    any stretch in result { stretch.has(spot) }
  }

  var found = List<List<Spot>>(), seen = Set<Spot>()
  for first in spots {
    if seen.has(first) { continue }
    stretch = graph.reachable([first], spot => {
      side_steps.map(step => spot.neighbor(step)).filter(next => spots.has(next))
    })

    for spot in stretch { seen.add(spot) }
    found.push(stretch.keys())
  }

  found
}

// The middle of each side that's between two rooms now, and was inside one with the earlier labels.
pub fn parted_since(earlier: [Int?], rooms: Rooms) -> List<Spot> {
  sides_between(rooms, (cell, next) => earlier.get(cell) == earlier.get(next))
    .map(side => side.middle())
}

// The east or south side of the cell at (x, y), where that's between two rooms.
type Side { from: Int, to: Int, x: Int, y: Int, step: Step }
  claim @from < @to and @step is :east | :south
  claim 0 <= @x < max_side and 0 <= @y < max_side

fn Side.middle(self) -> Spot { middle_of(@x, @y).neighbor(@step) }

// From one end to the other, in reading order.
fn Side.spots(self) -> [Spot; 3] {
  (back, on) = if @step is :east { (Step.north, Step.south) } else { (Step.west, Step.east) }
  [@middle().neighbor(back), @middle(), @middle().neighbor(on)]
}

spec fn Side.has(self, contact: Contact) -> Bool {
  @from == contact.from and @to == contact.to and @spots().has(contact.spot)
}

// Returns none unless the cell at (x, y) and the next one are in different rooms.
fn side_at(rooms: Rooms, x: Int, y: Int, step: Step) -> Side? {
  proved require step is :east | :south
  claim every contact: Contact {
    if contact.is_on_side(rooms, x, y, step) { result is some(side) and side.has(contact) }
  }

  (here, there) = (try rooms.at(x, y), try rooms.at(x + step.dx, y + step.dy))
  if here == there {
    none
  } else {
    Side { from: min(here, there), to: max(here, there), x, y, step }
  }
}

spec fn lists_row(sides: [Side], rooms: Rooms, y: Int, width: Int) -> Bool {
  every x in 0..width {
    (if side_at(rooms, x, y, :east) is some(side) { sides.has(side) })
      and (if side_at(rooms, x, y, :south) is some(side) { sides.has(side) })
  }
}

// The sides that are between two rooms, wherever the cells on their two hands are wanted.
fn sides_between(rooms: Rooms, are_wanted: fn(Int, Int) -> Bool) -> List<Side> {
  spec wants_all = every cell: Int {
    every next: Int { are_wanted(cell, next) }
  }

  claim every contact: Contact {
    if wants_all and contact.is_in(rooms) {
      any side in result { side.has(contact) }
    }
  }

  (shape, labels) = (rooms.floor.grid.shape, rooms.parts.labels)
  var sides = List<Side>()
  for y in 0..shape.height {
    for x in 0..shape.width {
      invariant if wants_all {
        every row in 0..y { lists_row(sides, rooms, row, shape.width) }
      }

      invariant if wants_all { lists_row(sides, rooms, y, x) }

      // This runs after each divide, so it passes quickly over the cells inside a room.
      cell = y * shape.width + x
      room = labels[cell] else continue
      if x + 1 < shape.width
          and labels[cell + 1] != room
          and are_wanted(cell, cell + 1)
          and side_at(rooms, x, y, :east) is some(side) {
        sides.push(side)
      }

      if y + 1 < shape.height
          and labels[cell + shape.width] != room
          and are_wanted(cell, cell + shape.width)
          and side_at(rooms, x, y, :south) is some(side) {
        sides.push(side)
      }
    }
  }

  sides
}
