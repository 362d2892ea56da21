// Compares the openings with a slow model, which floods the floor with every place that the robot
// could be. It shares no code with the borders, the clearances, the search or the check.
import graph
import random
import ./clearance { Spot }
import ./doors
import ./drawn
import ./floor { Floor }
import ./plan { convert }
import ./point { center_of }
import ./rooms { Rooms }

// One side of a cell, which has room `from` on one hand and `to` on the other.
data Contact { from: Int, to: Int, spots: List<Spot> }

fn contacts(rooms: Rooms) -> List<Contact> {
  var found = List<Contact>()
  for y in 0..rooms.floor.grid.shape.height {
    for x in 0..rooms.floor.grid.shape.width {
      here = rooms.at(x, y) else continue
      if rooms.at(x - 1, y) is some(left) and left != here {
        spots = List.filled_by(3, n => Spot { x: 2 * x, y: 2 * y + n })
        found.push(Contact { from: min(here, left), to: max(here, left), spots })
      }

      if rooms.at(x, y - 1) is some(above) and above != here {
        spots = List.filled_by(3, n => Spot { x: 2 * x + n, y: 2 * y })
        found.push(Contact { from: min(here, above), to: max(here, above), spots })
      }
    }
  }

  found
}

// Joins up the contacts that are between the same rooms and share a spot.
fn stretches(rooms: Rooms) -> List<Contact> {
  var found = List<Contact>()
  for contact in contacts(rooms) {
    var joined = copy contact, apart = List<Contact>()
    for other in found {
      is_alike = other.from == contact.from and other.to == contact.to
      if is_alike and contact.spots.any(spot => other.spots.has(spot)) {
        joined.spots.extend(other.spots)
      } else {
        apart.push(other)
      }
    }

    found = apart + [joined]
  }

  found
}

// The room of each cell that's nearer to the spot than `radius_cm`, or none for one that has none.
fn rooms_within(rooms: Rooms, spot: Spot, radius_cm: F64) -> List<Int?> {
  cell_cm = F64(rooms.floor.grid.cell_cm)
  (center, reach) = (spot.point(), (radius_cm / cell_cm).ceil().to_int_clamped() + 1)
  var found = List<Int?>()
  for y in spot.y / 2 - reach..=spot.y / 2 + reach {
    for x in spot.x / 2 - reach..=spot.x / 2 + reach {
      dx = (center.x - center.x.clamp(F64(x), F64(x + 1))) * cell_cm
      dy = (center.y - center.y.clamp(F64(y), F64(y + 1))) * cell_cm
      if dx * dx + dy * dy < radius_cm * radius_cm { found.push_unique(rooms.at(x, y)) }
    }
  }

  found
}

fn fits(rooms: Rooms, robot_cm: Int, spot: Spot) -> Bool {
  not rooms_within(rooms, spot, F64(robot_cm) / 2.0).has(none)
}

fn is_inside(rooms: Rooms, robot_cm: Int, spot: Spot, room: Int) -> Bool {
  rooms_within(rooms, spot, F64(robot_cm) / 2.0) == [some(room)]
}

// Whether the robot can get wholly inside the room from here, with its center never leaving it.
fn can_enter(rooms: Rooms, robot_cm: Int, start: Spot, room: Int) -> Bool {
  if not fits(rooms, robot_cm, start) { return false }
  reached = graph.reachable([start], spot => {
    if is_inside(rooms, robot_cm, spot, room) { return [] }
    [(1, 0), (0, 1), (-1, 0), (0, -1)]
      .map(((dx, dy)) => Spot { x: spot.x + dx, y: spot.y + dy })
      .filter(next => fits(rooms, robot_cm, next) and rooms_within(rooms, next, 0.01).has(room))
  })

  reached.keys().any(spot => is_inside(rooms, robot_cm, spot, room))
}

fn is_crossing(rooms: Rooms, robot_cm: Int, stretch: Contact, spot: Spot) -> Bool {
  can_enter(rooms, robot_cm, spot, stretch.from) and can_enter(rooms, robot_cm, spot, stretch.to)
}

fn expect_model(rooms: Rooms, robot_cm: Int) {
  openings = doors.find(rooms, robot_cm)
  expected = stretches(rooms)
  expect openings.size == expected.size
  for stretch in expected {
    [opening] = openings.filter(it => {
      it.from == stretch.from and it.to == stretch.to and stretch.spots.has(it.place)
    }) else panic("each stretch of border has one opening")

    if opening.is_door() {
      expect is_crossing(rooms, robot_cm, stretch, opening.place)
      continue
    }

    expect not stretch.spots.any(spot => is_crossing(rooms, robot_cm, stretch, spot))
    expect (opening.access is :obstructed) == stretch.spots.any(spot => fits(rooms, robot_cm, spot))
    expect fits(rooms, opening.width_cm, opening.place)
    expect not stretch.spots.any(spot => fits(rooms, opening.width_cm + 1, spot))
  }
}

test "rooms that touch have an opening, which is a door just where the robot fits" (seed: u32) {
  set_time_limit(120s)
  study = drawn.study(seed)
  expect_model(convert(study.home, study.settings).rooms, study.settings.robot_cm)
}

// The stages cut only at narrow places. These borders run anywhere, and three rooms often meet.
test "the same holds however the floor is divided" (seed: u32) {
  set_time_limit(120s)
  study = drawn.study(seed)
  var rng = random.new(seed)
  grid = study.home.grid
  hearts = List.filled_by(rng.between(2, 5), _ => center_of(grid.shape, rng.below(grid.cells.size)))
  zones = List.filled_by(grid.cells.size, cell => {
    hearts.find_min_by(heart => heart.distance_to(center_of(grid.shape, cell))) else 0
  })

  expect_model(Rooms(Floor(grid, none), zones), study.settings.robot_cm)
}
