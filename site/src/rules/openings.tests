// Compares the openings with a slow model, which floods the floor with every place that the robot
// could be. It shares no code with the borders, the clearances, the search or the check.
import graph
import random
import ./cleanup { clean }
import ./clearance { Spot }
import ./doors
import ./drawn
import ./floor { Floor }
import ./grid { Grid }
import ./helpers { box_home }
import ./plan { convert }
import ./point { center_of }
import ./rooms { Rooms }
import ./settings { Settings }
import ./study { Study }

// One side of a cell, which has room `from` on one hand and `to` on the other.
data Contact { from: Int, to: Int, spots: List<Spot> }

fn contacts(rooms: Rooms) -> List<Contact> {
  var found = List<Contact>()
  for y in 0..rooms.floor.grid.shape.height {
    for x in 0..rooms.floor.grid.shape.width {
      here = rooms.at(x, y) else continue
      if rooms.at(x - 1, y) is some(left) and left != here {
        spots = List.filled_by(3, n => Spot { x: 2 * x, y: 2 * y + n })
        found.push(Contact { from: min(here, left), to: max(here, left), spots })
      }

      if rooms.at(x, y - 1) is some(above) and above != here {
        spots = List.filled_by(3, n => Spot { x: 2 * x + n, y: 2 * y })
        found.push(Contact { from: min(here, above), to: max(here, above), spots })
      }
    }
  }

  found
}

// Joins up the contacts that are between the same rooms and share a spot.
fn stretches(rooms: Rooms) -> List<Contact> {
  var found = List<Contact>()
  for contact in contacts(rooms) {
    var joined = copy contact, apart = List<Contact>()
    for other in found {
      is_alike = other.from == contact.from and other.to == contact.to
      if is_alike and contact.spots.any(spot => other.spots.has(spot)) {
        joined.spots.extend(other.spots)
      } else {
        apart.push(other)
      }
    }

    found = apart + [joined]
  }

  found
}

// The robot, or the disc of half its width. The cells in `specks` are in its way.
data Disc { width_cm: Int, specks: Set<(Int, Int)> = Set() }

fn half_disc(rooms: Rooms, scan: Grid, robot_cm: Int) -> Disc {
  var specks = Set<(Int, Int)>()
  for at, cell in scan.cells {
    if cell is :blocked and rooms.floor.grid.cells[at] is :free {
      specks.add((scan.shape.column(at), scan.shape.row(at)))
    }
  }

  Disc { width_cm: robot_cm / 2 + robot_cm % 2, specks }
}

// The cells that are nearer to the spot than `radius_cm`.
fn cells_within(rooms: Rooms, spot: Spot, radius_cm: F64) -> List<(Int, Int)> {
  cell_cm = F64(rooms.floor.grid.cell_cm)
  (center, reach) = (spot.point(), (radius_cm / cell_cm).ceil().to_int_clamped() + 1)
  var found = List<(Int, Int)>()
  for y in spot.y / 2 - reach..=spot.y / 2 + reach {
    for x in spot.x / 2 - reach..=spot.x / 2 + reach {
      dx = (center.x - center.x.clamp(F64(x), F64(x + 1))) * cell_cm
      dy = (center.y - center.y.clamp(F64(y), F64(y + 1))) * cell_cm
      if dx * dx + dy * dy < radius_cm * radius_cm { found.push((x, y)) }
    }
  }

  found
}

fn fits(rooms: Rooms, disc: Disc, spot: Spot) -> Bool {
  under = cells_within(rooms, spot, F64(disc.width_cm) / 2.0)
  under.all(((x, y)) => rooms.at(x, y) is not none and not disc.specks.has((x, y)))
}

fn is_inside(rooms: Rooms, disc: Disc, spot: Spot, room: Int) -> Bool {
  cells_within(rooms, spot, F64(disc.width_cm) / 2.0).all(((x, y)) => rooms.at(x, y) == room)
}

// Whether the disc can get wholly inside the room from here, with its center never leaving it.
fn can_enter(rooms: Rooms, disc: Disc, start: Spot, room: Int) -> Bool {
  if not fits(rooms, disc, start) { return false }
  reached = graph.reachable([start], spot => {
    if is_inside(rooms, disc, spot, room) { return [] }
    [(1, 0), (0, 1), (-1, 0), (0, -1)]
      .map(((dx, dy)) => Spot { x: spot.x + dx, y: spot.y + dy })
      .filter(next => fits(rooms, disc, next))
      .filter(next => cells_within(rooms, next, 0.01).any(((x, y)) => rooms.at(x, y) == room))
  })

  reached.keys().any(spot => is_inside(rooms, disc, spot, room))
}

fn is_crossing(rooms: Rooms, disc: Disc, stretch: Contact, spot: Spot) -> Bool {
  can_enter(rooms, disc, spot, stretch.from) and can_enter(rooms, disc, spot, stretch.to)
}

fn can_cross(rooms: Rooms, disc: Disc, stretch: Contact) -> Bool {
  stretch.spots.any(spot => is_crossing(rooms, disc, stretch, spot))
}

fn expect_model(rooms: Rooms, scan: Grid, robot_cm: Int) {
  openings = doors.find(rooms, scan, doors.measure_space(rooms), robot_cm)
  (robot, half) = (Disc { width_cm: robot_cm }, half_disc(rooms, scan, robot_cm))
  expected = stretches(rooms)
  expect openings.size == expected.size
  for stretch in expected {
    [opening] = openings.filter(it => {
      it.from == stretch.from and it.to == stretch.to and stretch.spots.has(it.place)
    }) else panic("each stretch of border has one opening")

    if opening.is_door() {
      expect is_crossing(rooms, robot, stretch, opening.place) and can_cross(rooms, half, stretch)
      continue
    }

    if can_cross(rooms, robot, stretch) {
      expect opening.access is :swept and not can_cross(rooms, half, stretch)
    } else if stretch.spots.any(spot => fits(rooms, robot, spot)) {
      expect opening.access is :obstructed
    } else {
      expect opening.access is :too_narrow
    }

    expect fits(rooms, Disc { width_cm: opening.width_cm }, opening.place)
    expect not stretch.spots.any(spot => fits(rooms, Disc { width_cm: opening.width_cm + 1 }, spot))
  }
}

fn expect_model_of(study: Study) {
  expect_model(convert(study.home, study.settings).rooms, study.home.grid, study.settings.robot_cm)
}

test "rooms that touch have an opening, which is a door just where the robot and its half fit" (
  seed: u32,
) {
  set_time_limit(120s)
  expect_model_of(drawn.study(seed))
}

test "the same holds where specks are strewn about the doorways" (seed: u32) {
  set_time_limit(120s)
  expect_model_of(drawn.dusty_study(seed))
}

test "the same holds with any corrections" (seed: u32) {
  set_time_limit(120s)
  expect_model_of(drawn.corrected_study(seed))
}

// The stages cut only at narrow places. These borders run anywhere, and three rooms often meet.
test "the same holds however the floor is divided" (seed: u32) {
  set_time_limit(120s)
  study = drawn.study(seed)
  var rng = random.new(seed)
  grid = study.home.grid
  hearts = List.filled_by(rng.between(2, 5), _ => center_of(grid.shape, rng.below(grid.cells.size)))
  zones = List.filled_by(grid.cells.size, cell => {
    hearts.find_min_by(heart => heart.distance_to(center_of(grid.shape, cell))) else 0
  })

  for floor in [grid, clean(grid, study.settings)] {
    expect_model(Rooms(Floor(floor, none), zones), grid, study.settings.robot_cm)
  }
}

// This doesn't ask how doors are judged. The wall runs right across the box, at any slant.
test "no door leads through a thin wall whose gaps are all under half the robot's width" (
  seed: u32,
) {
  set_time_limit(120s)
  var rng = random.new(seed), home = box_home()
  (slope, piece, gap) = (1.6 * rng.float() - 0.8, rng.between(1, 4), rng.between(1, 2))
  (first, last) = (rng.between(10, 16), rng.between(24, 30))
  for x in 1..=40 {
    if first <= x <= last and (x - first) % (gap + piece) < gap { continue }
    y = 35 + (slope * F64(x - 20)).round().to_int_clamped()
    home.grid.cells[y * 42 + x] = :blocked
  }

  // A gap is at most two cells across and two down, which is 14 cm.
  expect convert(home, Settings { robot_cm: rng.between(30, 45) }).doors() == []
}
