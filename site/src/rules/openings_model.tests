// Compares the openings with a slow model, which floods the floor with every place that the robot
// could be. It shares no code with the borders, the clearances, the search or the gathering
// of gaps.
import graph
import random
import ./cleanup { clean }
import ./corrected
import ./doors
import ./drawn
import ./floor { Floor }
import ./gaps { Gap }
import ./grid { Grid }
import ./ground { Grounds }
import ./helpers { label_of }
import ./openings { Opening, gather }
import ./plan { Plan, convert }
import ./point { Frame, center_of }
import ./rooms { Rooms }
import ./space { measure_space }
import ./spots { Spot }
import ./study { Study }

// One side of a cell, which has room `from` on one hand and `to` on the other. It `is_divided` if
// the two cells were once in one room, since only a divide can have parted them.
data Contact { from: Int, to: Int, spots: List<Spot>, is_divided: Bool }

fn contacts(rooms: Rooms, earlier: [Rooms]) -> List<Contact> {
  var found = List<Contact>()
  for y in 0..rooms.floor.grid.shape.height {
    for x in 0..rooms.floor.grid.shape.width {
      here = rooms.at(x, y) else continue
      if rooms.at(x - 1, y) is some(left) and left != here {
        spots = List.filled_by(3, n => Spot { x: 2 * x, y: 2 * y + n })
        is_divided = earlier.any(then => then.at(x, y) == then.at(x - 1, y))
        found.push(Contact { from: min(here, left), to: max(here, left), spots, is_divided })
      }

      if rooms.at(x, y - 1) is some(above) and above != here {
        spots = List.filled_by(3, n => Spot { x: 2 * x + n, y: 2 * y })
        is_divided = earlier.any(then => then.at(x, y) == then.at(x, y - 1))
        found.push(Contact { from: min(here, above), to: max(here, above), spots, is_divided })
      }
    }
  }

  found
}

// Joins up the contacts that are between the same rooms and share a spot.
fn stretches(rooms: Rooms, earlier: [Rooms]) -> List<Contact> {
  var found = List<Contact>()
  for contact in contacts(rooms, earlier) {
    var joined = copy contact, apart = List<Contact>()
    for other in found {
      is_alike = other.from == contact.from and other.to == contact.to
      if is_alike and contact.spots.any(spot => other.spots.has(spot)) {
        joined.spots.extend(other.spots)
        if other.is_divided { joined.is_divided = true }
      } else {
        apart.push(other)
      }
    }

    found = apart + [joined]
  }

  found
}

// The robot, or the disc of half its width. The cells in `specks` are in its way. `circles_cm` has
// the circle that has to fit round it in each room, if there is one.
data Disc { width_cm: Int, specks: Set<(Int, Int)> = Set(), circles_cm: Map<Int, Int> = Map() }

// Each room's circle is 1 m wide, or three quarters of the widest that fits in it if that's less.
fn whole_disc(rooms: Rooms, robot_cm: Int) -> Disc {
  shape = rooms.floor.grid.shape
  var widest = Map<Int, Int>()
  for y in 0..2 * shape.height {
    for x in 0..2 * shape.width {
      room = rooms.at(x / 2, y / 2) else continue
      edit cm = widest.get_or_insert(room, 0)
      while cm < 134 and is_inside(rooms, cm + 1, Spot { x, y }, room) { cm += 1 }
    }
  }

  circles_cm = Map.of(widest.keys(), room => (room, min(100, widest[room] * 3 / 4)))
  Disc { width_cm: robot_cm, circles_cm }
}

fn half_disc(rooms: Rooms, scan: Grid, robot_cm: Int) -> Disc {
  var specks = Set<(Int, Int)>()
  for at, cell in scan.cells {
    if cell is :blocked and rooms.floor.grid.cells[at] is :free {
      specks.add((scan.shape.column(at), scan.shape.row(at)))
    }
  }

  Disc { width_cm: robot_cm / 2 + robot_cm % 2, specks }
}

// The cells that are nearer to the spot than `radius_cm`.
fn cells_within(rooms: Rooms, spot: Spot, radius_cm: F64) -> List<(Int, Int)> {
  cell_cm = F64(rooms.floor.grid.cell_cm)
  (center, reach) = (spot.point(), (radius_cm / cell_cm).ceil().to_int_clamped() + 1)
  var found = List<(Int, Int)>()
  for y in spot.y / 2 - reach..=spot.y / 2 + reach {
    for x in spot.x / 2 - reach..=spot.x / 2 + reach {
      dx = (center.x - center.x.clamp(F64(x), F64(x + 1))) * cell_cm
      dy = (center.y - center.y.clamp(F64(y), F64(y + 1))) * cell_cm
      if dx * dx + dy * dy < radius_cm * radius_cm { found.push((x, y)) }
    }
  }

  found
}

fn fits(rooms: Rooms, disc: Disc, spot: Spot) -> Bool {
  under = cells_within(rooms, spot, F64(disc.width_cm) / 2.0)
  under.all(((x, y)) => rooms.at(x, y) is not none and not disc.specks.has((x, y)))
}

fn is_inside(rooms: Rooms, width_cm: Int, spot: Spot, room: Int) -> Bool {
  cells_within(rooms, spot, F64(width_cm) / 2.0).all(((x, y)) => rooms.at(x, y) == room)
}

fn has_got_in(rooms: Rooms, disc: Disc, spot: Spot, room: Int) -> Bool {
  is_inside(rooms, disc.width_cm, spot, room)
    and is_inside(rooms, disc.circles_cm.get(room) else 0, spot, room)
}

// Whether the disc can get into the room from here, with its center never leaving it.
fn can_enter(rooms: Rooms, disc: Disc, start: Spot, room: Int) -> Bool {
  if not fits(rooms, disc, start) { return false }
  reached = graph.first_reachable(
    [start],
    spot => has_got_in(rooms, disc, spot, room),
    spot => {
      [(1, 0), (0, 1), (-1, 0), (0, -1)]
        .map(((dx, dy)) => Spot { x: spot.x + dx, y: spot.y + dy })
        .filter(next => fits(rooms, disc, next))
        .filter(next => cells_within(rooms, next, 0.01).any(((x, y)) => rooms.at(x, y) == room))
    },
  )

  reached is not none
}

fn is_crossing(rooms: Rooms, disc: Disc, stretch: Contact, spot: Spot) -> Bool {
  can_enter(rooms, disc, spot, stretch.from) and can_enter(rooms, disc, spot, stretch.to)
}

fn can_cross(rooms: Rooms, disc: Disc, stretch: Contact) -> Bool {
  stretch.spots.any(spot => is_crossing(rooms, disc, stretch, spot))
}

// The distance between its two furthest points, rounded down.
fn span_of(rooms: Rooms, stretch: Contact) -> Int {
  var cells = 0.0
  for a in stretch.spots {
    for b in stretch.spots { cells = max(cells, a.point().distance_to(b.point())) }
  }

  (cells * F64(rooms.floor.grid.cell_cm) + 0.000_001).to_int_clamped()
}

// The label that these stretches get, if the robot tries each by itself.
fn label_for(rooms: Rooms, robot: Disc, half: Disc, all: [Contact]) -> Text {
  tried = all.filter(stretch => span_of(rooms, stretch) >= robot.width_cm)
  crossed = tried.filter(stretch => can_cross(rooms, robot, stretch))
  if crossed.any(stretch => can_cross(rooms, half, stretch)) { return "Yes" }
  if not crossed.is_empty() { return "Swept" }
  can_stand = tried.any(stretch => stretch.spots.any(spot => fits(rooms, robot, spot)))
  if can_stand or tried.any(stretch => stretch.is_divided) { "Blocked" } else { "Narrow" }
}

fn are_near(a: Contact, b: Contact, cell_cm: Int) -> Bool {
  a.from == b.from and a.to == b.to and a.spots.any(here => {
    b.spots.any(there => here.point().distance_to(there.point()) * F64(cell_cm) < 30.000_001)
  })
}

// Each stretch takes in all the doorways so far that it's near.
fn doorways(rooms: Rooms, earlier: [Rooms]) -> List<List<Contact>> {
  var found = List<List<Contact>>()
  for stretch in stretches(rooms, earlier) {
    var joined: List<Contact> = [stretch], apart = List<List<Contact>>()
    for other in found {
      if other.any(it => are_near(it, stretch, rooms.floor.grid.cell_cm)) {
        joined.extend(other)
      } else {
        apart.push(other)
      }
    }

    found = apart + [joined]
  }

  found
}

fn lies_on(gap: Gap, stretch: Contact) -> Bool {
  gap.from == stretch.from and gap.to == stretch.to and stretch.spots.has(gap.place)
}

fn expect_gap(rooms: Rooms, robot: Disc, half: Disc, stretch: Contact, gap: Gap) {
  expect label_of(gap.access) == label_for(rooms, robot, half, [stretch])
  expect (label_of(gap.access) == "Narrow") == (gap.width_cm < robot.width_cm)
  span = span_of(rooms, stretch)
  expect if stretch.is_divided { gap.width_cm == span } else { gap.width_cm <= span }
  if gap.is_door() { expect is_crossing(rooms, robot, stretch, gap.place) }
  if stretch.is_divided { return }
  if gap.access is :door(route) {
    expect route.spots().all(spot => fits(rooms, Disc { width_cm: gap.width_cm }, spot))
  } else {
    expect fits(rooms, Disc { width_cm: gap.width_cm }, gap.place)
    expect gap.width_cm == span
      or not stretch.spots.any(spot => fits(rooms, Disc { width_cm: gap.width_cm + 1 }, spot))
  }
}

fn expect_model(openings: [Opening], rooms: Rooms, earlier: [Rooms], scan: Grid, robot_cm: Int) {
  (robot, half) = (whole_disc(rooms, robot_cm), half_disc(rooms, scan, robot_cm))
  expected = doorways(rooms, earlier)
  expect openings.size == expected.size
  for doorway in expected {
    [opening] = openings.filter(it => it.gaps.any(gap => lies_on(gap, doorway[0])))
      else panic("each doorway has one opening")

    expect (opening.from, opening.to) == (doorway[0].from, doorway[0].to)
    expect opening.gaps.size == doorway.size
    var widths = List<Int>()
    for stretch in doorway {
      [gap] = opening.gaps.filter(it => lies_on(it, stretch))
        else panic("each stretch of border has one gap")

      expect_gap(rooms, robot, half, stretch, gap)
      widths.push(gap.width_cm)
    }

    expect opening.gaps_cm() == widths.sorted().reversed() and opening.width_cm() == widths.sum()
    label = label_for(rooms, robot, half, doorway)
    expect label_of(opening.best_gap().access) == label and opening.is_door() == (label == "Yes")
    expect opening.middle()
      == opening.gaps.first_where(it => label_of(it.access) == label)?.middle()
  }
}

// The rooms as they were before each correction.
fn earlier_rooms(plan: Plan) -> List<Rooms> {
  var rooms = Rooms(plan.rooms.floor, plan.as_cut.labels.map(label => label else 0))
  var earlier = List<Rooms>()
  for outcome in plan.outcomes {
    earlier.push(rooms)
    _ = corrected.apply(edit rooms, outcome.correction, Frame(plan.degrees))
  }

  earlier
}

fn expect_model_of(study: Study) {
  plan = convert(study.home, study.settings)
  expect_model(
    plan.openings,
    plan.rooms,
    earlier_rooms(plan),
    study.home.grid,
    study.settings.robot_cm,
  )
}

test "rooms that touch have an opening, which is a door just where the robot and its half fit" (
  seed: u32,
) {
  set_time_limit(120s)
  expect_model_of(drawn.study(seed))
}

test "the same holds where specks are strewn about the doorways" (seed: u32) {
  set_time_limit(120s)
  expect_model_of(drawn.dusty_study(seed))
}

test "the same holds with any corrections" (seed: u32) {
  set_time_limit(120s)
  expect_model_of(drawn.corrected_study(seed))
}

// The stages cut only at narrow places. These borders run anywhere, and three rooms often meet.
test "the same holds however the floor is divided" (seed: u32) {
  set_time_limit(120s)
  study = drawn.study(seed)
  var rng = random.new(seed)
  grid = study.home.grid
  hearts = List.filled_by(rng.between(2, 5), _ => center_of(grid.shape, rng.below(grid.cells.size)))
  zones = List.filled_by(grid.cells.size, cell => {
    hearts.find_min_by(heart => heart.distance_to(center_of(grid.shape, cell))) else 0
  })

  for floor in [grid, clean(grid, study.settings)] {
    (rooms, robot_cm) = (Rooms(Floor(floor, none), zones), study.settings.robot_cm)
    space = measure_space(rooms)
    gaps = doors.find(Grounds(rooms, grid, space), Set(), robot_cm)
    expect_model(gather(gaps, grid.cell_cm), rooms, [], grid, robot_cm)
  }
}

// The model's tests would say little of gathering if these were rare.
test "the drawn homes have plenty of openings with several gaps, and of gaps that stay apart" {
  set_time_limit(120s)
  studies = List.filled_by(200, seed => drawn.corrected_study(seed))
  plans = studies.map(study => convert(study.home, study.settings))
  openings = plans.flat_map(plan => plan.openings)
  expect openings.count(it => it.gaps.size == 2) >= 20
  expect openings.count(it => it.gaps.size > 2) >= 10
  expect openings.count(it => it.is_door() and it.gaps.any(gap => not gap.is_door())) >= 5
  expect plans.count(plan => {
    Set.of(plan.openings.map(it => (it.from, it.to))).size < plan.openings.size
  }) >= 20
}
