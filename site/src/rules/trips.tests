// Compares the findings for rooms that the robot can't reach with a slow model, which floods the
// floor afresh for each room and each width. It shares just the clearances and the rooms' circles.
import graph
import random
import ./clearance { Clearance, diameter_cm }
import ./correction { Correction }
import ./drawn
import ./findings { Finding, Remedy, about }
import ./helpers { box_of, with_block, with_wall }
import ./plan { Plan, convert }
import ./point { center_of }
import ./settings { Settings }
import ./spots { Spot }
import ./study { Study }

fn width_at(plan: Plan, clearance: Clearance, spot: Spot) -> Int {
  diameter_cm(clearance.square_at(spot), plan.scan.cell_cm)
}

fn is_inside(plan: Plan, width_cm: Int, spot: Spot, room: Int) -> Bool {
  plan.rooms.at(spot.x / 2, spot.y / 2) == room
    and width_at(plan, plan.space.within, spot) >= width_cm
}

fn start_for(plan: Plan, robot_cm: Int) -> Spot {
  (shape, dock) = (plan.scan.shape, plan.rooms.floor.dock else panic("there are rooms"))
  room = plan.rooms.of(dock) else panic("the dock is in a room")
  across = 2 * shape.width
  spots = List.filled_by(across * 2 * shape.height, at => Spot { x: at % across, y: at / across })
  spots.filter(spot => is_inside(plan, robot_cm, spot, room)).min_by(spot => {
    offset = spot.point().minus(center_of(shape, dock))
    offset.dot(offset)
  }) else panic("the dock's room has a door")
}

fn flood(plan: Plan, start: Spot, width_cm: Int) -> List<Spot> {
  found = graph.reachable([start], spot => {
    [(1, 0), (0, 1), (-1, 0), (0, -1)]
      .map(((dx, dy)) => Spot { x: spot.x + dx, y: spot.y + dy })
      .filter(next => width_at(plan, plan.space.floor, next) >= width_cm)
  })

  found.keys()
}

fn gets_in(plan: Plan, robot_cm: Int, spots: [Spot], room: Int) -> Bool {
  spots.any(spot => is_inside(plan, max(robot_cm, plan.space.entries_cm[room]), spot, room))
}

fn arrives(plan: Plan, robot_cm: Int, room: Int) -> Bool {
  gets_in(plan, robot_cm, flood(plan, start_for(plan, robot_cm), robot_cm), room)
}

fn widest_that_arrives(plan: Plan, room: Int) -> Int? {
  for robot_cm in reverse 20..plan.settings.robot_cm {
    if arrives(plan, robot_cm, room) { return robot_cm }
  }

  none
}

fn finding_for(plan: Plan, room: Int) -> Finding? {
  about(plan).first_where(it => it.title == "The robot can't reach {plan.names[room]}")
}

// There's a way that's as wide as the finding's place, and goes through it, and none that's wider.
fn expect_tightest(plan: Plan, finding: Finding, room: Int) {
  (robot_cm, doubled) = (plan.settings.robot_cm, finding.place.times(2.0))
  place = Spot { x: doubled.x.to_int_clamped(), y: doubled.y.to_int_clamped() }
  (start, width_cm) = (start_for(plan, robot_cm), width_at(plan, plan.space.floor, place))
  reached = flood(plan, start, width_cm)
  expect reached.has(place) and gets_in(plan, robot_cm, reached, room)
  expect not gets_in(plan, robot_cm, flood(plan, start, width_cm + 1), room)
  expect finding.cause.contains("narrows to {width_cm} cm")
}

// Returns the findings.
fn expect_model(study: Study) -> List<Finding> {
  plan = convert(study.home, study.settings)
  var found = List<Finding>()
  for room, details in plan.details {
    has_dock = plan.room_at(plan.rooms.floor.dock else -1) == room
    is_missed =
      details.is_linked and not has_dock and not arrives(plan, plan.settings.robot_cm, room)
    given = finding_for(plan, room)
    expect (given is not none) == is_missed
    finding = given else continue
    expect_tightest(plan, finding, room)
    expect finding.remedy
      == widest_that_arrives(plan, room).map(value => Remedy { knob: :robot, value })
    if finding.remedy is some(remedy) {
      var mended = copy study
      remedy.knob.turn(edit mended, F64(remedy.value))
      after = convert(mended.home, mended.settings)
      expect after.details[room].is_linked and finding_for(after, room) is none
    }

    found.push(finding)
  }

  found
}

// Divides make three rooms of a box. Rails stand across it, each with one narrow gap, and some
// clutter. They're all marked as furniture, so that they block the rooms without parting them.
fn railed_study(seed: Int) -> Study {
  var rng = random.new(seed), home = box_of(rng.between(22, 30), 64)
  (shape, cell_cm) = (home.grid.shape, rng.between(4, 10))
  home.grid.cell_cm = cell_cm
  robot_cm = rng.between(20, 6 * cell_cm)
  for y in [rng.between(29, 35), rng.between(1, 62)][..rng.between(1, 2)] {
    gap = rng.between(1, shape.width - 8)
    home = with_wall(home, (y, y), [(gap, gap + rng.between(0, 5))])
  }

  for _ in 0..rng.below(6) {
    (x, y) = (rng.below(shape.width - 6), rng.below(58))
    home = with_block(home, (x, x + rng.below(6)), (y, y + rng.below(6)))
  }

  home.dock = rng.below(shape.size())
  home.corrections.push(Correction { kind: :furniture, from: 0, to: shape.size() - 1 })
  for y in [rng.between(8, 14), rng.between(50, 56)] {
    home.corrections.push(Correction {
      kind: :divide,
      from: y * shape.width,
      to: (y + 1) * shape.width - 1,
    })
  }

  Study { home, settings: Settings { robot_cm, crack_cm: 0, wall_degrees: 0.0 } }
}

test "a room that doors lead to is one that the robot can drive to, or else it has a finding" (
  seed: u32,
) {
  set_time_limit(120s)
  _ = expect_model(drawn.corrected_study(seed))
  _ = expect_model(railed_study(seed))
}

// The test above would pass without trying much if these were rare.
test "the railed homes have plenty of such findings, with offers and without" {
  set_time_limit(120s)
  found = List.filled_by(200, seed => expect_model(railed_study(seed))).flatten()
  expect found.count(it => it.remedy is none) >= 10
  expect found.count(it => it.remedy is not none) >= 10
}
