// Says what looks strange about a plan, which decision led to it, and what would change that.
import ./correction { Correction }
import ./grid { Cell }
import ./knob { Knob }
import ./names { PlacedPin }
import ./offers
import ./openings { Opening }
import ./passages { Passage }
import ./plan { Plan, heart_of }
import ./point { Point, center_of }
import ./regions
import ./robot { half_of }
import ./settings { RobotCm }
import ./shape { side_steps }
import ./stage { Stage, showing }
import ./trips

// A setting that would reverse the decision. It may change other things too.
pub data Remedy { knob: Knob, value: Int }

// `stage` is the one whose overlay shows the cause, at `place`. That may be a `correction`.
pub data Finding {
  title: Text,
  cause: Text,
  stage: Stage,
  place: Point,
  remedy: Remedy? = none,
  correction: Correction? = none,
}

pub fn about(plan: Plan) -> List<Finding> {
  unapplied_corrections(plan)
    + merged_rooms(plan)
    + split_rooms(plan)
    + shut_rooms(plan)
    + unreached_rooms(plan)
    + lost_floor(plan)
    + lost_names(plan)
}

fn remedy_if_possible(knob: Knob, value: Int) -> Remedy? {
  if knob.least <= F64(value) <= knob.most { Remedy { knob, value } } else { none }
}

fn unapplied_corrections(plan: Plan) -> List<Finding> {
  shape = plan.scan.shape
  plan.outcomes.filter_map(outcome => {
    :not_applied(reason) = outcome.state else return none
    Finding {
      title: "{outcome.correction.describe(shape)} isn't applied",
      cause: reason.explain(shape),
      stage: showing(outcome.correction),
      place: outcome.place(shape),
      correction: outcome.correction,
    }
  })
}

// Each group gets one finding, about its first two names. They come room by room.
fn merged_rooms(plan: Plan) -> List<Finding> {
  groups = plan.merged.sorted_by(group => {
    (group[0].room_in(plan.rooms) else panic("a group is in a room"), group[0].number)
  })

  groups.map(group => why_merged(plan, group[0], group[1]))
}

fn why_merged(plan: Plan, first: PlacedPin, second: PlacedPin) -> Finding {
  title = "{first.pin.name} and {second.pin.name} are one room"
  walk = Set.of(plan.as_cut.walk_between(first.anchor, second.anchor))
  left_open = plan.passages.filter(passage => passage.verdict is not :cut)
  crossed = left_open.filter(passage => passage.cells.any(cell => walk.has(cell)))
  if crossed.min_by(it => (it.verdict is :way_round, it.width_cm)) is some(passage) {
    (cause, remedy) = why_left_open(plan, passage)
    return Finding { title, cause, stage: :passages, place: passage.middle(), remedy }
  }

  Finding {
    title,
    cause: "No walls pinch the floor between them. A wall may have been missed, or taken for furniture.",
    stage: :furniture,
    place: center_of(plan.scan.shape, first.anchor)
      .halfway_to(center_of(plan.scan.shape, second.anchor)),
  }
}

fn why_left_open(plan: Plan, passage: Passage) -> (Text, Remedy?) {
  (width, side, settings) = (passage.width_cm, passage.side_cm, plan.settings)
  match passage.verdict {
    :too_wide => (
      "The passage between them is {width} cm wide, and the widest doorway is set to {settings.doorway_cm} cm.",
      remedy_if_possible(:doorway, width.round_up(5)),
    )
    :no_widening => (
      "The passage between them is {width} cm wide, and one side widens only to {side} cm.",
      remedy_if_possible(:widening, (100 * (side - width) / width) / 5 * 5),
    )
    :small_side => (
      "One side of the passage between them is smaller than the smallest room.",
      remedy_if_possible(:smallest, 0),
    )
    :way_round | :cut => ("There's a second way between them, which wasn't cut.", none)
  }
}

// Cuts that end on an island which is a wall only because of its length.
fn split_rooms(plan: Plan) -> List<Finding> {
  var by_island = Map<Int, Finding>()
  for passage in plan.passages.filter(it => it.verdict is :cut and not plan.overrules(it)) {
    (a, b) = rooms_parted_by(plan, passage) else continue
    for end in [passage.ends.0, passage.ends.1] {
      cell = end.cell_in(plan.scan.shape) else continue
      label = plan.islands.labels[cell] else continue
      island = plan.islands.all[label]
      if island.kind is not :too_long { continue }
      by_island[label] = Finding {
        title: "An island parts {plan.names[a]} from {plan.names[b]}",
        cause: "It's {island.length_cm} cm long, and anything over {plan.settings.furniture_cm} cm counts as a wall. "
          + "So the gap beside it was cut like a doorway.",
        stage: :furniture,
        place: island.middle(),
        remedy: remedy_if_possible(:furniture, island.length_cm.round_up(5)),
      }
    }
  }

  by_island.values()
}

// Two rooms beside the cut that the stages set apart, and not just a divide.
fn rooms_parted_by(plan: Plan, cut: Passage) -> (Int, Int)? {
  beside =
    cut.cells.flat_map(cell => side_steps.filter_map(step => plan.scan.shape.neighbor(cell, step)))
  sides =
    beside.filter_map(cell => (try plan.as_cut.labels[cell], try plan.rooms.of(cell))).sorted()
  first = try sides.first()
  second = try sides.first_where(side => side.0 != first.0 and side.1 != first.1)
  (first.1, second.1)
}

// A room that no door leads to, though it's next to one that the robot can get to.
fn shut_rooms(plan: Plan) -> List<Finding> {
  var ways_in = List.filled(plan.details.size, List<Int>())
  for index, opening in plan.openings {
    match (plan.details[opening.from].is_linked, plan.details[opening.to].is_linked) {
      (true, false) => ways_in[opening.to].push(index)
      (false, true) => ways_in[opening.from].push(index)
      else => {}
    }
  }

  var found = List<Finding>()
  for room, ways in ways_in {
    // The robot has to get through one gap, so the sum of several says nothing of its chances.
    widest =
      plan.openings[ways.max_by(index => plan.openings[index].gaps[0].width_cm) else continue]
    fitting_cm = offers.widest_robot(widest, plan.grounds(), plan.settings.robot_cm)
    found.push(Finding {
      title: "No door leads to {plan.names[room]}",
      cause: why_shut(widest, plan.settings.robot_cm, fitting_cm),
      stage: if widest.best_gap().access is :swept { :speckles } else { :rooms },
      place: widest.middle(),
      remedy: fitting_cm.map(value => Remedy { knob: :robot, value }),
    })
  }

  found
}

fn why_shut(opening: Opening, robot_cm: RobotCm, fitting_cm: RobotCm?) -> Text {
  gap = opening.best_gap()
  width = gap.width_cm
  size = if opening.gaps.size == 1 { "is {width} cm wide" } else { "has a gap of {width} cm" }
  match (gap.access, fitting_cm) {
    (:too_narrow, _) => "The widest way in is {width} cm, and the robot is {robot_cm} cm."
    (:swept, _) => "The opening {size}, but its swept specks may be a wall. "
      + "With them back in place, not even {half_of(robot_cm)} cm gets through, which is half the robot's width."
    (_, some(fitting)) => "The opening {size}, but the widest robot that gets through is {fitting} cm, and this one is {robot_cm} cm."
    (_, none) => "The opening {size}, but a {robot_cm} cm robot has no space to drive on past it."
  }
}

fn unreached_rooms(plan: Plan) -> List<Finding> {
  trips.holdups(plan).map(holdup => Finding {
    title: "The robot can't reach {plan.names[holdup.room]}",
    cause: "Doors lead to it, but the widest way there from the dock narrows to {holdup.width_cm} cm, "
      + "and the robot is {plan.settings.robot_cm} cm.",
    stage: :rooms,
    place: holdup.place.point(),
    remedy: holdup.fitting_cm.map(value => Remedy { knob: :robot, value }),
  })
}

// Less than this is usually just what the robot saw through a window.
const least_lost_m2 = 1.0

fn lost_floor(plan: Plan) -> List<Finding> {
  grid = plan.cleaned()
  parts = regions.of_cells(
    grid.shape,
    :by_sides,
    at => grid.cells[at] is :free and plan.room_at(at) is none,
  )
  large = parts.members().filter(cells => grid.square_meters(cells.size) >= least_lost_m2)
  large.map(cells => Finding {
    title: "{grid.square_meters(cells.size).to_fixed(1)} m² of floor is in no room",
    cause: "After cleanup, no free cells join it to the dock.",
    stage: :speckles,
    place: center_of(grid.shape, heart_of(grid, cells, plan.widths_cm)),
  })
}

fn lost_names(plan: Plan) -> List<Finding> {
  (shape, cells) = (plan.scan.shape, plan.cleaned().cells)
  lost = plan.pins.filter(it => it.room_in(plan.rooms) is none).map(it => it.pin)
  lost.map(pin => Finding {
    title: "{pin.name} is in no room",
    cause: "The name is pinned to x {shape.column(pin.cell)}, y {shape.row(pin.cell)}, which is {why_no_room(cells[pin.cell])}. "
      + "Giving a room that name moves it there.",
    stage: if cells[pin.cell] is :free { :speckles } else { :furniture },
    place: center_of(shape, pin.cell),
  })
}

table why_no_room(cell: Cell) -> Str {
  :free               => "floor that isn't joined to the dock"
  :unexplored         => "unexplored"
  :blocked or :locked => "taken for a wall"
}
