// The plan as JSON, for other programs. A place is [x, y], in meters from the grid's top left.
import json { Json }
import ./correction { Kind, Outcome, state_label }
import ./grid_text
import ./notation { rows_show }
import ./openings { Opening }
import ./plan { Plan }
import ./point { Point }
import ./settings { Settings }
import ./shape { Shape }

// `area_m2` is that of the free cells, so it leaves out the furniture that's inside the outline.
data Room {
  name: Text,
  area_m2: F64,
  outline: List<List<F64>>,
  holes: List<List<List<F64>>>,
  walls: List<List<List<F64>>>,
}

// `width_cm` is the sum of `gaps_cm`, which has the widest first.
data Link { rooms: List<Text>, width_cm: Int, gaps_cm: List<Int>, at: List<F64> }

// Each of its two `cells` is [column, row]. Only one that's not applied has a `reason`.
data Correction { kind: Kind, cells: List<List<Int>>, state: Text, reason: Text? = none }

data Report {
  rooms: List<Room>,
  doors: List<Link>,
  impassable_openings: List<Link>,
  corrections: List<Correction>,
  wall_degrees: F64,
  cell_cm: Int,
  settings: Settings,
  cleaned_grid: List<Text>,
}

Room is Json
Link is Json
Correction is Json
Report is Json

// The links are these openings, in order, each with its rooms' names and its widths.
spec fn are_links_for(links: [Link], openings: [Opening], names: [Text]) -> Bool {
  links.size == openings.size and every at, link in links {
    link.rooms.size == 2
      and names.get(openings[at].from) == link.rooms[0]
      and names.get(openings[at].to) == link.rooms[1]
      and link.width_cm == openings[at].gaps.sum(gap => gap.width_cm)
      and link.gaps_cm == openings[at].gaps.map(gap => gap.width_cm)
  }
}

// It has the plan's cleaned cells and its rooms' names, and lists just its doors as doors.
spec fn Report.tells_of(self, plan: Plan) -> Bool {
  rows_show(@cleaned_grid, plan.rooms.floor.grid)
    and @cell_cm == plan.scan.cell_cm
    and @settings.robot_cm == plan.settings.robot_cm
    and @rooms.map(room => room.name) == plan.names
    and are_links_for(
      @doors,
      plan.openings.filter(it => it.gaps.any(gap => gap.access is :door(_))),
      plan.names,
    )
    and are_links_for(
      @impassable_openings,
      plan.openings.filter(it => it.gaps.all(gap => gap.access is not :door(_))),
      plan.names,
    )
}

pub fn as_json(plan: Plan) -> Text {
  claim json.try_decode<Report>(result) is some(report) and report.tells_of(plan)

  json.encode(report_of(plan))
}

fn report_of(plan: Plan) -> Report {
  claim result.tells_of(plan)

  Report {
    rooms: List.filled_by(plan.names.size, number => room_of(plan, number)),
    doors: plan.doors().map(door => link_of(plan, door)),
    impassable_openings: plan.openings.filter(it => not it.is_door()).map(it => link_of(plan, it)),
    corrections: plan.outcomes.map(outcome => correction_of(plan.scan.shape, outcome)),
    wall_degrees: plan.degrees,
    cell_cm: plan.scan.cell_cm,
    settings: plan.settings,
    cleaned_grid: grid_text.rows_of(plan.cleaned(), plan.rooms.floor.dock),
  }
}

fn room_of(plan: Plan, number: Int) -> Room {
  outline = plan.outlines[number]
  rings = outline.rings.map(ring => ring.map(corner => in_meters(plan, corner.at)))
  Room {
    name: plan.names[number],
    area_m2: plan.area_m2(number),
    outline: rings[0],
    holes: rings[1..].list(),
    walls: outline.stretches(:wall).map(line => line.map(point => in_meters(plan, point))),
  }
}

fn link_of(plan: Plan, opening: Opening) -> Link {
  Link {
    rooms: [plan.names[opening.from], plan.names[opening.to]],
    width_cm: opening.width_cm(),
    gaps_cm: opening.gaps_cm(),
    at: in_meters(plan, opening.middle()),
  }
}

fn correction_of(shape: Shape, outcome: Outcome) -> Correction {
  (kind, from, to) = (outcome.correction.kind, outcome.correction.from, outcome.correction.to)
  Correction {
    kind,
    cells: [[shape.column(from), shape.row(from)], [shape.column(to), shape.row(to)]],
    state: state_label(outcome.state),
    reason: if outcome.state is :not_applied(reason) { reason.explain(shape) } else { none },
  }
}

fn in_meters(plan: Plan, point: Point) -> List<F64> {
  scaled = point.times(F64(plan.scan.cell_cm) / 100.0)
  [scaled.x.round_to(3), scaled.y.round_to(3)]
}
