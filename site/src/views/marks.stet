// Things that several overlays draw.
import ../rules/boxes
import ../rules/correction { Correction }
import ../rules/grid { Cell, Grid }
import ../rules/plan { Plan }
import ../rules/point { Frame, Point, center_of }
import ../rules/shape { Shape }
import ../rules/svg_path

// The size of a label's letters, in cells. It's about the same on the screen for any grid.
pub fn letter_size(shape: Shape) -> F64 { max(F64(shape.width), 1.2 * F64(shape.height)) / 62.0 }

pub view Cells(grid: Grid, is_dim: Bool = false) {
  live paths = svg_path.layers(grid.shape, Cell.all.size, cell => Int(grid.cells[cell]))

  <g class="cells" class.dim={is_dim}>
    for cell in [Cell.free, Cell.blocked, Cell.locked] {
      <path class="paint-{cell.name}" d={@paths[Int(cell)]}/>
    }
  </g>
}

// A short text on a pill.
pub view Tag(at: Point, text: Str, shape: Shape, ...g) {
  width = 0.5 * F64(text.char_count()) + 0.8

  <g class="tag" transform="translate({at.x} {at.y}) scale({letter_size(shape)})" ...>
    <rect x={-width / 2.0} y="-0.62" width={width} height="1.24" rx="0.62"/>
    <text transform="scale(0.05)">{text}</text>
  </g>
}

// Its box or its line, with a dot on each of its two cells.
pub view CorrectionMark(plan: Plan, correction: Correction, ...g) {
  shape = plan.scan.shape
  ends = [correction.from, correction.to].map(cell => center_of(shape, cell))
  path = if correction.kind is :furniture {
    svg_path.polygon(boxes.corners(correction, plan.scan, Frame(plan.degrees)))
  } else {
    svg_path.line(ends)
  }

  <g class="correction is-{correction.kind.name}" ...>
    <path d={path}/>
    for index, end in ends key index {
      <circle cx={end.x} cy={end.y} r={0.3 * letter_size(shape)}/>
    }
  </g>
}

pub view Dock(plan: Plan) {
  dock = plan.rooms.floor.dock else return
  at = center_of(plan.scan.shape, dock)

  <g class="dock" transform="translate({at.x} {at.y})">
    <title>"The robot at its dock, drawn to scale"</title>
    <Robot plan={plan}/>
  </g>
}

pub view Robot(plan: Plan) {
  <g class="robot" transform="scale({F64(plan.settings.robot_cm) / F64(2 * plan.scan.cell_cm)})">
    <circle r="1"/>
    <circle class="turret" cy="-0.25" r="0.34"/>
  </g>
}
