// What each stage before the last draws over the grid.
import ../rules/cleanup { Change }
import ../rules/islands { Kind }
import ../rules/plan { Plan }
import ../rules/stage { change_at }
import ../rules/svg_path
import ./marks { Cells, CorrectionMark, Tag }

pub view Speckles(plan: Plan) {
  live paths = svg_path.layers(plan.scan.shape, Change.all.size, cell => {
    change = change_at(plan, cell)
    if change is :unchanged { none } else { Int(change) }
  })

  <Cells grid={plan.cleaned()}/>
  <g class="cells">
    for change in [Change.swept, Change.sealed, Change.forgotten] {
      <path class="paint-{change.name}" d={@paths[Int(change)]}/>
    }
  </g>
}

// The guide lines are a meter apart.
pub view Direction(plan: Plan) {
  (grid, shape) = (plan.cleaned(), plan.scan.shape)
  reach = F64(shape.width + shape.height) / 2.0
  meter = 100.0 / F64(grid.cell_cm)
  count = (reach / meter).to_int_clamped()

  <Cells grid={grid} is_dim={true}/>
  <g
    class="guides"
    transform="translate({F64(shape.width) / 2.0} {F64(shape.height) / 2.0}) rotate({plan.degrees})"
  >
    for n in -count..=count {
      <path d="M{-reach} {F64(n) * meter}H{reach}M{F64(n) * meter} {-reach}V{reach}"/>
    }
  </g>
  <g class="cells">
    <path class="paint-face" d={svg_path.cells(shape, cell => grid.is_wall_face(cell))}/>
  </g>
}

// Anything shorter than this gets no label, so that chair legs don't bury the map.
const least_labeled_cm = 40

pub view Furniture(plan: Plan) {
  live paths = svg_path.layers(plan.scan.shape, Kind.all.size, cell => {
    kind = try plan.islands.at(cell)?.kind
    if kind is :outer | :locked { none } else { Int(kind) }
  })

  <Cells grid={plan.cleaned()}/>
  <g class="cells">
    for kind in [Kind.furniture, Kind.blind_spot, Kind.too_long, Kind.partition] {
      <path class="paint-{kind.name}" d={@paths[Int(kind)]}/>
    }
    <path
      class="paint-marked"
      d={svg_path.cells(plan.scan.shape, at => plan.islands.is_marked[at])}
    />
  </g>
  for index, outcome in plan.outcomes key index {
    if outcome.correction.kind is :furniture {
      <CorrectionMark plan={plan} correction={outcome.correction}/>
    }
  }
  for index, island in plan.islands.all key index {
    if island.kind is :outer | :locked or island.length_cm < least_labeled_cm { continue }
    <path class="box paint-{island.kind.name}" d={svg_path.polygon(island.corners)}/>
    <Tag
      at={island.middle()}
      shape={plan.scan.shape}
      text="{island.length_cm} × {island.depth_cm}"
    />
  }
}

pub const band_count = 10
pub const band_cm = 30

pub view Passages(plan: Plan) {
  live bands = svg_path.layers(plan.scan.shape, band_count, cell => {
    if plan.widths_cm[cell] == 0 {
      none
    } else {
      min(plan.widths_cm[cell] / band_cm, band_count - 1)
    }
  })

  <Cells grid={plan.cleaned()}/>
  <g class="cells">
    for band, path in @bands key band { <path class="band" style.--band="{band}" d={path}/> }
  </g>
  for index, passage in plan.passages key index {
    is_overruled = plan.overrules(passage)
    <path
      class="passage paint-{passage.verdict.name}"
      class.is-overruled={is_overruled}
      d={svg_path.line([passage.ends.0, passage.ends.1])}
    />
    <Tag
      class="passage-width"
      class.is-cut={passage.verdict is :cut}
      class.is-overruled={is_overruled}
      at={passage.middle()}
      shape={plan.scan.shape}
      text={if is_overruled { "{passage.width_cm} overruled" } else { "{passage.width_cm}" }}
    />
  }
}
