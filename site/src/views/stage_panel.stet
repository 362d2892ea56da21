// The chosen stage's explanation, sliders and legend.
import widgets/tabs
import ../rules/knob { Knob, hint }
import ../rules/legend
import ../rules/point { Point }
import ../rules/settings { Settings }
import ../rules/stage { Stage, purpose }
import ../rules/svg_path
import ../viewing
import ../workspace
import ./floor_plan { Floors }
import ./marks { Cells }
import ./overlays { band_cm, band_count }

pub view StagePanel() {
  <tabs.Panel id="stages" class="side stage-panel">
    <hgroup>
      <h2>{viewing.stage.title}</h2>
      <p class="muted">{purpose(viewing.stage)}</p>
    </hgroup>
    for knob in Knob.all {
      if knob.stage == viewing.stage { <Slider knob={knob}/> }
    }
    match viewing.stage {
      :direction => <AngleChart/>
      :passages => <WidthScale/>
      else => {}
    }
    <Legend/>
    if workspace.current.settings != Settings {} {
      <button class="small" on.click={workspace.reset_settings()}>"Reset all settings"</button>
    }
    <Thumbnail/>
  </tabs.Panel>
}

// The other end of the conversion, so that a change can be judged without switching stages.
view Thumbnail() {
  shape = workspace.plan.scan.shape
  other = if viewing.stage is :rooms { Stage.scan } else { Stage.rooms }

  <button class="plain thumbnail" on.click={viewing.show(other)}>
    <svg viewBox="0 0 {shape.width} {shape.height}" aria-hidden="true">
      if other is :scan {
        <Cells grid={workspace.plan.scan}/>
      } else {
        <Floors plan={workspace.plan}/>
      }
    </svg>
    <small>
      if other is :scan { "The scan that this came from" } else { "The rooms that this leads to" }
    </small>
  </button>
}

view Slider(knob: Knob) {
  position = knob.value(workspace.plan)

  <div class="knob">
    <label for="knob-{knob.name}">{knob.label}</label>
    <output for="knob-{knob.name}">{knob.reading(position)}</output>
    <input
      id="knob-{knob.name}"
      type="range"
      min={knob.least}
      max={knob.most}
      step={knob.step}
      value={position}
      aria-valuetext={knob.reading(position)}
      on.input={workspace.turn(knob, value)}
      on.change={workspace.let_go_of_knob()}
      // A drag that ends where it began has no change event.
      on.pointerup={workspace.let_go_of_knob()}
      on.pointercancel={workspace.let_go_of_knob()}
    />
    <small class="muted">{hint(knob)}</small>
  </div>
}

view AngleChart() {
  found = workspace.plan.direction
  curve = List.filled_by(found.scores.size, n => Point {
    x: F64(n - 45),
    y: 40.0 - 38.0 * found.scores[n],
  })

  area = [Point { x: -45.0, y: 40.0 }] + curve + [Point { x: 45.0, y: 40.0 }]

  <figure class="scale">
    <svg
      class="angle-chart"
      viewBox="-45 0 90 40"
      role="img"
      aria-label="How well the walls line up at each angle"
    >
      <path class="curve" d={svg_path.polygon(area)}/>
      <path class="chosen" d="M{workspace.plan.degrees} 0V40"/>
    </svg>
    <div class="ticks"><span>"-45°"</span><span>"0°"</span><span>"45°"</span></div>
    <figcaption>"The walls line up best at {found.degrees.to_fixed(1)}°."</figcaption>
  </figure>
  if workspace.current.settings.wall_degrees is not none {
    <button class="small" on.click={workspace.use_found_angle()}>
      "Use the angle that was found"
    </button>
  }
}

view WidthScale() {
  <figure class="scale">
    <div class="bands">
      for band in 0..band_count { <span class="band" style.--band="{band}"></span> }
    </div>
    <div class="ticks">
      <span>"0"</span><span>"Width between walls"</span><span>"{band_cm * band_count}+ cm"</span>
    </div>
  </figure>
}

view Legend() {
  <ul class="legend" aria-label="Legend">
    for entry in legend.entries(viewing.stage, workspace.plan) key entry.label {
      <li>
        <span class="swatch paint-{entry.paint}"></span>
        <span>{entry.label}</span>
        <span class="number muted">{entry.count.with_commas()}</span>
      </li>
    }
  </ul>
}
