// The map, with the chosen stage's overlay.
import extra/zoomable { Zoomable }
import ../correcting
import ../painting
import ../rules/brush { snapped }
import ../rules/point { Point }
import ../rules/svg_path
import ../rules/trail
import ../viewing
import ../workspace
import ./floor_plan { FloorPlan, RoomLabels }
import ./marks { Cells, CorrectionMark, Dock, letter_size }
import ./overlays

fn place_of(event: PointerEvent) -> Point {
  shape = workspace.plan.scan.shape
  Point {
    x: event.x * F64(shape.width) / event.width,
    y: event.y * F64(shape.height) / event.height,
  }
}

// A press that isn't for a tool goes on to the frame, which pans.
fn press(event: PointerEvent) {
  viewing.point_at(place_of(event))
  if painting.tool is :inspect or event.button != 0 { return }
  event.stop_propagation()
  painting.press(place_of(event), event.id)
}

fn move(event: PointerEvent) {
  viewing.point_at(place_of(event))
  painting.drag(place_of(event), event.id, event.shift)
}

pub view MapArea() {
  shape = workspace.plan.scan.shape

  <div class="map-frame">
    <Zoomable label="Map" fills={true} wheel_zooms={true} most={16.0} key={shape}>
      <svg
        class="map"
        class.painting={painting.tool is not :inspect}
        style.--aspect="{F64(shape.width) / F64(shape.height)}"
        viewBox="0 0 {shape.width} {shape.height}"
        role="img"
        aria-label="{viewing.stage.title} overlay"
        on.pointerdown={press(event)}
        on.pointermove={move(event)}
        on.pointerup={painting.lift(event.id)}
        on.pointercancel={painting.cancel()}
        on.pointerleave={if not event.touch { viewing.point_at(none) }}
      >
        <rect class="extent" width={shape.width} height={shape.height}/>
        <Overlay/>
        <Dock plan={workspace.plan}/>
        if viewing.stage is :rooms { <RoomLabels plan={workspace.plan}/> }
        if viewing.shown_correction is some(shown) {
          <CorrectionMark class="shown" plan={workspace.plan} correction={shown}/>
        }
        <Spotlight/>
        <WetPaint/>
        if correcting.draft is some(draft) {
          <CorrectionMark class="draft" plan={workspace.plan} correction={draft}/>
        }
        <Brush/>
      </svg>
    </Zoomable>
  </div>
  <Trail/>
}

view Overlay() {
  match viewing.stage {
    :scan => <Cells grid={workspace.plan.scan}/>
    :speckles => <overlays.Speckles plan={workspace.plan}/>
    :direction => <overlays.Direction plan={workspace.plan}/>
    :furniture => <overlays.Furniture plan={workspace.plan}/>
    :passages => <overlays.Passages plan={workspace.plan}/>
    :rooms => <FloorPlan plan={workspace.plan}/>
  }
}

view Spotlight() {
  at = viewing.spotlight else return

  <circle
    class="spotlight"
    key="{at.x} {at.y}"
    cx={at.x}
    cy={at.y}
    r={4.0 * letter_size(workspace.plan.scan.shape)}
  />
}

view WetPaint() {
  stroke = painting.stroke else return

  <g class="cells wet">
    <path
      class="paint-{stroke.paint.name}"
      d={svg_path.cells(workspace.plan.scan.shape, cell => stroke.cells.has(cell))}
    />
  </g>
}

view Brush() {
  if painting.tool.paint is none { return }

  at = snapped(viewing.pointer else return, painting.width)

  <circle class="brush" cx={at.x} cy={at.y} r={F64(painting.width) / 2.0}/>
}

view Trail() {
  shape = workspace.plan.scan.shape

  <div class="trail dark">
    if viewing.cell is some(cell) {
      <span class="muted">"x {shape.column(cell)}, y {shape.row(cell)}"</span>
      <ol>
        for index, step in trail.of_cell(workspace.plan, cell) key index { <li>{step}</li> }
      </ol>
    } else {
      <span class="muted">
        match painting.tool {
          :inspect => "Point at a cell to see what each stage made of it. Scroll to zoom, and drag to pan."
          :dock => "Click the floor to move the dock."
          :furniture => "Drag from one corner of the furniture to the opposite one, or type the two cells."
          :join => "Drag from one room into another that it touches, or type a cell of each."
          :divide => "Drag a line right across a room, or type the cells at its ends."
          else => "Drag to paint on the scan. Hold Shift for a straight line."
        }
      </span>
    }
  </div>
}
