// The map, with the chosen stage's overlay.
import extra/zoomable { Zoomable }
import ../viewing
import ../workspace
import ./floor_plan { FloorPlan }
import ./marks { Cells, Dock }
import ./overlays

pub view MapArea() {
  shape = workspace.plan.scan.shape

  <div class="map-frame">
    <Zoomable label="Map" fills={true} wheel_zooms={true} most={16.0}>
      <svg
        class="map"
        viewBox="0 0 {shape.width} {shape.height}"
        role="img"
        aria-label="{viewing.stage.title} overlay: {viewing.stage.summary(workspace.plan)}"
      >
        <Overlay/>
        <Dock plan={workspace.plan}/>
      </svg>
    </Zoomable>
  </div>
}

view Overlay() {
  match viewing.stage {
    :scan => <Cells grid={workspace.plan.scan}/>
    :speckles => <overlays.Speckles plan={workspace.plan}/>
    :direction => <overlays.Direction plan={workspace.plan}/>
    :furniture => <overlays.Furniture plan={workspace.plan}/>
    :passages => <overlays.Passages plan={workspace.plan}/>
    :rooms => <FloorPlan plan={workspace.plan}/>
  }
}
