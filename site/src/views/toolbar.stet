// The painting tools, above the map.
import icons { Icon }
import ../painting { Tool }
import ../workspace

pub view Toolbar() {
  <div class="toolbar dark">
    <div class="tools" role="group" aria-label="Tools">
      for tool in Tool.all {
        <button
          class="ghost small"
          aria-pressed={painting.tool == tool}
          on.click={painting.pick(tool)}
        >
          if tool.paint is some(paint) {
            <span class="swatch paint-{paint.name}"></span>
          } else {
            <Icon name={if tool is :dock { icons.plug_zap } else { icons.mouse_pointer_2 }}/>
          }
          {tool.label}
        </button>
      }
    </div>
    if painting.tool.paint is not none {
      <div class="brush-width">
        <input
          type="range"
          aria-label="Brush width"
          min="1"
          max="25"
          value={Int(painting.width)}
          on.input={painting.set_width(value)}
        />
        <output>"{painting.width * workspace.plan.scan.cell_cm} cm"</output>
      </div>
    }
  </div>
}
