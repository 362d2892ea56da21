// The tools that paint and correct, above the map.
import icons { Icon }
import ../correcting
import ../painting { Tool }
import ../rules/point { center_of }
import ../rules/shape { Shape }
import ../viewing
import ../workspace

pub view Toolbar() {
  <div class="toolbar dark">
    <Tools label="Tools" tools={Tool.all.filter(tool => tool.makes is none)}/>
    <Tools label="Tools that correct" tools={Tool.all.filter(tool => tool.makes is not none)}/>
    if painting.tool.makes is not none { <correcting.Fields/> }
    if painting.tool.paint is not none {
      <div class="brush-width">
        <input
          type="range"
          aria-label="Brush width"
          min="1"
          max="25"
          value={Int(painting.width)}
          on.input={painting.set_width(value)}
        />
        <output>"{painting.width * workspace.plan.scan.cell_cm} cm"</output>
      </div>
    }
    if painting.tool is :inspect {
      <CellFields key={workspace.plan.scan.shape} shape={workspace.plan.scan.shape}/>
    }
  </div>
}

fn icon_of(tool: Tool) -> icons.Drawing {
  match tool {
    :dock => icons.plug_zap
    :furniture => icons.sofa
    :join => icons.link
    :divide => icons.scissors
    else => icons.mouse_pointer_2
  }
}

view Tools(label: Str, tools: List<Tool>) {
  <div class="tools" role="group" aria-label={label}>
    for tool in tools {
      <button
        class="ghost small"
        aria-pressed={painting.tool == tool}
        on.click={painting.pick(tool)}
      >
        if tool.paint is some(paint) {
          <span class="swatch paint-{paint.name}"></span>
        } else {
          <Icon name={icon_of(tool)}/>
        }
        {tool.label}
      </button>
    }
  </div>
}

// The keyboard's way to point at a cell.
view CellFields(shape: Shape) {
  var x: Int? = none
  var y: Int? = none

  fn point() {
    cell = shape.cell_at(@x else -1, @y else -1)
    viewing.point_by_keys(cell.map(it => center_of(shape, it)))
  }

  <div class="cell-fields" on.input={point()}>
    <input
      type="number"
      aria-label="Cell's x"
      placeholder="x"
      data-tip="A cell to inspect"
      min="0"
      max={shape.width - 1}
      value={edit @x}
    />
    <input
      type="number"
      aria-label="Cell's y"
      placeholder="y"
      data-tip="A cell to inspect"
      min="0"
      max={shape.height - 1}
      value={edit @y}
    />
  </div>
}
