// The tool that's in hand, and the stroke that's under way.
import widgets/toasts
import ./correcting
import ./rules/brush { BrushCells, Stroke }
import ./rules/correction { Kind }
import ./rules/grid { Cell }
import ./rules/point { Point }
import ./workspace

pub table Tool | label: Str    | paint: Cell? | makes: Kind? {
  inspect      | "Inspect"     | none         | none
  free         | "Free"        | :free        | none
  blocked      | "Blocked"     | :blocked     | none
  unexplored   | "Unexplored"  | :unexplored  | none
  locked       | "Locked wall" | :locked      | none
  dock         | "Dock"        | none         | none
  furniture    | "Furniture"   | none         | :furniture
  join         | "Join"        | none         | :join
  divide       | "Divide"      | none         | :divide
}

pub var tool = Tool.inspect
pub var width: BrushCells = 3
pub var stroke: Stroke? = none

var pointer_id = 0

pub fn pick(next: Tool) {
  (@tool, @stroke) = (next, none)
  correcting.pick(next.makes)
}

pub fn set_width(cells: Int) { @width = BrushCells.of(cells) else @width }

pub fn press(at: Point, id: Int) {
  // A second finger is more likely a pinch or a slip than another brush.
  if (@stroke is not none or correcting.dragged is not none) and id != @pointer_id {
    return cancel()
  }

  if @tool is :dock { return place_dock(at) }
  @pointer_id = id
  correcting.press(at)
  paint = @tool.paint else return
  @stroke = Stroke(workspace.plan.scan.shape, paint, @width, at)
}

pub fn drag(to: Point, id: Int, is_straight: Bool) {
  if id != @pointer_id { return }
  correcting.drag(to)
  if edit @stroke is some(stroke) {
    if is_straight { stroke.rule_to(to) } else { stroke.go_on_to(to) }
  }
}

pub fn lift(id: Int) {
  if id != @pointer_id { return }
  correcting.lift()
  if @stroke.take() is some(finished) { workspace.paint(finished) }
}

pub fn cancel() {
  @stroke = none
  correcting.cancel_drag()
}

// A stroke belongs to the study that it was begun on, which another tab may replace.
task give_up_stale_stroke {
  restart on workspace.current

  @stroke = none
}

fn place_dock(at: Point) {
  grid = workspace.plan.cleaned()
  if at.cell_in(grid.shape) is some(cell) and grid.cells[cell] is :free {
    workspace.move_dock(cell)
  } else {
    toasts.show("The dock has to stand on free floor.")
  }
}
