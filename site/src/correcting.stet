// The correction that's being dragged or typed.
import widgets/toasts
import ./rules/correction { Correction, Kind }
import ./rules/point { Point }
import ./workspace

// The tool that's in hand, if it's one that makes corrections.
var kind: Kind? = none

pub var dragged: Correction? = none

data Typed { from_x: Int? = none, from_y: Int? = none, to_x: Int? = none, to_y: Int? = none }

var typed = Typed {}

live shape = workspace.current.home.grid.shape

// What the map previews.
pub live draft = if @dragged is none { typed_correction() } else { @dragged }

fn typed_correction() -> Correction? {
  Correction {
    kind: try @kind,
    from: try @shape.cell_at(try @typed.from_x, try @typed.from_y),
    to: try @shape.cell_at(try @typed.to_x, try @typed.to_y),
  }
}

pub fn pick(next: Kind?) {
  give_up()
  @kind = next
}

pub fn press(at: Point) {
  cell = at.nearest_cell_in(@shape)
  @dragged = Correction { kind: @kind else return, from: cell, to: cell }
}

pub fn drag(to: Point) {
  if edit @dragged is some(correction) { correction.to = to.nearest_cell_in(@shape) }
}

pub fn lift() {
  if @dragged.take() is some(finished) { _ = make(finished) }
}

pub fn cancel_drag() { @dragged = none }

pub fn give_up() { (@dragged, @typed) = (none, Typed {}) }

// A correction belongs to the study that it was begun on. The message stays, since whoever it's for
// may be in the other tab.
task give_up_stale_correction {
  restart on workspace.current

  if workspace.was_changed_elsewhere and (@dragged is not none or @typed != Typed {}) {
    toasts.show(
      "Another tab changed the study, so the correction was given up.",
      kind: :warning,
      duration: 0s,
    )
  }

  give_up()
}

// Returns false if it's refused. Either way, it says so.
pub fn make(correction: Correction) -> Bool {
  title = correction.describe(@shape)
  workspace.add_correction(correction) catch refusal {
    toasts.show("{title} was refused. {refusal.explain(@shape)}", kind: :warning, duration: 10s)
    return false
  }

  toasts.show("{title} was applied.")
  true
}

fn submit() {
  if typed_correction() is some(correction) {
    _ = make(correction)
  } else {
    toasts.show(
      "Type two cells, each with an x from 0 to {@shape.width - 1} and a y from 0 to {@shape.height - 1}.",
      kind: :warning,
    )
  }
}

// The keyboard's way to make a correction.
pub view Fields() {
  <form class="cell-fields" aria-label="A correction's cells" novalidate on.submit={submit()}>
    <Field label="From x" placeholder="x" size={@shape.width} number={edit @typed.from_x}/>
    <Field label="From y" placeholder="y" size={@shape.height} number={edit @typed.from_y}/>
    <span aria-hidden="true">"to"</span>
    <Field label="To x" placeholder="x" size={@shape.width} number={edit @typed.to_x}/>
    <Field label="To y" placeholder="y" size={@shape.height} number={edit @typed.to_y}/>
    <button class="small">"Apply"</button>
  </form>
}

view Field(label: Str, placeholder: Str, size: Int, edit number: Int?) {
  <input
    type="number"
    aria-label={label}
    placeholder={placeholder}
    min="0"
    max={size - 1}
    value={edit @number}
  />
}
