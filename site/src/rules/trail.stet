// The story of one cell, from the scan to its room.
import ./legend { cell_label, change_label, kind_label }
import ./plan { Plan }
import ./stage { change_at }

pub fn of_cell(plan: Plan, cell: Int) -> List<Text> {
  var steps: List<Text> = [cell_label(plan.scan.cells[cell])]
  change = change_at(plan, cell)
  if change is not :unchanged { steps.push(change_label(change)) }
  if plan.islands.at(cell) is some(island) {
    if island.kind is not :outer {
      steps.append(["Island of {island.length_cm} × {island.depth_cm} cm", kind_label(island.kind)])
    }

    if plan.islands.is_marked[cell] { steps.push("Marked as furniture") }
    return steps
  }

  room: Text = if plan.rooms.of(cell) is some(number) {
    plan.names[number]
  } else {
    "Not joined to the dock"
  }

  steps + ["{plan.widths_cm[cell]} cm between walls", room]
}
