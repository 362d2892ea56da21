import ./grid { Cell, Grid }
import ./grid_text
import ./shape { Shape }

pub fn grid_of(rows: [Text], cell_cm: Int = 10) -> Grid {
  text = "cell {cell_cm} cm\n" + rows.join("\n")
  home = grid_text.read(text) catch problem { panic("{problem.explain()}") }
  home.grid
}

// Draws a letter for each label, and a dot where there's none.
pub fn letters(shape: Shape, labels: [Int?]) -> List<Text> {
  var rows = List.filled(shape.height, Text(""))
  for cell, label in labels {
    rows[shape.row(cell)].push(if label is some(n) { u8(97 + n) } else { '.' })
  }

  rows
}
