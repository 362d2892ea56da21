// Proofs that a grid which is written as text reads back the same.
import ./grid { Grid }
import ./grid_text { has_numbers }
import ./notation {
  is_above_rows, is_correction, lines_mean, rows_mean, rows_show, scale_of, text_means,
}

pub proof fn written_lines_mean(headings: [Text], rows: [Text], grid: Grid) {
  require headings.size > 0 and headings[0] == "cell {grid.cell_cm} cm" and rows_show(rows, grid)
  require every line in headings[1..] {
    line.starts_with("room") or line.starts_with("dock") or is_correction(line)
  }

  claim lines_mean(headings + rows, grid)

  prove every row in rows { not has_numbers(row) }
  prove rows_mean(rows, grid)
  prove scale_of(headings[..1]) == grid.cell_cm
  prove every n in 1..=headings.size { scale_of(headings[..n]) == grid.cell_cm }
  prove (headings + rows)[..headings.size] == headings
    and (headings + rows)[headings.size..] == rows
}

// Such a line is read just as it was written.
pub spec fn is_tidy(line: Str) -> Bool {
  opaque

  line.size > 0 and not line.has('\n') and line.trim_end() == line
}

pub proof fn rows_are_tidy(rows: [Text], grid: Grid) {
  require rows_show(rows, grid)
  claim every row in rows { is_tidy(row) }
}

pub proof fn lines_come_back(text: Str, lines: [Text]) {
  require lines.size > 0 and lines[0].starts_with("cell") and every line in lines { is_tidy(line) }
  require text == lines.join("\n") + "\n"
  claim text.trim_end().lines().map(line => Text(line.trim_end())) == lines

  joined_lines_split(lines)
  prove text.trim_end() == lines.join("\n")
}

proof fn joined_lines_split(lines: [Text]) {
  require lines.size > 0 and every line in lines { is_tidy(line) }
  claim lines.join("\n").bytes.line_list() == lines.map(line => line.bytes)
  claim lines.join("\n").starts_with(lines[0]) and lines.join("\n").ends_with(lines[lines.size - 1])

  if lines.size > 1 {
    joined_lines_split(lines[1..])
    prove lines.join("\n") == lines[0] + "\n" + lines[1..].join("\n")
  }
}

pub proof fn a_text_means_one_grid(text: Str, first: Grid, second: Grid) {
  require text_means(text, first) and text_means(text, second)
  claim first == second

  prove first.shape.height == second.shape.height
  prove first.shape == second.shape
  prove every cell in 0..first.cells.size { first.cells[cell] == second.cells[cell] } by {
    spec (x, y) = (first.shape.column(cell), first.shape.row(cell))
    prove first.at(x, y) == second.at(x, y)
  }
}
