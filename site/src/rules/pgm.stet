// Reads the PGM pictures that ROS's map_saver writes. There black is blocked, white is free, and
// the gray between them is unexplored.
import ./grid { Cell, Grid, usual_cell_cm }
import ./grid_text
import ./shape { Shape, Side }

pub type Problem = damaged | too_large

const blank = ascii_set(" \t\r\n")
const digits = ascii_set("0123456789")

pub fn is_picture(bytes: [u8]) -> Bool { bytes.starts_with("P5") or bytes.starts_with("P2") }

// The picture as a grid's text. A scale such as 2.5 cm is written as it is, so that the reader
// refuses it and the engineer chooses what should stand for it.
pub fn as_text(bytes: [u8]) -> Text {
  cell_cm = scale_cm(bytes) else F64(usual_cell_cm)
  "cell {cell_cm} cm\n" + grid_text.rows_of(read(bytes)).join("\n") + "\n"
}

// A comment at the top may give the scale, as in "# CREATOR: map_saver.cpp 0.050 m/pix".
fn scale_cm(bytes: [u8]) -> F64? {
  for line in (try bytes.cut('\n').1).split('\n') {
    if not line.starts_with("#") { break }
    (before, some(_)) = line.cut_bytes(" m/pix") else continue
    meters = before.words().list().last()?.utf8()?.to_float() else continue
    return (100.0 * meters).round_to(4)
  }

  none
}

// This gives the cells alone, at the usual size.
fn read(bytes: [u8]) -> Grid {
  var at = 2
  width = Side.of(next_number(bytes, edit at)) else fail Problem.too_large
  height = Side.of(next_number(bytes, edit at)) else fail Problem.too_large
  white = next_number(bytes, edit at)
  if white is not 1..=255 { fail Problem.damaged }

  var cells = List<Cell>()
  for index in 0..width * height {
    shade = if bytes.starts_with("P2") {
      next_number(bytes, edit at)
    } else {
      Int(bytes.get(at + 1 + index) else fail Problem.damaged)
    }

    if shade > white { fail Problem.damaged }
    cells.push(cell_for(shade * 255 / white))
  }

  Grid { shape: Shape { width, height }, cell_cm: usual_cell_cm, cells }
}

// ROS writes 205 for unexplored cells, and these are its thresholds.
table cell_for(shade: Int) -> Cell {
  0..=89   => :blocked
  90..=205 => :unexplored
  else     => :free
}

// Passes over any spaces and comments before the number.
fn next_number(bytes: [u8], edit at: Int) -> Int {
  at = bytes.skip(min(at, bytes.size), blank)
  while bytes.get(at) == '#' { at = bytes.skip(at + bytes[at..].find_or_end('\n'), blank) }
  end = bytes.skip(at, digits)
  if end - at > 9 { fail Problem.damaged }
  number = bytes[at..end].utf8()?.to_int() else fail Problem.damaged
  at = end
  number
}
