// Bringing in a grid. Whether it's pasted, dropped or chosen, it lands in the dialog first.
import extra/code_view
import ./rules/grid_text
import ./rules/home { Home }
import ./rules/pgm
import ./rules/shape { max_side }
import ./workspace

// The largest grid takes less than a megabyte, even as numbers.
const most_file_bytes = 4_000_000

pub var is_open = false
var draft = ""
pub var file_problem: Text? = none

pub type Reading = empty | good(Home) | bad(grid_text.Problem)

pub live reading = read(@draft)

fn read(text: Str) -> Reading {
  :good(grid_text.read(text) catch problem {
    return if problem is :empty { :empty } else { :bad(problem) }
  })
}

pub fn open_with(text: Str) { (@is_open, @draft, @file_problem) = (true, text, none) }

pub fn hear_paste(event: TextEvent) {
  if @is_open or event.in_text_field or event.text.is_blank() { return }

  // Otherwise the text would also land in the dialog's field, which is about to get the focus.
  event.prevent_default()
  open_with(event.text)
}

// A draft is kept when the dialog is closed, in case that was a slip.
pub fn open() { (@is_open, @file_problem) = (true, none) }

pub fn close() {
  open_file.stop()
  @is_open = false
}

pub fn accept() {
  :good(home) = @reading else return
  workspace.open_home(home)
  @draft = ""
  close()
}

// The draft is replaced only once the file has been read.
pub action open_file(file: File) {
  restart if running

  open()
  if Files.size(file) > most_file_bytes {
    @file_problem = "That file is too large to be a grid."
    return
  }

  bytes = await Files.read_bytes(file) else {
    @file_problem = "That file couldn't be read."
    return
  }

  @draft = text_of(bytes) catch problem {
    @file_problem = match problem {
      :damaged => "That file is neither text nor a whole 8-bit PGM picture."
      :too_large => "A picture can be at most {max_side} pixels each way."
    }

    return
  }
}

fn text_of(bytes: [u8]) -> Text {
  if pgm.is_picture(bytes) { return pgm.as_text(bytes) }
  bytes.utf8() else fail pgm.Problem.damaged
}

pub view DraftField() {
  marks: List<code_view.Mark> = match @reading {
    :bad(:bad_symbol(line, column, symbol)) => [
      code_view.Mark { line, start: column - 1, end: column - 1 + symbol.size },
    ]
    else => []
  }

  <code_view.CodeField
    aria-label="Grid text"
    autofocus
    placeholder="cell 50 cm\n###########\n#....#....#\n#.D.......#\n#....#...?#\n###########"
    marks={marks}
    value={edit @draft}
    on.input={@file_problem = none}
  />
}
