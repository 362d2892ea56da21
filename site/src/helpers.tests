import json
import test_tabs { BrowserTab, css, open_blank_tab }
import ./rules/grid_text
import ./rules/home { Home }
import ./rules/saved { Saved }
import ./rules/stage { Stage }

pub fn show_stage(tab: BrowserTab, stage: Stage) {
  tab.click(css("[role=tab]:nth-child({Int(stage) + 1})"))
}

// What each stage's tab says that it found.
pub fn summaries(tab: BrowserTab) -> List<Text> { tab.texts(css("[role=tab] small")) }

// What one stage's tab says, such as "2 rooms, 1 door".
pub fn summary(tab: BrowserTab, stage: Stage) -> Text { summaries(tab)[Int(stage)] }

// The x and y of the place that's ringed on the map, in cells.
pub fn spotlight(tab: BrowserTab) -> Text {
  "{tab.attribute(css(".spotlight"), "cx") else ""} {tab.attribute(css(".spotlight"), "cy") else ""}"
}

pub fn legend_counts(tab: BrowserTab) -> List<Text> { tab.texts(css(".legend .number")) }

pub fn point_at_cell(tab: BrowserTab, x: Int, y: Int) {
  tab.point_at(css(".map"), F64(x) + 0.5, F64(y) + 0.5)
}

pub fn drag_cells(tab: BrowserTab, from: (Int, Int), to: (Int, Int)) {
  point_at_cell(tab, from.0, from.1)
  tab.pointer_down()
  point_at_cell(tab, to.0, to.1)
  tab.pointer_up()
}

// Three rooms in a row, with cells of 50 cm. Doorways of 50 and 100 cm join them, and one of the
// last room's corners is unexplored. They have 20, 20 and 15 cells, and the doorways have 1 and 2.
pub const three_rooms = """
  cell 50 cm
  ##################
  #.....#.....#...?#
  #.D..............#
  #.....#..........#
  #.....#.....#....#
  ##################
  """

// Opens the page as if this grid had been saved, which is much quicker than opening a sample first.
pub fn open_grid(text: Str) -> BrowserTab {
  tab = open_blank_tab()
  tab.store(:local, "study", json.encode(Saved { home: text }))
  tab.visit("/")
  tab
}

pub fn open_home(home: Home) -> BrowserTab { open_grid(grid_text.write(home)) }

pub fn paste_grid(tab: BrowserTab, text: Str) {
  tab.click("Paste a grid")
  tab.type("Grid text", text)
  tab.click("Convert")
}

// The table of rooms shows at every stage. These are in alphabetical order.
pub fn names_in_table(tab: BrowserTab) -> List<Text> {
  tab.texts(css(".rooms .row-button")).sorted()
}

// The map has names only at the Rooms stage. These are in the order of the rooms' numbers.
pub fn names_on_map(tab: BrowserTab) -> List<Text> { tab.texts(css(".room-label .name")) }

// Types the new name, and leaves the dialog open.
pub fn begin_rename(tab: BrowserTab, from: Str, to: Str) {
  tab.click("Rename {from}")
  tab.type("Room name", to)
}

pub fn rename_room(tab: BrowserTab, from: Str, to: Str) {
  begin_rename(tab, from, to)
  tab.click("Rename")
}

// Each correction in the list, with its state.
pub fn corrections(tab: BrowserTab) -> List<Text> {
  tab.texts(css(".corrections .row-button, .corrections .badge")).chunks(2).map(it => it.join(": "))
}

// This is much quicker than `paste_grid` for a long text, which that types a key at a time.
pub fn paste_on_page(tab: BrowserTab, text: Str) {
  tab.paste(css(".app"), text)
  tab.click("Convert")
}

pub fn type_cells(tab: BrowserTab, from: (Int, Int), to: (Int, Int)) {
  for (label, number) in [("From x", from.0), ("From y", from.1), ("To x", to.0), ("To y", to.1)] {
    tab.type(label, "{number}")
  }
}
