import test_tabs { BrowserTab, css, open_tab, role }
import ./helpers {
  corrections, drag_cells, legend_counts, names_in_table, names_on_map, open_grid, open_home,
  paste_grid, point_at_cell, rename_room, show_stage, spotlight, summary, three_rooms,
}
import ./rules/helpers as homes {
  box_home, box_with_chair, box_with_gaps, box_with_specks, with_block, with_lines,
}
import ./rules/samples { Sample }

with test_tabs

fn rows(tab: BrowserTab, section: Str) -> List<Text> {
  tab.texts(css(".{section} tbody td:nth-child(-n+3)")).chunks(3).map(cells => cells.join(" | "))
}

// Each doorway's cells go to the room on its left, so the rooms have 21, 22 and 15 cells.
test "the tables and the map give each room's area and doors" {
  tab = open_grid(three_rooms)
  expect rows(tab, "rooms") == ["Room 2 | 5.5 | 2", "Room 1 | 5.3 | 1", "Room 3 | 3.8 | 1"]
  expect tab.is_visible("14.5 m² of floor")
  expect rows(tab, "openings") == ["Room 1 – Room 2 | Yes | 50", "Room 2 – Room 3 | Yes | 100"]
  expect tab.texts(css(".room-label text"))
    == ["Room 1", "5.3 m²", "Room 2", "5.5 m²", "Room 3", "3.8 m²"]
  expect tab.texts(css(".tag.door")) == ["50", "100"]
}

test "a door goes as soon as the robot is a centimeter too wide for it" {
  tab = open_grid(three_rooms)
  tab.type("Robot width", "50")
  expect rows(tab, "openings")[0] == "Room 1 – Room 2 | Yes | 50"
  tab.type("Robot width", "51")
  expect rows(tab, "openings")[0] == "Room 1 – Room 2 | Narrow | 50"
  expect rows(tab, "rooms") == ["Room 2 | 5.5 | 1", "Room 1 | 5.3 | 0", "Room 3 | 3.8 | 1"]
  expect tab.texts(css(".tag.no-door")) == ["× 50"]
}

test "a dotted wall has no door, and the finding blames its swept specks" {
  tab = open_home(box_with_specks(".###.###."))
  expect summary(tab, :rooms) == "2 rooms, 0 doors"
  expect rows(tab, "openings") == ["Room 1 – Room 2 | Swept | 45"]
  expect tab.texts(css(".tag.no-door")) == ["× 45"] and tab.count(css(".tag.door")) == 0
  expect tab.texts(css(".finding h3")) == ["No door leads to Room 2"]
  expect tab.has_text(css(".finding p"), "swept specks")
  expect tab.texts(css(".finding button")) == ["Show me"]

  tab.click("Show me")
  expect tab.texts(css(".stage-panel h2")) == ["Speckles"]
  expect spotlight(tab) == "20.5 32"

  tab.click("Download")
  tab.click("Rooms, walls and doors as JSON")
  expect tab.downloads()[0]
    .text()
    .contains(`"doors":[],"impassable_openings":[{"rooms":["Room 1","Room 2"],"width_cm":45,`)
}

test "one speck in a doorway doesn't shut it" {
  tab = open_home(box_with_specks("....#...."))
  expect rows(tab, "openings") == ["Room 1 – Room 2 | Yes | 45"]
  expect tab.is_visible("Nothing stands out.")
}

test "the gaps beside a speck have to take half the robot's width, rounded up" {
  tab = open_home(box_with_specks("...###..."))
  expect rows(tab, "openings") == ["Room 1 – Room 2 | Swept | 45"]
  tab.type("Robot width", "31")
  expect rows(tab, "openings") == ["Room 1 – Room 2 | Swept | 45"]
  tab.type("Robot width", "30")
  expect rows(tab, "openings") == ["Room 1 – Room 2 | Yes | 45"]
}

test "picking an opening shows the robot driving through it, or stuck in it" {
  tab = open_grid(three_rooms)
  tab.press("2")
  tab.click("Room 1 – Room 2")
  expect tab.count(css(".driving")) == 1 and spotlight(tab) == "7 2.5"
  tab.type("Robot width", "60")
  expect tab.count(css(".driving")) == 0 and tab.count(css(".stuck")) == 1
  tab.click("Sample homes")
  tab.click("Empty studio")
  expect tab.count(css(".spotlight")) == 0
}

test "a row of the openings joins its own two rooms, just once for a double click" {
  tab = open_grid(three_rooms)
  if each(true, false) {
    tab.click("Join Room 2 and Room 3")
  } else {
    tab.double_click("Join Room 2 and Room 3")
  }

  expect rows(tab, "rooms") == ["Room 2 | 9.3 | 1", "Room 1 | 5.3 | 1"]
  expect corrections(tab) == ["Join from 9, 2 to 14, 3: Applied"]
}

test "a doorway with a post in it has one row and one marker, and counts once" {
  tab = open_home(box_with_gaps([(9, 17), (23, 32)]))
  expect rows(tab, "openings") == ["Room 1 – Room 2 | Yes | 95 50 + 45"]
  expect tab.texts(css(".tag.door")) == ["95"] and tab.count(css(".tag.no-door")) == 0
  expect summary(tab, :rooms) == "2 rooms, 1 door" and legend_counts(tab) == ["1", "0"]
  expect rows(tab, "rooms") == ["Room 1 | 3.0 | 1", "Room 2 | 3.0 | 1"]

  show_stage(tab, :passages)
  expect tab.count(css(".passage.paint-cut")) == 2
}

test "a row shows all its gaps, and is sorted by their sum" {
  tab = open_home(box_with_gaps([(1, 6), (9, 15), (18, 20), (29, 40)]))
  expect rows(tab, "openings")
    == ["Room 1 – Room 2 | Yes | 60", "Room 1 – Room 2 | Yes | 80 35 + 30 + 15"]
}

test "picking it shows the robot in its wider gap, and it's no door once neither gap is" {
  tab = open_home(box_with_gaps([(9, 17), (23, 32)]))
  tab.click("Room 1 – Room 2")
  expect tab.count(css(".driving")) == 1 and spotlight(tab) == "28 32"
  tab.type("Robot width", "50")
  expect tab.count(css(".driving")) == 1 and summary(tab, :rooms) == "2 rooms, 1 door"
  tab.type("Robot width", "51")
  expect tab.count(css(".driving")) == 0 and tab.count(css(".stuck")) == 1
  expect rows(tab, "openings") == ["Room 1 – Room 2 | Narrow | 95 50 + 45"]
  expect tab.texts(css(".finding p")) == ["The widest way in is 50 cm, and the robot is 51 cm."]
}

test "a doorway with a chair in it is joined from its row, and Undo brings it back" {
  tab = open_home(box_with_chair())
  expect rows(tab, "openings") == ["Room 1 – Room 2 | Yes | 85 45 + 40"]
  tab.click("Join Room 1 and Room 2")
  expect summary(tab, :rooms) == "1 room, 0 doors" and tab.is_visible("No two rooms meet.")
  tab.click("Undo")
  expect rows(tab, "openings") == ["Room 1 – Room 2 | Yes | 85 45 + 40"]
}

test "a studio that's quartered by hand has four doors, in the table and in the JSON" {
  set_time_limit(120s)
  lines = "divide 0 48 137 48\ndivide 68 0 68 48\ndivide 69 49 69 97"
  tab = open_home(with_lines(Sample.studio.home(), lines))
  expect rows(tab, "openings") == [
    "Room 2 – Room 3 | Narrow | 5", "Room 1 – Room 2 | Yes | 200", "Room 3 – Room 4 | Yes | 200",
    "Room 2 – Room 4 | Yes | 295", "Room 1 – Room 3 | Yes | 300",
  ]

  tab.click("Download")
  tab.click("Rooms, walls and doors as JSON")
  json = tab.downloads()[0].text()
  expect json.contains(`"impassable_openings":[{"rooms":["Room 2","Room 3"],"width_cm":5,`)
  expect json.contains(`{"rooms":["Room 2","Room 4"],"width_cm":295,"gaps_cm":[295],`)
}

const line_px = 20.0

// How many lines each name in Openings takes.
fn name_lines(tab: BrowserTab) -> List<Int> {
  List.filled_by(2 * tab.count(css(".between")), n => {
    row = ".openings tr:nth-child({n / 2 + 1} of :has(.between))"
    name = css("{row} .between span:nth-child({n % 2 + 1})")
    (tab.bounding_box(name).height / line_px).round().to_int_clamped()
  })
}

test "no name in the flat's openings is broken across lines" {
  set_time_limit(120s)
  tab = open_tab("/")
  tab.resize(1440, 900)
  expect name_lines(tab) == List.filled(16, 1)
}

test "a row breaks between its names, and inside one only if it's too long for a line" {
  set_time_limit(120s)
  tab = open_home(box_with_gaps([(9, 17), (23, 32)]))
  tab.resize(1440, 900)
  expect name_lines(tab) == [1, 1]
  rename_room(tab, "Room 1", each("The back living room", "Wintergartenzimmer"))
  expect name_lines(tab) == [2, 1] and not tab.overflows_horizontally(css(".between"))
}

test "names stay where they were pinned as rooms merge and part again" {
  tab = open_grid(three_rooms)
  rename_room(tab, "Room 3", "Den")
  rename_room(tab, "Room 2", "Hall")
  tab.press("5")
  tab.type("Widest doorway", "95")
  expect rows(tab, "rooms") == ["Den + Hall | 9.3 | 1", "Room 1 | 5.3 | 1"]
  tab.type("Widest doorway", "100")
  expect rows(tab, "rooms") == ["Hall | 5.5 | 2", "Room 1 | 5.3 | 1", "Den | 3.8 | 1"]
}

fn box_with_table(lines: Str) -> BrowserTab {
  open_home(with_lines(with_block(box_home(), (15, 25), (25, 35)), lines))
}

test "a name that's on furniture names its room, and a rename replaces it" {
  tab = box_with_table("room 20 30 Kitchen")
  expect names_in_table(tab) == ["Kitchen"] and tab.is_visible("Nothing stands out.")
  rename_room(tab, "Kitchen", "Galley")
  expect names_in_table(tab) == ["Galley"] and tab.is_visible("Nothing stands out.")
}

// The table is across the divide, so its middle row is as near to one room as to the other.
fn divided_at_table(name_line: Str) -> BrowserTab {
  home = with_block(box_home(), (10, 30), (25, 37))
  open_home(with_lines(home, "divide 0 31 41 31\n{name_line}"))
}

test "a name that's as near to two rooms goes to the top one, and stays on its own cell" {
  tab = divided_at_table("room 20 31 Den")
  expect names_on_map(tab) == ["Den", "Room 1"]
  rename_room(tab, "Room 1", "Hall")
  expect names_on_map(tab) == ["Den", "Hall"]
  tab.click("Download")
  tab.click("The scan and its names as text")
  expect tab.downloads()[0].text().lines().has("room 20 31 Den")
}

test "a row further down, it goes to the bottom one" {
  expect names_on_map(divided_at_table("room 20 32 Den")) == ["Room 1", "Den"]
}

test "a name that's in unexplored space moves to the room that's given it, until that's undone" {
  home = with_block(box_home(), (15, 25), (25, 35), cell: :unexplored)
  tab = open_home(with_lines(home, "room 20 30 Den"))
  expect names_in_table(tab) == ["Room 1"]
    and tab.texts(css(".finding h3")) == ["Den is in no room"]
  expect tab.has_text(css(".finding p"), "x 20, y 30, which is unexplored.")
  rename_room(tab, "Room 1", "den")
  expect names_in_table(tab) == ["den"] and tab.is_visible("Nothing stands out.")
  tab.click("Undo")
  expect names_in_table(tab) == ["Room 1"]
    and tab.texts(css(".finding h3")) == ["Den is in no room"]
}

test "a name that's on a wall has a finding, which shows its place" {
  tab = box_with_table("room 0 30 Kitchen")
  expect names_in_table(tab) == ["Room 1"]
  expect tab.texts(css(".finding h3")) == ["Kitchen is in no room"]
  tab.click("Show me")
  expect spotlight(tab) == "0.5 30.5"
}

test "a name that's blank or taken is refused, and Cancel changes nothing" {
  set_time_limit(120s)
  tab = open_tab("/")
  rename_room(tab, "Hall", " ")
  expect tab.texts(role(:alert)) == ["Give the room a name."]
  tab.type("Room name", "kitchen")
  tab.click("Rename")
  expect tab.texts(role(:alert)) == ["Another room has that name."]
  tab.click("Cancel")
  expect tab.is_disabled("Undo")
}

test "walling up a doorway takes away the room behind it" {
  tab = open_grid(three_rooms)
  tab.click("Locked wall")
  tab.type("Brush width", "1")
  drag_cells(tab, (12, 2), (12, 3))
  expect rows(tab, "rooms") == ["Room 1 | 5.3 | 1", "Room 2 | 5.0 | 1"]
  point_at_cell(tab, 14, 3)
  expect tab.texts(css(".trail li")) == ["Free", "150 cm between walls", "Not joined to the dock"]
}

test "a grid with no floor says so" {
  tab = open_grid("##\n??")
  expect summary(tab, :rooms) == "0 rooms, 0 doors"
  expect tab.is_visible("There's no floor to divide.") and tab.is_visible("No two rooms meet.")
}

test "the downloads have the rooms as they're shown, and a scan that can be pasted back" {
  tab = open_grid(three_rooms)
  rename_room(tab, "Room 3", "Den")
  tab.click("Download")
  tab.click("Rooms, walls and doors as JSON")
  tab.click("Download")
  tab.click("The scan and its names as text")
  [rooms, scan] = tab.downloads() else panic("there are two downloads")
  expect rooms.name == "rooms.json" and rooms.text().contains(`"name":"Den","area_m2":3.75`)
  shown = rows(tab, "rooms")
  paste_grid(tab, "..")
  paste_grid(tab, scan.text())
  expect rows(tab, "rooms") == shown
}
