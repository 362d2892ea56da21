import test_tabs { BrowserTab, css }
import ./helpers {
  legend_counts, open_grid, open_home, point_at_cell, show_stage, spotlight, summary, three_rooms,
}
import ./rules/helpers as homes { box_home, with_lines }
import ./rules/home { Home }

with test_tabs

// It has a speck at (2, 2), a locked speck at (4, 3), a table of 3 by 2 cells at (7, 3), a crack in
// the wall at (5, 0), an unexplored cell at (2, 5) and a stray obstacle at (14, 3).
const cluttered = """
  cell 15 cm
  #####.#######???
  #...........#???
  #.#.........#???
  #...L..###..#?#?
  #......###..#???
  #.?.........#???
  #...........#???
  #...........#???
  #############???
  """

fn drawn(tab: BrowserTab, selector: Str) -> Text {
  tab.attribute(css(".map {selector}"), "d") else ""
}

fn open_cluttered() -> BrowserTab {
  tab = open_grid(cluttered)
  show_stage(tab, :speckles)
  tab.type("Widest crack", "15")
  tab
}

test "the speckles' overlay marks each cell that cleanup changed" {
  tab = open_cluttered()
  expect drawn(tab, ".paint-swept") == "M2 2h1v1h-1z"
  expect drawn(tab, ".paint-sealed") == "M5 0h1v1h-1z"
  expect drawn(tab, ".paint-forgotten") == "M14 3h1v1h-1z"
  expect drawn(tab, ".paint-locked") == "M4 3h1v1h-1z"
  expect legend_counts(tab) == ["1", "1", "1"] and summary(tab, :speckles) == "3 cells changed"

  // The table goes at a large enough setting, but the locked cell never does.
  tab.type("Largest speck", "30")
  expect legend_counts(tab)[0] == "7" and drawn(tab, ".paint-locked") == "M4 3h1v1h-1z"
}

test "the scan is shown as it came, whatever cleanup does" {
  tab = open_cluttered()
  show_stage(tab, :scan)
  expect drawn(tab, ".paint-blocked").contains("M2 2h1v1h-1z")
  expect legend_counts(tab) == ["69", "47", "27", "1"]
}

test "the furniture's overlay colors and measures each island" {
  tab = open_cluttered()
  show_stage(tab, :furniture)
  expect drawn(tab, ".cells .paint-furniture") == "M7 3h3v1h-3zM7 4h3v1h-3z"
  expect drawn(tab, ".cells .paint-blind_spot") == "M2 5h1v1h-1z"
  expect tab.texts(css(".tag")) == ["45 × 30"] and legend_counts(tab) == ["1", "0", "0", "1", "1"]
  tab.type("Longest furniture", "40")
  expect drawn(tab, ".cells .paint-too_long") == "M7 3h3v1h-3zM7 4h3v1h-3z"
  expect summary(tab, :furniture) == "0 pieces"
}

test "the trail tells what became of the cell under the pointer" {
  tab = open_cluttered()
  point_at_cell(tab, 2, 2)
  expect tab.texts(css(".trail li"))
    == ["Blocked", "Swept off the floor", "45 cm between walls", "Room 1"]
  point_at_cell(tab, 8, 3)
  expect tab.texts(css(".trail li")) == ["Blocked", "Island of 45 × 30 cm", "Furniture"]
  point_at_cell(tab, 15, 7)
  expect tab.texts(css(".trail li")) == ["Unexplored"] and tab.is_visible("x 15, y 7")
}

test "the keyboard can ask what became of a cell" {
  tab = open_cluttered()
  tab.type("Cell's x", "8")
  tab.type("Cell's y", "3")
  expect tab.texts(css(".trail li")) == ["Blocked", "Island of 45 × 30 cm", "Furniture"]
  expect spotlight(tab) == "8.5 3.5"
}

fn what_is_told(tab: BrowserTab) -> (List<Text>, Text) {
  (tab.texts(css(".trail")), drawn(tab, ".highlight"))
}

// Every fifth cell takes in each row and column, and floor, walls, furniture and unexplored space.
test "the keyboard finds out just what the pointer does, all over the map" {
  set_time_limit(120s)
  tab = open_cluttered()
  show_stage(tab, :rooms)
  places = List.filled_by(29, n => (5 * n % 16, 5 * n / 16))
  var by_pointer = List<(List<Text>, Text)>()
  for (x, y) in places {
    point_at_cell(tab, x, y)
    by_pointer.push(what_is_told(tab))
  }

  for index, (x, y) in places {
    tab.type("Cell's x", "{x}")
    tab.type("Cell's y", "{y}")
    expect what_is_told(tab) == by_pointer[index]
  }
}

test "the angle can be overruled, and then handed back" {
  tab = open_grid(three_rooms)
  show_stage(tab, :direction)
  tab.type("Wall angle", "12.5")
  expect summary(tab, :direction) == "Walls at 12.5°"
    and tab.is_visible("The walls line up best at 0.0°.")
  expect tab.attribute(css(".guides"), "transform") == "translate(9 3) rotate(12.5)"
  expect tab.attribute(css(".angle-chart .chosen"), "d") == "M12.5 0V40"
  tab.click("Use the angle that was found")
  expect summary(tab, :direction) == "Walls at 0.0°"
}

test "the passages' overlay draws each one across its gap, with its width and its verdict" {
  tab = open_grid(three_rooms)
  show_stage(tab, :passages)
  tab.type("Widest doorway", "95")
  expect drawn(tab, ".passage.paint-cut") == "M6.5 3.5L6.5 1.5"
  expect drawn(tab, ".passage.paint-too_wide") == "M12.5 4.5L12.5 1.5"
  expect tab.texts(css(".tag")) == ["100", "50"] and tab.texts(css(".tag.is-cut")) == ["50"]
  expect legend_counts(tab) == ["1", "1", "0", "0", "0"] and summary(tab, :passages) == "1 of 2 cut"
}

test "a room is drawn round its own cells, and lights them up when it's pointed at" {
  tab = open_grid(three_rooms)
  tab.type("Straightening", "0")
  tab.hover("Rename Room 3")
  expect drawn(tab, ".highlight") == "M13 1h3v1h-3zM13 2h4v1h-4zM13 3h4v1h-4zM13 4h4v1h-4z"
  expect drawn(tab, ".room:nth-of-type(7)") == "M13 2L13 1L16 1L16 2L17 2L17 5L13 5L13 4z"
}

test "a room's cells light up when its name has the focus" {
  tab = open_grid(three_rooms)
  tab.focus("Rename Room 3")
  expect drawn(tab, ".highlight") == "M13 1h3v1h-3zM13 2h4v1h-4zM13 3h4v1h-4zM13 4h4v1h-4z"
  tab.focus("Robot width")
  expect drawn(tab, ".highlight") == ""
}

test "the cell size sets the scale of the areas" {
  tab = open_grid(three_rooms)
  show_stage(tab, :scan)
  tab.type("Cell size", "25")
  expect tab.is_visible("3.6 m² of floor")
}

test "the robot is drawn to scale, and a room has the same color on the map as in its row" {
  tab = open_grid(three_rooms)
  tab.type("Robot width", "40")
  expect tab.attribute(css(".dock .robot"), "transform") == "scale(0.4)"
  color = tab.attribute(css(".map .room:nth-of-type(7)"), "fill") else panic("Room 3 has a color")
  swatch = tab.attribute(css(`[aria-label="Rename Room 3"] .swatch`), "style") else ""
  expect swatch.contains(color) and tab.attribute(css(".map .room:nth-of-type(1)"), "fill") != color
}

// The widest circles in this corridor's five cells are 40, 80, 100, 80 and 40 cm.
test "each cell is shaded by the band of 30 cm that its width is in" {
  tab = open_grid("cell 20 cm\n" + ".....\n".repeat(11))
  show_stage(tab, :passages)
  expect drawn(tab, ".band:nth-child(2)").contains("M0 5h1v1h-1zM4 5h1v1h-1z")
  expect drawn(tab, ".band:nth-child(3)").contains("M1 5h1v1h-1zM3 5h1v1h-1z")
  expect drawn(tab, ".band:nth-child(4)").contains("M2 5h1v1h-1z")
}

test "the furniture's overlay shows what was marked, over what the stage decided" {
  tab = open_grid("furniture 9 5 12 3\n" + cluttered)
  show_stage(tab, :furniture)
  expect drawn(tab, ".paint-marked")
    == "M9 3h1v1h-1zM12 3h1v1h-1zM9 4h1v1h-1zM12 4h1v1h-1zM12 5h1v1h-1z"
  expect drawn(tab, ".correction path") == "M9 3L13 3L13 6L9 6z"
  expect tab.texts(css(".tag")) == ["45 × 30"]
  expect tab.texts(css(".legend li:last-child span")) == ["", "Box that you marked", "1"]
  point_at_cell(tab, 12, 4)
  expect tab.texts(css(".trail li")) == ["Blocked", "Marked as furniture"]
}

test "the passages' overlay keeps its own cuts, and marks the one that a join overruled" {
  tab = open_grid("join 2 2 8 2\n" + three_rooms)
  show_stage(tab, :passages)
  expect tab.count(css(".passage.paint-cut")) == 2 and summary(tab, :passages) == "2 of 2 cut"
  expect drawn(tab, ".passage.is-overruled") == "M6.5 3.5L6.5 1.5"
  expect tab.texts(css(".tag")) == ["100", "50 overruled"]
  expect legend_counts(tab) == ["2", "0", "0", "0", "0", "1"]
}

test "a room's name moves out of the dock's way, on a laptop and on a phone" {
  set_time_limit(120s)
  (x, y) = each((20, 31), (20, 28), (20, 34), (28, 30))
  tab = open_home(Home { ..with_lines(box_home(), "room 5 5 Kitchen + Hall"), dock: y * 42 + x })
  for width in [1280, 360] {
    tab.resize(width, 800)
    (label, dock) = (tab.bounding_box(css(".room-label")), tab.bounding_box(css(".dock")))
    expect label.y >= dock.y + dock.height or dock.y >= label.y + label.height
  }
}

test "where there's no room to move it, the name is drawn over the dock" {
  tab = open_grid("cell 10 cm\n#######\n#.....#\n#..D..#\n#.....#\n#######")
  expect tab.attribute(css(".dock ~ .room-label"), "transform")?.starts_with("translate(3.5 2.5)")
    == true
}
