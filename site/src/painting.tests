import test_tabs { BrowserTab, css, open_tab, wait }
import ./helpers { drag_cells, legend_counts, point_at_cell, show_stage }

with test_tabs

// The flat starts with no locked cells, so their count shows just what a test has painted.
fn with_thin_locked_brush() -> BrowserTab {
  tab = open_tab("/")
  show_stage(tab, :scan)
  tab.click("Locked wall")
  tab.type("Brush width", "1")
  tab
}

fn locked_path(tab: BrowserTab) -> Text {
  tab.attribute(css(".cells:not(.wet) .paint-locked"), "d") else ""
}

test "a stroke paints the cells under it, and is one step to undo and redo" {
  set_time_limit(120s)
  tab = with_thin_locked_brush()
  drag_cells(tab, (60, 80), (69, 80))
  expect locked_path(tab) == "M60 80h10v1h-10z" and legend_counts(tab)[3] == "10"
  tab.click("Undo")
  expect locked_path(tab) == "" and tab.is_disabled("Undo")
  tab.press("ctrl+shift+z")
  expect locked_path(tab) == "M60 80h10v1h-10z"
}

test "the right cells are painted when the map is zoomed in, and the map doesn't move" {
  set_time_limit(120s)
  tab = with_thin_locked_brush()
  tab.click("Zoom in")
  wait(1s)
  before = tab.bounding_box(css(".extent"))
  drag_cells(tab, (100, 80), (104, 80))
  drag_cells(tab, (100, 82), (100, 82))
  drag_cells(tab, (100, 82), (100, 82))
  wait(1s)
  expect locked_path(tab) == "M100 80h5v1h-5zM100 82h1v1h-1z"
  expect tab.bounding_box(css(".extent")) == before
}

test "Shift rules a straight line" {
  set_time_limit(120s)
  tab = with_thin_locked_brush()
  point_at_cell(tab, 60, 80)
  tab.pointer_down()
  point_at_cell(tab, 63, 95)
  tab.key_down("shift")
  point_at_cell(tab, 65, 80)
  tab.pointer_up()
  expect locked_path(tab) == "M60 80h6v1h-6z"
}

test "a stroke that's interrupted by a key paints nothing" {
  set_time_limit(120s)
  tab = with_thin_locked_brush()
  point_at_cell(tab, 60, 80)
  tab.pointer_down()
  point_at_cell(tab, 70, 80)
  expect tab.count(css(".wet")) == 1
  tab.press(each("escape", "ctrl+z", "b"))
  point_at_cell(tab, 75, 80)
  tab.pointer_up()
  expect tab.count(css(".wet")) == 0 and tab.is_disabled("Undo")
}

test "a touch that's canceled, or joined by a second finger, paints nothing" {
  set_time_limit(120s)
  tab = with_thin_locked_brush()
  tab.finger_down(css(".map"), 60.0, 80.0)
  tab.finger_move(css(".map"), 70.0, 80.0)
  expect tab.count(css(".wet")) == 1
  if each(true, false) {
    tab.cancel_touch()
  } else {
    tab.finger_down(css(".map"), 100.0, 100.0, finger: 2)
    tab.finger_up(finger: 2)
    tab.finger_up()
  }

  expect tab.count(css(".wet")) == 0 and tab.is_disabled("Undo")
}

test "dragging with the inspector paints nothing" {
  set_time_limit(120s)
  tab = open_tab("/")
  drag_cells(tab, (60, 80), (69, 80))
  expect tab.is_disabled("Undo")
}

test "the dock moves to free floor, and nowhere else" {
  set_time_limit(120s)
  tab = open_tab("/")
  tab.press("d")
  drag_cells(tab, (2, 2), (2, 2))
  expect tab.is_visible("The dock has to stand on free floor.") and tab.is_disabled("Undo")
  drag_cells(tab, (60, 80), (60, 80))
  expect tab.attribute(css(".dock"), "transform") == "translate(60.5 80.5)"
}
