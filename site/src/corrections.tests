// The list of corrections, and how they're kept with their home.
import test_tabs { BrowserTab, css, open_tab, role }
import ./helpers {
  corrections, drag_cells, names_in_table, open_home, paste_on_page, show_stage, summary,
}
import ./rules/grid_text
import ./rules/helpers as homes { box_home, box_with_doorway, with_lines }

with test_tabs

fn open_joined_box() -> BrowserTab {
  open_home(with_lines(box_with_doorway(), "room 5 5 Kitchen\nroom 5 50 Hall\njoin 20 10 20 50"))
}

test "a join is applied, isn't needed with other settings, and can be removed and brought back" {
  set_time_limit(120s)
  tab = open_joined_box()
  expect names_in_table(tab) == ["Kitchen + Hall"] and tab.is_visible("6.0 m² of floor")
  expect tab.is_visible("No two rooms meet.") and tab.is_visible("Nothing stands out.")
  expect corrections(tab) == ["Join from 20, 10 to 20, 50: Applied"]
  show_stage(tab, :passages)
  expect tab.texts(css(".tag")) == ["45 overruled"]

  tab.type("Widest doorway", "40")
  expect corrections(tab) == ["Join from 20, 10 to 20, 50: Not needed"]
  expect tab.count(css(".is-overruled")) == 0
  tab.type("Widest doorway", "100")
  tab.click("Remove Join from 20, 10 to 20, 50")
  expect names_in_table(tab) == ["Hall", "Kitchen"] and summary(tab, :rooms) == "2 rooms, 1 door"
  expect corrections(tab) == [] and tab.is_focused(css(".corrections"))
  tab.click("Undo")
  expect names_in_table(tab) == ["Kitchen + Hall"]
}

test "a pasted divide that doesn't part its room is kept, and its finding shows it" {
  set_time_limit(120s)
  (ends, title, drawn) = each(
    ("0 3 41 3", "Divide from 0, 3 to 41, 3", "M0.5 3.5L41.5 3.5"),
    ("0 31 30 31", "Divide from 0, 31 to 30, 31", "M0.5 31.5L30.5 31.5"),
  )
  tab = open_home(box_home())
  paste_on_page(tab, "divide {ends}\n" + grid_text.write(box_home()))
  expect corrections(tab) == ["{title}: Not applied"] and names_in_table(tab) == ["Room 1"]
  expect tab.has_text(css(".corrections li"), "fewer than two rooms")
  expect tab.texts(css(".finding h3")) == ["{title} isn't applied"]
  tab.click("Show me")
  expect tab.attribute(css(".correction path"), "d") == drawn and tab.count(css(".spotlight")) == 1
}

test "painting over a join's cell stops it, until that's undone" {
  set_time_limit(120s)
  tab = open_joined_box()
  tab.click("Unexplored")
  tab.type("Brush width", "1")
  drag_cells(tab, (20, 50), (20, 50))
  expect names_in_table(tab) == ["Hall", "Kitchen"]
  expect corrections(tab) == ["Join from 20, 10 to 20, 50: Not applied"]
  expect tab.texts(css(".corrections li small")) == ["The cell at x 20, y 50 is in no room."]
  tab.click("Undo")
  expect corrections(tab) == ["Join from 20, 10 to 20, 50: Applied"]
}

test "a pasted correction that's off the grid is refused, with its line" {
  tab = open_joined_box()
  tab.paste(css(".app"), "join 20 10 42 50\n" + grid_text.write(box_with_doorway()))
  expect tab.texts(role(:alert))
    == ["Line 1 should read like “join 12 30 40 30”, with two cells of the grid."]
  expect tab.is_disabled("Convert")
}

test "each correction can be seen on the map, and just the one that's chosen is removed" {
  set_time_limit(120s)
  lines = "divide 0 45 41 45\nfurniture 0 31 3 33\njoin 20 10 20 50"
  tab = open_home(with_lines(box_with_doorway(), lines))
  tab.click("Furniture from 0, 31 to 3, 33")
  expect tab.texts(css(".stage-panel h2")) == ["Furniture"]
  expect tab.attribute(css(".shown path"), "d") == "M0 31L4 31L4 34L0 34z"
  tab.click("Divide from 0, 45 to 41, 45")
  expect tab.attribute(css(".shown path"), "d") == "M0.5 45.5L41.5 45.5"
  expect corrections(tab)[2] == "Join from 20, 10 to 20, 50: Not applied"

  tab.double_click("Remove Divide from 0, 45 to 41, 45")
  expect tab.count(css(".shown")) == 0 and tab.count(css(".spotlight")) == 0
  expect corrections(tab)
    == ["Furniture from 0, 31 to 3, 33: Applied", "Join from 20, 10 to 20, 50: Applied"]
}

test "corrections show in another tab, and go with their home, even for one of the same size" {
  set_time_limit(120s)
  first = open_joined_box()
  first.type("Straightening", "5")
  second = open_tab("/")
  expect corrections(second) == ["Join from 20, 10 to 20, 50: Applied"]
  paste_on_page(second, grid_text.write(box_with_doorway()))
  expect corrections(first) == [] and names_in_table(first) == ["Room 1", "Room 2"]
  first.click("Undo")
  expect corrections(second) == ["Join from 20, 10 to 20, 50: Applied"]
}
