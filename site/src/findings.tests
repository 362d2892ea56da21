import test_tabs { BrowserTab, css }
import ./helpers { open_grid, open_home, summaries }
import ./rules/helpers as homes { box_home, divided_box, with_box }
import ./rules/home { Home }

with test_tabs

// Two walls nearly meet, and the gap between their ends is 15 cm across and 20 cm down.
fn slanted_gap() -> Home {
  left = with_box(box_home().grid, (1, 19), (29, 30), :blocked)
  Home { ..box_home(), grid: with_box(left, (22, 41), (34, 35), :blocked) }
}

test "the width that's offered at a slanted gap opens the room" {
  tab = open_home(slanted_gap())
  expect summaries(tab)[5] == "2 rooms, 0 doors"
  expect tab.texts(css(".finding button")) == ["Show me", "Set robot width to 22 cm"]
  tab.click("Set robot width to 22 cm")
  expect summaries(tab)[5] == "2 rooms, 1 door" and tab.is_visible("Nothing stands out.")
}

test "a robot that can stand in a slanted gap is offered the width that gets through it" {
  tab = open_home(slanted_gap())
  tab.type("Robot width", "24")
  expect tab.texts(css(".finding button")) == ["Show me", "Set robot width to 22 cm"]
  expect tab.texts(css(".finding p")) == [
    "The opening is 25 cm wide, but the widest robot that gets through is 22 cm, and this one is 24 cm.",
  ]
}

test "a swept opening is offered twice the width of the gaps beside its speck" {
  tab = open_home(divided_box("...###..."))
  tab.click("Set robot width to 30 cm")
  expect tab.texts(css(".tag.door")) == ["45"] and tab.is_visible("Nothing stands out.")
}

// Rows of walled-in rooms of 3 by 3 cells. The dock is in the first, so each of the others is a
// finding.
fn walled_rooms(across: Int, down: Int) -> Text {
  wall = "#".repeat(4 * across + 1) + "\n"
  floor = "#...".repeat(across) + "#\n"
  "cell 50 cm\ndock 2 2\n" + (wall + floor.repeat(3)).repeat(down) + wall
}

fn spotlight(tab: BrowserTab) -> Text {
  "{tab.attribute(css(".spotlight"), "cx") else ""} {tab.attribute(css(".spotlight"), "cy") else ""}"
}

test "the keyboard gets to the sixth finding, whose Show me goes to its own place" {
  tab = open_grid(walled_rooms(7, 1))
  expect tab.count(css(".finding")) == 4
  tab.focus(css(".findings"))
  var places = List<Text>()
  for _ in 0..7 {
    tab.press("tab")
    tab.press("enter")
    places.push_unique(spotlight(tab))
  }

  expect tab.texts(css(".finding h3")) == List.filled(6, Text("2.3 m² of floor is in no room"))
  expect places == ["6.5 2.5", "10.5 2.5", "14.5 2.5", "18.5 2.5", "22.5 2.5", "26.5 2.5"]
}
