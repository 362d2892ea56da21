import test_tabs { css }
import ./helpers { open_home, summaries }
import ./rules/helpers as homes { box_home, divided_box, with_box }
import ./rules/home { Home }

with test_tabs

// Two walls nearly meet, and the gap between their ends is 15 cm across and 20 cm down.
fn slanted_gap() -> Home {
  left = with_box(box_home().grid, (1, 19), (29, 30), :blocked)
  Home { ..box_home(), grid: with_box(left, (22, 41), (34, 35), :blocked) }
}

test "the width that's offered at a slanted gap opens the room" {
  tab = open_home(slanted_gap())
  expect summaries(tab)[5] == "2 rooms, 0 doors"
  expect tab.texts(css(".finding button")) == ["Show me", "Set robot width to 22 cm"]
  tab.click("Set robot width to 22 cm")
  expect summaries(tab)[5] == "2 rooms, 1 door" and tab.is_visible("Nothing stands out.")
}

test "a robot that can stand in a slanted gap is offered the width that gets through it" {
  tab = open_home(slanted_gap())
  tab.type("Robot width", "24")
  expect tab.texts(css(".finding button")) == ["Show me", "Set robot width to 22 cm"]
  expect tab.texts(css(".finding p")) == [
    "The opening is 25 cm wide, but the widest robot that gets through is 22 cm, and this one is 24 cm.",
  ]
}

test "a swept opening is offered twice the width of the gaps beside its speck" {
  tab = open_home(divided_box("...###..."))
  tab.click("Set robot width to 30 cm")
  expect tab.texts(css(".tag.door")) == ["45"] and tab.is_visible("Nothing stands out.")
}
