import test_tabs { BrowserTab, css, wait }
import ./helpers { open_grid, open_home, point_at_cell, spotlight, summary }
import ./rules/helpers as homes {
  blocked_hall, box_home, box_of, box_with_specks, hall_with_cabinet, home_of, with_block,
  with_lines, with_wall,
}
import ./rules/home { Home }

with test_tabs

// Two walls nearly meet, and the gap between their ends is 15 cm across and 20 cm down.
fn slanted_gap() -> Home {
  with_block(with_block(box_home(), (1, 18), (29, 29)), (22, 40), (34, 34))
}

test "the width that's offered at a slanted gap opens the room" {
  tab = open_home(slanted_gap())
  expect summary(tab, :rooms) == "2 rooms, 0 doors"
  expect tab.texts(css(".finding button")) == ["Show me", "Set robot width to 22 cm"]
  tab.click("Set robot width to 22 cm")
  expect summary(tab, :rooms) == "2 rooms, 1 door" and tab.is_visible("Nothing stands out.")
}

test "a robot that can stand in a slanted gap is offered the width that gets through it" {
  tab = open_home(slanted_gap())
  tab.type("Robot width", "24")
  expect tab.texts(css(".finding button")) == ["Show me", "Set robot width to 22 cm"]
  expect tab.texts(css(".finding p")) == [
    "The opening is 25 cm wide, but the widest robot that gets through is 22 cm, and this one is 24 cm.",
  ]
}

test "a swept opening is offered twice the width of the gaps beside its speck" {
  tab = open_home(box_with_specks("...###..."))
  tab.click("Set robot width to 30 cm")
  expect tab.texts(css(".tag.door")) == ["45"] and tab.is_visible("Nothing stands out.")
}

test "a room beyond a blocked hall keeps its door, and a finding shows the gap and offers a robot" {
  tab = open_home(blocked_hall())
  expect summary(tab, :rooms) == "3 rooms, 2 doors"
  expect tab.texts(css(".finding h3")) == ["The robot can't reach Room 3"]
  expect tab.texts(css(".finding p")) == [
    "Doors lead to it, but the widest way there from the dock narrows to 20 cm, and the robot is 35 cm.",
  ]

  tab.click("Show me")
  expect spotlight(tab) == "3 71.5" or spotlight(tab) == "39 71.5"
  tab.click("Set robot width to 20 cm")
  expect summary(tab, :rooms) == "3 rooms, 2 doors" and tab.is_visible("Nothing stands out.")
}

test "the wider way past a cabinet is the one that's measured and offered" {
  tab = open_home(hall_with_cabinet((5, 34)))
  expect tab.texts(css(".finding h3")) == ["The robot can't reach Room 3"]
  expect tab.has_text(css(".finding p"), "narrows to 30 cm")
  tab.click("Set robot width to 30 cm")
  expect tab.is_visible("Nothing stands out.")
}

test "a way that's too narrow for any robot has no offer" {
  tab = open_home(hall_with_cabinet((4, 37)))
  expect tab.texts(css(".finding h3")) == ["The robot can't reach Room 3"]
  expect tab.has_text(css(".finding p"), "narrows to 15 cm")
  expect tab.texts(css(".finding button")) == ["Show me"]
}

test "findings of different kinds come in a fixed order" {
  lines = "room 0 30 Porch\nroom 5 5 Den\nroom 35 5 Study\nfurniture 5 15 9 18"
  tab = open_home(with_lines(with_wall(blocked_hall(), (122, 122), [(18, 23)]), lines))
  first: List<Text> = [
    "Furniture from 5, 15 to 9, 18 isn't applied",
    "Den and Study are one room",
    "No door leads to Room 3",
    "The robot can't reach Room 2",
  ]

  expect tab.texts(css(".finding h3")) == first
  tab.click("Show 1 more")
  expect tab.texts(css(".finding h3")) == first + ["Porch is in no room"]
}

test "a long, thin screen is a wall, and no longer furniture is offered" {
  tab = open_home(with_block(box_of(82, 122), (16, 65), (60, 61)))
  expect summary(tab, :rooms) == "2 rooms, 2 doors" and tab.is_visible("Nothing stands out.")
  point_at_cell(tab, 40, 60)
  expect tab.texts(css(".trail li")).has("Wall, as it's long and thin")
}

test "a sofa that's as long is blamed, and its offer gives one room" {
  tab = open_home(with_block(box_of(82, 122), (16, 65), (55, 66)))
  expect tab.texts(css(".finding h3")) == ["An island parts Room 1 from Room 2"]
  tab.click("Set longest furniture to 250 cm")
  expect summary(tab, :rooms) == "1 room, 0 doors" and tab.is_visible("22.5 m² of floor")
}

// Rows of walled-in rooms of 3 by 3 cells. The dock is in the first, so each of the others is a
// finding.
fn walled_rooms(across: Int, down: Int) -> Text {
  wall = "#".repeat(4 * across + 1) + "\n"
  floor = "#...".repeat(across) + "#\n"
  "cell 50 cm\ndock 2 2\n" + (wall + floor.repeat(3)).repeat(down) + wall
}

test "the keyboard gets to the sixth finding, whose Show me goes to its own place" {
  tab = open_grid(walled_rooms(7, 1))
  expect tab.count(css(".finding")) == 4
  tab.focus(css(".findings"))
  var places = List<Text>()
  for _ in 0..7 {
    tab.press("tab")
    tab.press("enter")
    places.push_unique(spotlight(tab))
  }

  expect tab.texts(css(".finding h3")) == List.filled(6, Text("2.3 m² of floor is in no room"))
  expect places == ["6.5 2.5", "10.5 2.5", "14.5 2.5", "18.5 2.5", "22.5 2.5", "26.5 2.5"]
}

// Each button is pressed as the focus comes to it, so this doesn't ask how the rest are shown.
test "however many findings there are, four show at first and the keyboard gets to them all" {
  set_time_limit(120s)
  (across, down, window) =
    each((4, 1, 1280), (5, 1, 1280), (6, 1, 1280), (10, 4, 1280), (10, 3, 390))
  count = across * down - 1
  tab = open_grid(walled_rooms(across, down))
  tab.resize(window, 800)
  expect tab.count(css(".finding")) == min(count, 4)
  tab.focus(css(".findings"))
  var places = List<Text>()
  for _ in 0..if count > 4 { count + 1 } else { count } {
    tab.press("tab")
    tab.press("enter")
    places.push_unique(spotlight(tab))
  }

  middles = List.filled_by(count + 1, n => "{4 * (n % across) + 2}.5 {4 * (n / across) + 2}.5")
  expect places == middles[1..]
}

test "the pointer gets to the last of thousands of findings, and only a few are ever drawn" {
  set_time_limit(120s)
  tab = open_grid(walled_rooms(50, 50))
  tab.resize(1280, 800)
  tab.click("Show 2,495 more")
  expect 4 < tab.count(css(".finding")) < 50

  // The list learns its rows' heights as it's scrolled.
  for _ in 0..3 {
    tab.scroll_by(css("aside"), 0.0, 1_000_000.0)
    wait(100ms)
  }

  expect tab.count(css(".finding")) < 50
  tab.click(css(".finding:last-of-type button"))
  expect spotlight(tab) == "198.5 198.5"
}

// Five cubicles open off a hall, each by a gap of 30 cm.
test "a finding that's hidden at first has its offer too, and the list can be closed again" {
  solid = home_of(List.filled(27, "#".repeat(66)))
  var home = with_block(Home { ..solid, dock: 70 }, (1, 64), (1, 12), cell: :free)
  for left in 1..65 by 13 {
    home = with_block(home, (left, left + 11), (14, 25), cell: :free)
    home = with_block(home, (left + 4, left + 6), (13, 13), cell: :free)
  }

  tab = open_home(home)
  tab.click("Show 1 more")
  expect tab.texts(css(".finding h3")) == List.filled_by(5, n => "No door leads to Room {n + 2}")
  tab.click("Show fewer")
  expect tab.count(css(".finding")) == 4
  tab.click("Show 1 more")
  tab.click(css(".finding:last-of-type button + button"))
  expect summary(tab, :rooms) == "6 rooms, 5 doors" and tab.is_visible("Nothing stands out.")
}
