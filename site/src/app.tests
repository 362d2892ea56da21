import test_tabs { BrowserTab, css, open_tab }
import ./helpers { corrections, names_on_map, paste_on_page, show_stage, summary }

with test_tabs

fn open_sample(title: Str) -> BrowserTab {
  tab = open_tab("/")
  tab.click("Sample homes")
  tab.click(title)
  tab
}

test "the page opens on the flat's finished plan" {
  set_time_limit(120s)
  tab = open_tab("/")
  expect names_on_map(tab).sorted()
    == ["Bathroom", "Bedroom", "Closet", "Hall", "Kitchen", "Living room", "Nursery", "Study"]
  expect tab.count(css(".tag.door")) == 7 and tab.count(css(".tag.no-door")) == 1
  expect tab.texts(css(".finding h3")) == ["No door leads to Closet"]
}

test "a slider changes the rooms" {
  set_time_limit(120s)
  tab = open_tab("/")
  show_stage(tab, :passages)
  tab.type("Widest doorway", "75")
  expect tab.count(css(".passage.paint-cut")) == 3
  tab.click("Reset all settings")
  expect tab.count(css(".passage.paint-cut")) == 8
}

test "the lounge's complaint is traced to its sofa, mended and undone" {
  set_time_limit(120s)
  tab = open_sample("Lounge in two")
  expect tab.texts(css(".finding h3")) == ["An island parts Lounge from Room 1"]
  tab.click("Show me")
  expect tab.count(css(".box.paint-too_long")) == 1 and tab.count(css(".spotlight")) == 1
  tab.click(css(".finding button + button"))
  expect names_on_map(tab).sorted() == ["Bathroom", "Bedroom", "Lounge"]
  expect tab.is_visible("Nothing stands out.")
  tab.click("Undo")
  expect names_on_map(tab).sorted() == ["Bathroom", "Bedroom", "Lounge", "Room 1"]
}

test "the keyboard alone joins the lounge's halves, and that lasts until another home is opened" {
  set_time_limit(120s)
  tab = open_sample("Lounge in two")
  for _ in 0..60 {
    if tab.count(css(`:focus[aria-label="Join Lounge and Room 1"]`)) == 1 { break }
    tab.press("tab")
  }

  tab.press("enter")
  joined = corrections(tab)
  expect joined.size == 1
    and joined[0].ends_with(": Applied")
    and tab.is_focused(css(".corrections"))
  expect names_on_map(tab).sorted() == ["Bathroom", "Bedroom", "Lounge"]
    and tab.is_visible("Nothing stands out.")
  tab.reload()
  expect names_on_map(tab).sorted() == ["Bathroom", "Bedroom", "Lounge"]
    and corrections(tab) == joined

  tab.click("Download")
  tab.click("The scan and its names as text")
  tab.click("Sample homes")
  tab.click("Family flat")
  expect corrections(tab) == []
  paste_on_page(tab, tab.downloads()[0].text())
  expect names_on_map(tab).sorted() == ["Bathroom", "Bedroom", "Lounge"]
    and corrections(tab) == joined
}

test "the cottage's kitchen is given back, and its laundry stays shut" {
  set_time_limit(120s)
  tab = open_sample("Swallowed kitchen")
  expect tab.texts(css(".finding h3"))
    == ["Kitchen and Dining room are one room", "No door leads to Laundry"]

  // The ways past the laundry's basket are 18 cm wide, so no robot is offered.
  expect tab.texts(css(".finding button + button")) == ["Set widest doorway to 130 cm"]
  tab.click(css(".finding:first-of-type button + button"))
  expect names_on_map(tab).sorted() == ["Dining room", "Kitchen", "Laundry", "Parlor"]
  expect summary(tab, :rooms) == "4 rooms, 2 doors"
}

test "nothing sticks out sideways on a phone, a tablet or a laptop" {
  set_time_limit(120s)
  tab = open_tab("/")
  for width in [360, 800, 1280] {
    tab.resize(width, 800)
    expect not tab.overflows_horizontally(css("html"))
      and not tab.overflows_horizontally(css("aside"))
  }
}
