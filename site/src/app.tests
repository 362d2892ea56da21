import test_tabs { css, open_tab }
import ./helpers { show_stage }

with test_tabs

test "the page opens on the flat's finished plan" {
  tab = open_tab("/")
  expect tab.texts(css(".room-label .name")).sorted()
    == ["Bathroom", "Bedroom", "Closet", "Hall", "Kitchen", "Living room", "Nursery", "Study"]
  expect tab.count(css(".tag.door")) == 7 and tab.count(css(".tag.no-door")) == 1
}

test "a slider changes the rooms" {
  tab = open_tab("/")
  show_stage(tab, :passages)
  tab.type("Widest doorway", "75")
  expect tab.count(css(".passage.paint-cut")) == 3
  tab.click("Reset all settings")
  expect tab.count(css(".passage.paint-cut")) == 8
}
