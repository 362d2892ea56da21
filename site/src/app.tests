import test_tabs { css, open_tab }

with test_tabs

test "the page opens on the flat's finished plan" {
  tab = open_tab("/")
  expect tab.texts(css(".room-label .name")).sorted()
    == ["Bathroom", "Bedroom", "Closet", "Hall", "Kitchen", "Living room", "Nursery", "Study"]
  expect tab.count(css(".tag.door")) == 7 and tab.count(css(".tag.no-door")) == 1
}
