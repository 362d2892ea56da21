// The example in README.md, step by step. Change the two together.
import test_tabs { css, open_tab }
import ./helpers { paste_grid }

const example = """
  cell 50 cm
  room 2 1 Kitchen
  ###########
  #....#....#
  #.D.......#
  #....#...?#
  ###########
  """

test "the README's example has two rooms and a door, until the robot is too wide" with test_tabs {
  set_time_limit(120s)
  tab = open_tab("/")
  paste_grid(tab, example)
  expect tab.texts(css(".room-label text")) == ["Kitchen", "3.3 m²", "Room 1", "2.8 m²"]
  expect tab.texts(css(".tag.door")) == ["50"] and tab.is_visible("Nothing stands out.")

  tab.click("Download")
  tab.click("Rooms, walls and doors as JSON")
  json = tab.downloads()[0].text()
  expect json.contains(`"name":"Kitchen","area_m2":3.25,`)
  expect json.contains(`"name":"Room 1","area_m2":2.75,`)
  expect json.contains(
    `"doors":[{"rooms":["Kitchen","Room 1"],"width_cm":50,"gaps_cm":[50],"at":[3,1.25]}],`
  )

  tab.type("Robot width", "51")
  expect tab.texts(css(".openings .danger")) == ["Narrow"]
  expect tab.texts(css(".finding h3")) == ["No door leads to Room 1"]
  expect tab.texts(css(".finding p")) == ["The widest way in is 50 cm, and the robot is 51 cm."]
  tab.click("Show me")
  expect tab.count(css(".spotlight")) == 1 and tab.count(css(".stuck")) == 1
  tab.click("Set robot width to 50 cm")
  expect tab.texts(css(".tag.door")) == ["50"] and tab.is_visible("Nothing stands out.")
}
