import test_tabs { BrowserTab, css, open_tab }
import ./helpers {
  corrections, drag_cells, names_in_table, open_grid, open_home, point_at_cell, summary,
  three_rooms, type_cells,
}
import ./rules/helpers as homes { box_home, box_with_bed, box_with_doorway, with_lines }

with test_tabs

fn preview(tab: BrowserTab) -> Text? {
  if tab.count(css(".draft")) == 0 { none } else { tab.attribute(css(".draft path"), "d") }
}

fn told(tab: BrowserTab, words: Str) -> Bool { tab.has_text(css(".toasts"), words) }

test "a box is dragged with a preview, and is one step to undo and redo" {
  set_time_limit(120s)
  tab = open_home(box_with_bed(28))
  tab.click("Furniture")
  point_at_cell(tab, 1, 24)
  tab.pointer_down()
  point_at_cell(tab, 28, 39)
  expect preview(tab) == "M1 24L29 24L29 40L1 40z" and summary(tab, :rooms) == "2 rooms, 1 door"
  tab.pointer_up()
  expect preview(tab) is none and summary(tab, :rooms) == "1 room, 0 doors"
  expect corrections(tab) == ["Furniture from 1, 24 to 28, 39: Applied"]
  tab.click("Undo")
  expect corrections(tab) == [] and tab.is_disabled("Undo")
  tab.click("Redo")
  tab.reload()
  expect corrections(tab) == ["Furniture from 1, 24 to 28, 39: Applied"]
}

test "a drag that goes off the map ends on its edge" {
  set_time_limit(120s)
  tab = open_home(box_home())
  tab.press("v")
  drag_cells(tab, (0, 31), (44, 31))
  expect corrections(tab) == ["Divide from 0, 31 to 41, 31: Applied"]
  expect tab.texts(css(".room-label .area")) == ["3.1 m²", "3.0 m²"]
}

test "typed cells have a preview too, and the fields are emptied once it's made" {
  tab = open_home(box_with_doorway())
  tab.press("j")
  type_cells(tab, (20, 10), (5, 50))
  expect preview(tab) == "M20.5 10.5L5.5 50.5" and corrections(tab) == []
  tab.press("enter")
  expect corrections(tab) == ["Join from 20, 10 to 5, 50: Applied"]
    and names_in_table(tab) == ["Room 1"]
  expect preview(tab) is none and tab.value("To y") == ""
}

test "typed cells have to be on the grid" {
  tab = open_home(box_home())
  tab.click("Divide")
  if each(true, false) { type_cells(tab, (0, 31), (42, 31)) }
  tab.click("Apply")
  expect told(tab, "an x from 0 to 41 and a y from 0 to 62") and corrections(tab) == []
}

test "a tool refuses what wouldn't be applied, and says why" {
  set_time_limit(120s)
  tab = open_home(box_home())
  for (tool, from, to, reason) in [
    ("Divide", (0, 3), (41, 3), "41, 3 was refused. The line leaves fewer than two rooms."),
    ("Divide", (0, 31), (30, 31), "30, 31 was refused. The line leaves fewer than two rooms."),
    ("Join", (20, 10), (20, 50), "Its cells are already in one room."),
    ("Join", (20, 10), (0, 0), "The cell at x 0, y 0 is in no room."),
    ("Furniture", (5, 5), (9, 9), "The box has no blocked or unexplored cell."),
  ] {
    tab.click(tool)
    drag_cells(tab, from, to)
    expect told(tab, reason) and corrections(tab) == [] and tab.is_disabled("Undo")
    tab.click(css(".toast button"))
  }
}

test "the hundredth correction is made, and the next is refused" {
  set_time_limit(120s)
  tab = open_grid("furniture 0 0 0 0\n".repeat(99) + three_rooms)
  tab.click("Join")
  type_cells(tab, (2, 2), (9, 2))
  tab.click("Apply")
  type_cells(tab, (9, 2), (14, 2))
  tab.click("Apply")
  expect told(tab, "A home has 100 corrections at most.")
  expect corrections(tab).size == 100 and names_in_table(tab).size == 2
}

test "a key, a canceled touch or a second finger gives up a drag" {
  set_time_limit(120s)
  tab = open_grid(three_rooms)
  tab.click("Join")
  tab.finger_down(css(".map"), 2.5, 2.5)
  tab.finger_move(css(".map"), 9.5, 2.5)
  expect preview(tab) == "M2.5 2.5L9.5 2.5"
  match each(0..3) {
    0 => tab.press("escape")
    1 => tab.cancel_touch()
    else => tab.finger_down(css(".map"), 14.5, 2.5, finger: 2)
  }

  expect preview(tab) is none and tab.is_disabled("Undo")
}

test "Escape or another tool gives up typed cells" {
  tab = open_grid(three_rooms)
  tab.click("Join")
  type_cells(tab, (2, 2), (9, 2))
  if each(true, false) { tab.press("escape") } else { tab.click("Divide") }
  expect preview(tab) is none and tab.value("From x") == ""
}

test "the tools fit a phone, and a finger can use them" {
  set_time_limit(120s)
  tab = open_home(with_lines(box_home(), "join 20 10 0 0"))
  width = each(320, 390)
  tab.resize(width, 740)
  tab.tap("Divide")
  for control in ["Furniture", "Join", "Divide", "From x", "To y", "Apply"] {
    box = tab.bounding_box(control)
    expect box.x >= 0.0 and box.x + box.width <= F64(width) and box.width >= 40.0
  }

  expect tab.bounding_box(css(".map-frame")).height >= 250.0
  tab.finger_down(css(".map"), 0.5, 31.5)
  tab.finger_move(css(".map"), 41.5, 31.5)
  tab.finger_up()
  expect corrections(tab)[1] == "Divide from 0, 31 to 41, 31: Applied"
  expect not tab.overflows_horizontally(css("html"))
    and not tab.overflows_horizontally(css("aside"))
}
