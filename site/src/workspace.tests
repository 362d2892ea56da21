import json
import test_tabs { BrowserTab, css, open_blank_tab, open_tab, wait }
import ./helpers {
  begin_rename, drag_cells, names_in_table, names_on_map, open_grid, paste_grid, point_at_cell,
  rename_room, show_stage, summaries, summary, three_rooms, type_cells,
}

with test_tabs

test "the grid, the settings and the names outlast a reload" {
  tab = open_grid(three_rooms)
  tab.type("Robot width", "60")
  rename_room(tab, "Room 3", "Den")
  tab.reload()
  expect summary(tab, :rooms) == "3 rooms, 1 door" and tab.value("Robot width") == "60"
  expect names_on_map(tab) == ["Room 1", "Room 2", "Den"]
}

test "a locked wall, an unexplored cell and a shut gap are the same in a download after a reload" {
  scan = three_rooms.replace("#.....#..........#", "#.....L..........#")
  tab = open_grid("..")
  paste_grid(tab, scan)
  tab.type("Robot width", "51")
  tab.reload()
  tab.click("Download")
  tab.click("Rooms, walls and doors as JSON")
  report = tab.downloads()[0].text()
  expect report.contains(
    `"doors":[{"rooms":["Room 2","Room 3"],"width_cm":100,"gaps_cm":[100],"at":[6.5,1.5]}]`
  )
  expect report.contains(`"impassable_openings":[{"rooms":["Room 1","Room 2"],"width_cm":50,`)
  expect report.contains(`"cleaned_grid":["` + scan.lines()[1..].join(`","`) + `"]`)
}

test "what's undone stays undone after a reload" {
  tab = open_grid(three_rooms)
  paste_grid(tab, "..")
  tab.click("Undo")
  tab.reload()
  expect summary(tab, :scan) == "18 × 6 cells"
}

test "a save that's damaged gives way to the first sample" {
  set_time_limit(120s)
  tab = open_blank_tab()
  tab.store(:local, "study", each(`{"home":"#x"}`, `{"home":"..","settings":{"robot_cm":1}}`, "?"))
  tab.visit("/")
  expect summary(tab, :scan) == "236 × 183 cells"
}

test "the work goes on when storage is full" {
  tab = open_grid(three_rooms)
  tab.set_storage_full(true)
  tab.type("Robot width", "60")
  expect summary(tab, :rooms) == "3 rooms, 1 door"
}

test "two tabs show the same study, and neither loses what the other replaced" {
  first = open_grid(three_rooms)
  second = open_tab("/")
  second.click("Sample homes")
  second.click("Empty studio")
  expect summary(first, :rooms) == "1 room, 0 doors"
  first.click("Undo")
  expect summary(first, :rooms) == "3 rooms, 2 doors" and summaries(second) == summaries(first)
}

test "a name that's being typed doesn't land on the home that another tab opens" {
  set_time_limit(120s)
  (first, second) = (open_tab("/"), open_tab("/"))
  begin_rename(first, "Kitchen", "Galley")
  second.click("Sample homes")
  first.hide()
  second.click("Lounge in two")
  wait(10s)
  first.show()
  expect not first.is_visible("Room name")
  expect first.is_visible("Another tab changed the study, so the room wasn't renamed.")
  for tab in [first, second] {
    expect names_in_table(tab) == ["Bathroom", "Bedroom", "Lounge", "Room 1"]
  }
}

// It's the same size as `three_rooms`, so that a cell's number means something in both.
fn other_home() -> Text {
  three_rooms.replace("#.D..............#", "#.D...#..........#")
}

type Meddling = open_home | turn_knob | rename | paint | undo

fn meddle(tab: BrowserTab, meddling: Meddling) {
  match meddling {
    :open_home => paste_grid(tab, other_home())
    :turn_knob => tab.type("Robot width", "60")
    :rename => rename_room(tab, "Room 1", "Hall")
    :paint => {
      tab.click("Blocked")
      drag_cells(tab, (9, 1), (9, 4))
    }
    :undo => tab.click("Undo")
  }
}

test "whatever another tab changes, what was begun before that leaves the study as it made it" {
  set_time_limit(120s)
  first = open_grid(three_rooms)
  second = open_tab("/")
  second.type("Straightening", "5")
  is_renaming = each(true, false)
  if is_renaming {
    begin_rename(first, "Room 3", "Galley")
  } else {
    first.click("Locked wall")
    point_at_cell(first, 14, 2)
    first.pointer_down()
  }

  meddle(second, Meddling.all[each(0..5)])
  theirs = second.stored(:local, "study")
  if is_renaming {
    expect first.is_visible("Another tab changed the study, so the room wasn't renamed.")
    expect not first.is_visible("Room name")
  } else {
    first.pointer_up()
  }

  expect first.stored(:local, "study") == theirs
}

test "a correction that's half made is given up too, and says so" {
  set_time_limit(120s)
  first = open_grid(three_rooms)
  second = open_tab("/")
  second.type("Straightening", "5")
  first.click("Join")
  is_typed = each(true, false)
  if is_typed {
    type_cells(first, (9, 2), (14, 2))
  } else {
    point_at_cell(first, 9, 2)
    first.pointer_down()
    point_at_cell(first, 14, 2)
  }

  expect first.count(css(".draft")) == 1
  meddle(second, Meddling.all[each(0..5)])
  theirs = second.stored(:local, "study")
  expect first.is_visible("Another tab changed the study, so the correction was given up.")
  expect first.count(css(".draft")) == 0 and first.value("From x") == ""
  if is_typed { first.click("Apply") } else { first.pointer_up() }
  expect first.stored(:local, "study") == theirs
}

test "nor does a name land on a home that's dropped on its dialog" {
  set_time_limit(120s)
  tab = open_grid(three_rooms)
  tab.click("Rename Room 3")
  tab.add_file("other.txt", "text/plain", other_home().bytes)
  tab.drop_files("Room name", ["other.txt"])
  tab.click("Convert")
  expect not tab.is_visible("Room name")
  expect tab.is_visible("Another home was opened, so the room wasn't renamed.")
}

test "a rename goes through without a message if the other tab only looks" {
  first = open_grid(three_rooms)
  begin_rename(first, "Room 3", "Den")
  second = open_tab("/")
  show_stage(second, :passages)
  first.click("Rename")
  expect second.is_visible("Rename Den") and first.count(css(".toast")) == 0
}

fn slide(tab: BrowserTab, knob: Knob, pixels: [F64]) {
  tab.point_at(knob.label, pixels[0], 8.0)
  tab.pointer_down()
  for x in pixels[1..] { tab.point_at(knob.label, x, 8.0) }
  tab.pointer_up()
}

test "one drag of a slider is one step to undo, and the next drag is another" {
  set_time_limit(120s)
  tab = open_grid(three_rooms)
  slide(tab, :robot, [80.0, 100.0, 120.0])
  after_first = tab.value("Robot width")
  slide(tab, :robot, [160.0, 200.0])
  expect after_first != "35" and tab.value("Robot width") != after_first
  tab.click("Undo")
  expect tab.value("Robot width") == after_first
  tab.click("Undo")
  expect tab.value("Robot width") == "35" and tab.is_disabled("Undo")
}

test "no run of random steps breaks the page" {
  set_time_limit(120s)
  open_grid(three_rooms).run_random_steps(60)
}

test "a drag is saved even if a key takes its slider away" {
  set_time_limit(120s)
  tab = open_grid(three_rooms)
  tab.point_at("Robot width", 80.0, 8.0)
  tab.pointer_down()
  tab.point_at("Robot width", 200.0, 8.0)
  dragged_to = tab.value("Robot width")
  tab.press("1")
  tab.pointer_up()
  tab.reload()
  expect tab.value("Robot width") == dragged_to
}

test "a slider that's dragged away and back is still there after a reload" {
  set_time_limit(120s)
  tab = open_grid(three_rooms)
  slide(tab, :robot, [80.0])
  before = tab.value("Robot width")
  slide(tab, :robot, [80.0, 200.0, 80.0])
  expect tab.value("Robot width") == before
  tab.reload()
  expect tab.value("Robot width") == before
}

// Each drag starts where the one before it ended.
const drags: List<List<F64>> = [
  [80.0],
  [80.0, 200.0, 80.0],
  [80.0, 20.0, 150.0],
  [150.0, 20.0, 150.0],
]

test "wherever any slider is let go, that's what is saved" {
  set_time_limit(120s)
  tab = open_grid(three_rooms)
  for knob in Knob.all {
    show_stage(tab, knob.stage)
    for pixels in drags {
      slide(tab, knob, pixels)
      kept =
        json.decode<Saved>(tab.stored(:local, "study") else "").study() else panic("it's saved")
      expect knob.value(convert(kept.home, kept.settings)) == tab.value(knob.label).to_float()
    }
  }
}
