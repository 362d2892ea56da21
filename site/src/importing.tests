import test_tabs { becomes_true, css, open_tab, role }
import ./helpers {
  legend_counts, open_grid, paste_grid, show_stage, summaries, summary, three_rooms,
}

with test_tabs

test "a pasted grid is converted, and Undo brings back the last home" {
  set_time_limit(120s)
  tab = open_tab("/")
  paste_grid(tab, three_rooms)
  expect summaries(tab) == [
    "18 × 6 cells", "0 cells changed", "Walls at 0.0°", "0 pieces", "2 of 2 cut",
    "3 rooms, 2 doors",
  ]
  show_stage(tab, :scan)
  expect legend_counts(tab) == ["58", "49", "1", "0"]
  tab.click("Undo")
  expect summary(tab, :scan) == "236 × 183 cells"
}

test "a mistake is pointed out, can't be converted, and is still there after Cancel" {
  tab = open_grid("..")
  tab.click("Paste a grid")
  expect tab.is_disabled("Convert")
  tab.type("Grid text", "###\n#x#")
  expect tab.texts(role(:alert)) == ["Line 2, column 2: “x” isn't a cell. Use . # ? L or D."]
  expect tab.is_disabled("Convert")
  tab.click("Cancel")
  expect tab.is_disabled("Undo")
  tab.click("Paste a grid")
  expect tab.value("Grid text") == "###\n#x#"
}

test "pasting anywhere opens the dialog" {
  tab = open_grid("..")
  tab.paste(css(".app"), three_rooms)
  expect tab.is_visible("18 × 6 cells of 50 cm, which is 9 × 3 m.")
}

test "the current grid can be edited as text" {
  tab = open_grid(three_rooms)
  tab.click("Paste a grid")
  tab.click("Start from the current grid")
  expect tab.value("Grid text") == three_rooms + "\n"
}

test "a dropped PGM picture becomes text, and any other picture is refused" {
  tab = open_grid("..")
  tab.add_file("map.pgm", "image/x-portable-graymap", "P2 3 1 255 0 205 254".bytes)
  tab.add_file("map.png", "image/png", [137, 80, 78, 71])
  tab.drop_files(css(".app"), ["map.png"])
  expect tab.texts(role(:alert)) == ["That file is neither text nor a whole 8-bit PGM picture."]
  expect tab.is_disabled("Convert")
  tab.drop_files("Grid text", ["map.pgm"])
  expect tab.value("Grid text") == "cell 5 cm\n#?.\n" and tab.count(role(:alert)) == 0
}

test "settings carry over to a pasted grid, but a sample comes with the usual ones" {
  tab = open_grid("..")
  tab.type("Robot width", "60")
  tab.paste(css(".app"), three_rooms)
  tab.click("Convert")
  expect summary(tab, :rooms) == "3 rooms, 1 door"
  tab.click("Sample homes")
  tab.click("Empty studio")
  expect tab.value("Robot width") == "35" and summary(tab, :rooms) == "1 room, 0 doors"
}

test "a file that's refused leaves what was typed" {
  tab = open_grid("..")
  tab.add_file("map.png", "image/png", [137, 80, 78, 71])
  tab.click("Paste a grid")
  tab.type("Grid text", three_rooms)
  tab.drop_files("Grid text", ["map.png"])
  expect tab.value("Grid text") == three_rooms
}

test "every way of being refused, or of leaving the dialog, keeps the draft" {
  set_time_limit(120s)
  tab = open_grid("..")
  tab.add_file("photo.png", "image/png", [137, 80, 78, 71])
  tab.add_file("short.pgm", "image/x-portable-graymap", "P5 9 9 255 abc".bytes)
  tab.add_file("wide.pgm", "image/x-portable-graymap", "P5 401 1 255 ".bytes)
  tab.add_file("huge.txt", "text/plain", ".".repeat(most_file_bytes + 1).bytes)
  tab.click("Paste a grid")
  tab.type("Grid text", three_rooms)
  for name in ["photo.png", "short.pgm", "wide.pgm", "huge.txt"] {
    for way in 0..3 {
      match way {
        0 => tab.type(css("dialog input[type=file]"), name)
        1 => tab.click("Cancel")
        else => tab.press("escape")
      }

      if way > 0 { tab.drop_files(css(".app"), [name]) }
      expect becomes_true(5s, () => tab.count(role(:alert)) == 1)
      expect tab.value("Grid text") == three_rooms
    }
  }

  tab.click("Convert")
  expect summary(tab, :scan) == "18 × 6 cells"
}

test "a picture from ROS keeps the scale that it gives" {
  tab = open_grid("..")
  picture = "P2\n# CREATOR: map_saver.cpp 0.020 m/pix\n3 1\n255\n0 205 254"
  tab.add_file("map.pgm", "image/x-portable-graymap", picture.bytes)
  tab.drop_files(css(".app"), ["map.pgm"])
  expect tab.value("Grid text") == "cell 2 cm\n#?.\n"
}

fn comments_for(meters: F64) -> List<Text> {
  [
    "# CREATOR: map_saver.cpp {meters.to_fixed(3)} m/pix",
    "# Cartographer map; {meters.to_fixed(6)} m/pixel",
    "# Edited by hand\r\n# CREATOR: Map_generator.cpp {meters} m/pix\r",
  ]
}

// A grid's cells are a whole number of cm, so the engineer has to choose what stands for any other.
test "a picture is converted at the scale that it gives, or not at all" {
  for mm in 1..=600 {
    for comment in comments_for(F64(mm) / 1000.0) {
      outcome = read(text_of(concat(["P5\n{comment}\n1 1\n255\n", [u8(254)]])))
      if mm % 10 == 0 and 20 <= mm <= 500 {
        expect outcome is :good(home) and 10 * home.grid.cell_cm == mm
      } else {
        expect outcome is :bad(:bad_scale(1))
      }
    }
  }
}
