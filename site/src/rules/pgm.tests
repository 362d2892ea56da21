import ./grid_text { rows_of }
import ./drawn

test "binary and plain pictures are read alike" {
  var binary = concat(["P5\n# CREATOR: map_saver\n3 2\n255\n"])
  binary.extend([0, 205, 254, 10, 32, 255])
  expect rows_of(read(binary)) == ["#?.", "##."]
  expect rows_of(read("P2 3 2 15\n0 12 15\n1 2 14".bytes)) == ["#?.", "##."]
}

test "a picture that's cut short or too large is refused" {
  expect read("P5 2 2 255\nabc".bytes) fails :damaged
  expect read("P5 2".bytes) fails :damaged
  expect read("P5 401 2 255\n".bytes) fails :too_large
}

test "any bytes are read or refused" (bytes: List<u8>) {
  _ = as_text(concat(["P5 ", bytes])) catch _ {}
  _ = as_text(concat(["P5\n# ", bytes, " m/pix\n1 1 255 a"])) catch _ {}
}

test "a shade is floor only if it's lighter than the gray that ROS leaves unexplored" {
  shades = List.filled_by(256, shade => u8(shade))
  expected = "#".repeat(90) + "?".repeat(116) + ".".repeat(50)
  expect rows_of(read(concat(["P5 256 1 255\n", shades]))) == [expected]
}

test "a shade that's lighter than white is damage, and not floor" {
  expect read("P2 2 1 100 0 205".bytes) fails :damaged
  expect read(concat(["P5 1 1 100\n", [u8(101)]])) fails :damaged
  expect rows_of(read("P2 2 1 100 0 100".bytes)) == ["#."]
}

// The dark shades include the bytes of a space, a line feed and a comment's mark.
test "any home's picture is read cell for cell" (seed: u32, dark: u8) {
  scan = drawn.study(seed).home.grid
  shades: List<u8> = scan.cells.map(cell => match cell {
    :free => 254
    :unexplored => 205
    :blocked | :locked => u8([0, 10, 32, 35][dark % 4])
  })

  header = "\n# A comment\n{scan.shape.width} {scan.shape.height}\n255\n"
  expected = rows_of(scan).map(row => row.replace("L", "#"))
  expect rows_of(read(concat(["P5", header, shades]))) == expected
  expect rows_of(read("P2{header}{shades.map(shade => "{shade}").join(" ")}".bytes)) == expected
}
