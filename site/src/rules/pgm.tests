import ./grid_text { rows_of }

test "binary and plain pictures are read alike" {
  var binary = concat(["P5\n# CREATOR: map_saver\n3 2\n255\n"])
  binary.extend([0, 205, 254, 10, 32, 255])
  expect rows_of(read(binary)) == ["#?.", "##."]
  expect rows_of(read("P2 3 2 15\n0 12 15\n1 2 14".bytes)) == ["#?.", "##."]
}

test "a picture that's cut short or too large is refused" {
  expect read("P5 2 2 255\nabc".bytes) fails :damaged
  expect read("P5 2".bytes) fails :damaged
  expect read("P5 401 2 255\n".bytes) fails :too_large
}

test "any bytes are read or refused" (bytes: List<u8>) {
  _ = read(concat(["P5 ", bytes])) catch _ {}
}
