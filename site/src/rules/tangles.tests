fn ring(corners: [(Int, Int)]) -> List<Dot> { corners.map(((x, y)) => Dot { x, y }) }

fn square(left: Int, top: Int, size: Int) -> List<Dot> {
  ring([(left, top), (left + size, top), (left + size, top + size), (left, top + size)])
}

fn tangled(rings: [List<Dot>]) -> List<Int> {
  found = find(rings, 1).keys().sorted()
  expect find(rings, 4).keys().sorted() == found and find(rings, 1000).keys().sorted() == found
  found
}

test "a plain ring isn't tangled, even if a corner is partway along a straight wall" {
  expect tangled([ring([(-3, -3), (2, -3), (9, -3), (9, 9), (4, 1)])]) == []
}

test "a ring that crosses itself, touches itself or doubles back is tangled" {
  expect tangled([ring([(0, 0), (9, 9), (9, 0), (0, 9)])]) == [0]
  expect tangled([ring([(0, 0), (8, 0), (8, 8), (4, 0), (0, 8)])]) == [0]
  expect tangled([ring([(0, 0), (4, 4), (8, 8), (8, 0), (4, 4), (0, 8)])]) == [0]
  expect tangled([ring([(0, 0), (9, 0), (5, 0)])]) == [0]
}

test "a hole has to be inside the room, and clear of the other holes" {
  room = square(0, 0, 20)
  expect tangled([room, square(2, 2, 4), square(2, 10, 4)]) == []
  expect tangled([room, square(2, 2, 4), square(18, 10, 4)]) == [0, 2]
  expect tangled([room, square(2, 2, 4), square(2, 22, 4)]) == [0, 2]
  expect tangled([room, square(2, 2, 4), square(6, 6, 4)]) == [1, 2]
  expect tangled([room, square(2, 2, 9), square(4, 4, 2)]) == [1, 2]
}
