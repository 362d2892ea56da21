import ./grid_text { rows_of }
import ./helpers { grid_of }

fn at(x: F64, y: F64) -> Point { Point { x, y } }

fn start(width: BrushCells, point: Point) -> Stroke {
  Stroke(Shape { width: 5, height: 4 }, :blocked, width, point)
}

fn painted(stroke: Stroke) -> List<Text> {
  var grid = grid_of(List.filled(4, "....."))
  stroke.apply(edit grid)
  rows_of(grid)
}

test "a dab is as wide as the brush" {
  expect painted(start(1, at(1.9, 1.1))) == [".....", ".#...", ".....", "....."]
  expect painted(start(2, at(1.9, 1.1))) == [".##..", ".##..", ".....", "....."]
}

test "a fast stroke leaves no gaps, and doesn't wrap round the edge" {
  var stroke = start(1, at(0.5, 0.5))
  stroke.go_on_to(at(2.5, 2.5))
  stroke.go_on_to(at(900.0, 2.5))
  expect painted(stroke) == ["#....", ".#...", "..###", "....."]
}

test "a ruled stroke forgets the way that the pointer took" {
  var stroke = start(1, at(0.5, 0.5))
  stroke.go_on_to(at(4.5, 0.5))
  stroke.rule_to(at(0.5, 2.5))
  expect painted(stroke) == ["#....", "#....", "#....", "....."]
}
