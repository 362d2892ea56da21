// The `d` attributes of SVG paths, in cells.
import ./point { Point }
import ./shape { Shape }

// A path for each of `count` layers, which has the cells that `layer_of` puts in it. Each run of
// cells in a row is one rectangle.
pub fn layers(shape: Shape, count: Int, layer_of: fn(Int) -> Int?) -> List<Text> {
  var paths = List.filled(count, Text(""))
  for y in 0..shape.height {
    var start = 0, layer = layer_of(y * shape.width)
    for x in 1..=shape.width {
      next = if x < shape.width { layer_of(y * shape.width + x) } else { none }
      if next == layer { continue }
      if layer is some(index) { paths[index].add("M{start} {y}h{x - start}v1h{start - x}z") }
      (start, layer) = (x, next)
    }
  }

  paths
}

pub fn cells(shape: Shape, is_included: fn(Int) -> Bool) -> Text {
  layers(shape, 1, cell => if is_included(cell) { 0 } else { none })[0]
}

// A line that comes back to its start is closed, so that its last corner is drawn like the others.
pub fn line(points: [Point]) -> Text {
  path = "M" + points.map(point => "{point.x.round_to(2)} {point.y.round_to(2)}").join("L")
  if points.size > 2 and points.first() == points.last() { path + "z" } else { path }
}

pub fn lines(all: [List<Point>]) -> Text { all.map(points => line(points)).join("") }

pub fn polygon(points: [Point]) -> Text { line(points) + "z" }

test "a run of cells is one rectangle, and ends with its row" {
  wanted: List<Int?> = [0, 0, 1, 1, none, 0]
  expect layers(Shape { width: 3, height: 2 }, 2, cell => wanted[cell])
    == ["M0 0h2v1h-2zM2 1h1v1h-1z", "M2 0h1v1h-1zM0 1h1v1h-1z"]
}
