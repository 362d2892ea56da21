// How wide a circle fits at each spot.
import ./shape { Shape }
import ./spots { Spot, SpotShape, corner_of }

// `squares` has the square of each spot's distance from the nearest closed cell, in half cells.
pub type Clearance { shape: Shape, spots: SpotShape, squares: List<Int> }

// Everything beyond the grid's edge is closed too.
pub fn measure(shape: Shape, is_closed: fn(Int) -> Bool) -> Clearance {
  measure_within(shape, List.filled_by(shape.size(), at => if is_closed(at) { none } else { 0 }))
}

// From each cell, all those that don't share its label are closed. One with no label always is.
pub fn measure_within(shape: Shape, labels: [Int?]) -> Clearance {
  spots = SpotShape(shape)
  (width, height) = (spots.width, spots.height)

  // First find how far each spot is from a closed cell straight above or below it.
  var squares = List.filled(spots.size(), height)
  for cell, label in labels {
    (x, y) = (shape.column(cell), shape.row(cell))
    corner = spots.number_of(corner_of(x, y))
    if label is none {
      for dy in 0..3 {
        for dx in 0..3 { squares[corner + dy * width + dx] = 0 }
      }

      continue
    }

    if x > 0 and labels[cell - 1] != label {
      for dy in 0..3 { squares[corner + dy * width] = 0 }
    }

    if y > 0 and labels[cell - shape.width] != label { squares[corner..corner + 3].fill(0) }
  }

  squares[..width].fill(0)
  squares[width * (height - 1)..].fill(0)
  for at in width..squares.size { squares[at] = min(squares[at], squares[at - width] + 1) }
  for at in reverse 0..squares.size - width {
    squares[at] = min(squares[at], squares[at + width] + 1)
  }

  for y in 0..height {
    (squares[y * width], squares[y * width + width - 1]) = (0, 0)
    spread_along_row(edit squares[y * width..(y + 1) * width])
  }

  Clearance { shape, spots, squares }
}

// Turns a row of upright distances into the squares of true ones. Each column offers a parabola,
// and the lowest at each place wins. This is the second pass of Meijster's algorithm.
fn spread_along_row(edit row: [Int]) {
  heights = row.map(distance => distance * distance)
  var columns: List<Int> = [0], starts: List<Int> = [0]
  for x in 1..row.size {
    var start = 0
    while columns.last() is some(rival) {
      start = 1 + (x * x - rival * rival + heights[x] - heights[rival]).floor_div(2 * (x - rival))
      if start > starts[starts.size - 1] { break }
      columns.pop()
      starts.pop()
    }

    starts.push(if columns.is_empty() { 0 } else { start })
    columns.push(x)
  }

  var winner = 0
  for x in 0..row.size {
    while winner + 1 < starts.size and starts[winner + 1] <= x { winner += 1 }
    row[x] = (x - columns[winner]) * (x - columns[winner]) + heights[columns[winner]]
  }
}

pub fn Clearance.square_at(self, spot: Spot) -> Int {
  if @spots.has(spot) { @squares[@spots.number_of(spot)] } else { 0 }
}

// The greatest square of any spot in the cell or on its border.
pub fn Clearance.best_square_in(self, cell: Int) -> Int {
  corner = @spots.number_of(corner_of(@shape.column(cell), @shape.row(cell)))
  var best = 0
  for dy in 0..3 {
    for dx in 0..3 { best = max(best, @squares[corner + dy * @spots.width + dx]) }
  }

  best
}

// A radius in half cells is a diameter in cells. It's rounded down, so a circle this wide does fit.
pub fn diameter_cm(square: Int, cell_cm: Int) -> Int {
  F64(square * cell_cm * cell_cm).sqrt().to_int_clamped()
}
