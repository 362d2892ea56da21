import ./helpers { grid_of }

fn slow_square_at(shape: Shape, is_closed: [Bool], spot: Spot) -> Int {
  var least = Int.max_value()
  for y in -1..=shape.height {
    for x in -1..=shape.width {
      if shape.cell_at(x, y) is some(cell) and not is_closed[cell] { continue }
      dx = spot.x - spot.x.clamp(2 * x, 2 * x + 2)
      dy = spot.y - spot.y.clamp(2 * y, 2 * y + 2)
      least = min(least, dx * dx + dy * dy)
    }
  }

  least
}

test "every spot agrees with a search of all the cells" (closed: List<u8>) {
  shape = Shape { width: 11, height: 7 }
  var is_closed = List.filled(shape.size(), false)
  for cell in closed { is_closed[Int(cell) % shape.size()] = true }
  clearance = measure(shape, cell => is_closed[cell])
  for y in 0..=14 {
    for x in 0..=22 {
      expect clearance.square_at(Spot { x, y }) == slow_square_at(shape, is_closed, Spot { x, y })
    }
  }
}

test "within a region, all the others are closed" (changes: List<(u8, Bool)>) {
  shape = Shape { width: 11, height: 7 }
  var labels: List<Int?> = List.filled_by(shape.size(), cell => shape.column(cell) / 6)
  for (cell, is_closed) in changes {
    labels[Int(cell) % shape.size()] = if is_closed { none } else { Int(cell) % 3 }
  }

  clearance = measure_within(shape, labels)
  for y in 0..14 {
    for x in 0..22 {
      own = labels[y / 2 * 11 + x / 2]
      is_closed = labels.map(label => label is none or label != own)
      expect clearance.square_at(Spot { x, y }) == slow_square_at(shape, is_closed, Spot { x, y })
    }
  }
}

test "a gap is measured exactly, whether it's an odd or an even number of cells" {
  width = each(3, 4)
  grid = grid_of(List.filled(9, "#" + ".".repeat(width) + "#"))
  clearance = measure(grid.shape, cell => grid.cells[cell] is :blocked)
  expect diameter_cm(clearance.best_square_in(4 * grid.shape.width + 2), 10) == 10 * width
}
