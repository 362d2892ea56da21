fn saddles_of(width: Int, heights: [Int], keeps_apart: Bool) -> List<Saddle> {
  var found = List<Saddle>()
  visit(Shape { width, height: heights.size / width }, heights, saddle => {
    found.push(saddle)
    keeps_apart
  })

  found
}

test "hills that have merged bring their higher peak to the next saddle" {
  heights = [9, 3, 5, 6, 2, 8]
  expect saddles_of(6, heights, false).map(it => (it.cell, it.sides)) == [(1, (6, 9)), (4, (8, 9))]
  expect saddles_of(6, heights, true).map(it => (it.cell, it.sides)) == [(1, (6, 9)), (4, (6, 8))]
}

test "a ridge that goes round a hole closes a loop at its lowest cell" {
  found = saddles_of(3, [9, 8, 7, 8, 0, 6, 7, 2, 5], false)
  expect found == [Saddle { cell: 7, height: 2, sides: (9, 9), closes_loop: true }]
}
