import ./helpers { grid_of, letters }
import ./point { Point }

// Cuts a grid that's 8 cells wide along the given cells. Each cell is a quarter of a square meter.
fn cut_up(rows: [Text], cuts: [List<Int>], smallest_m2: F64) -> (List<Text>, List<Verdict>) {
  floor = Floor(grid_of(rows, cell_cm: 50), 0)
  nowhere = Point { x: 0.0, y: 0.0 }
  passages = cuts.map(cells => {
    Passage { width_cm: 50, side_cm: 100, verdict: :cut, ends: (nowhere, nowhere), cells }
  })

  zones = cut_floor(floor, passages, smallest_m2)
  labels: List<Int?> =
    List.filled_by(zones.of.size, at => if floor.reaches(at) { zones.of[at] } else { none })
  (letters(floor.grid.shape, labels), zones.passages.map(passage => passage.verdict))
}

const three_parts: List<Text> = ["..#.....", "........"]

test "the cells of a cut go to one of its sides" {
  expect cut_up(three_parts, [[10], [5, 13]], 0.0) == (["aa.bbbcc", "aaabbbcc"], [:cut, :cut])
}

test "a piece that's too small joins the neighbor that it has the most border with" {
  expect cut_up(three_parts, [[10], [5, 13]], 1.0).1 == [:cut, :cut]
  expect cut_up(three_parts, [[10], [4, 12]], 1.1)
    == (["aa.bbbbb", "aaabbbbb"], [:cut, :small_side])
  expect cut_up(three_parts, [[10], [4, 12]], 6.0).0 == ["aa.aaaaa", "aaaaaaaa"]
}

test "a cut that can be walked round parts nothing, and one out of reach is dropped" {
  expect cut_up(["......#.", "......#."], [[2], [7]], 0.0)
    == (["aaaaaa..", "aaaaaa.."], [:way_round])
}
