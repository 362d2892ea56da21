// Examples of which gaps share an opening. openings_model.tests tries the same on drawn homes.
import ./helpers { box_home, box_with_chair, box_with_gaps, label_of, with_block, with_lines }
import ./home { Home }
import ./plan { convert }
import ./settings { Settings }

// Each opening's label and width, with the widths of its gaps.
fn listed(home: Home) -> List<(Text, Int, List<Int>)> {
  openings = convert(home, Settings {}).openings
  openings.map(it => (Text(label_of(it.best_gap().access)), it.width_cm(), it.gaps_cm()))
}

test "a doorway with a post in it is one door, and the rooms are as they were" {
  home = box_with_gaps([(9, 17), (23, 32)])
  expect listed(home) == [("Yes", 95, [50, 45])]
  plan = convert(home, Settings {})
  expect plan.details.map(room => room.door_count) == [1, 1]
  expect (plan.area_m2(0), plan.area_m2(1)) == (3.0475, 3.0)
}

test "gaps that are 30 cm apart are one opening, and those that are 35 cm apart are two" {
  expect listed(box_with_gaps([(9, 17), (24, 33)])) == [("Yes", 95, [50, 45])]
  expect listed(box_with_gaps([(9, 17), (25, 34)])) == [("Yes", 45, [45]), ("Yes", 50, [50])]
}

test "gaps chain, though the outer ones are far apart" {
  expect listed(box_with_gaps([(4, 11), (14, 22), (25, 34)])) == [("Yes", 135, [50, 45, 40])]
}

test "near gaps that lead to different rooms stay apart" {
  home = with_block(box_with_gaps([(9, 17), (23, 32)]), (20, 20), (32, 61), cell: :locked)
  expect convert(home, Settings {}).names.size == 3
  expect listed(home) == [("Yes", 45, [45]), ("Yes", 50, [50])]
}

fn divided_at_stool(last_column: Int) -> Home {
  with_lines(with_block(box_home(), (15, last_column), (29, 33)), "divide 0 31 41 31")
}

test "a divide that crosses a stool makes one door, unless the stool is long" {
  expect listed(divided_at_stool(19)) == [("Yes", 175, [105, 70])]
  expect listed(divided_at_stool(24)) == [("Yes", 70, [70]), ("Yes", 80, [80])]
}

test "a doorway with a chair in it is one door" {
  expect listed(box_with_chair()) == [("Yes", 85, [45, 40])]
}

test "narrow gaps don't add up to a door, and one of them doesn't spoil a door" {
  expect listed(box_with_gaps([(9, 13), (16, 20)])) == [("Narrow", 50, [25, 25])]
  expect listed(box_with_gaps([(9, 12), (16, 25)])) == [("Yes", 70, [50, 20])]
}

// The robot passes the first gap on the cleaned grid, and half of it passes the second.
test "the two tests for a door have to be passed in the same gap" {
  var home = box_with_gaps([(9, 17), (23, 27)])
  for left in [10, 14] { home = with_block(home, (left, left + 2), (31, 31)) }

  expect listed(home) == [("Swept", 70, [45, 25])]
}

fn gap_at(spots: [(Int, Int)]) -> Gap {
  all = spots.map(((x, y)) => Spot { x, y })
  Gap { from: 0, to: 1, spots: all, place: all[0], span_cm: 5, width_cm: 5, access: :too_narrow }
}

// With cells of 6 cm, 30 cm is ten half cells, or six across and eight down.
test "gaps are measured in a straight line, from whichever parts of them are nearest" {
  wall = gap_at(List.filled_by(41, y => (20, y)))
  (x, y, count) = each((26, 48, 1), (14, 48, 1), (28, 48, 2), (12, 48, 2), (30, 20, 1), (32, 20, 2))
  expect gather([wall, gap_at([(x, y)])], 6).size == count
}
