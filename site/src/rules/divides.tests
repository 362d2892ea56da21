import ./findings { Remedy, about }
import ./floor { Floor }
import ./helpers {
  box_home, box_of, box_with_bed, box_with_doorway, grid_of, letters, with_block, with_lines,
  with_wall,
}
import ./home { Home }
import ./plan { Plan, convert }
import ./point { center_of }
import ./samples { Sample }
import ./settings { Settings }
import ./shape { Step }

fn plan_of(home: Home, lines: Str) -> Plan { convert(with_lines(home, lines), Settings {}) }

fn states(plan: Plan) -> List<State> { plan.outcomes.map(it => it.state) }

fn areas(plan: Plan) -> List<F64> { List.filled_by(plan.names.size, room => plan.area_m2(room)) }

test "a divide makes two rooms and a door, whatever the smallest room is" {
  home = with_lines(box_home(), "room 5 50 Hall\ndivide 0 31 41 31")
  plan = convert(home, Settings { smallest_room_m2: each(1.0, 6.0) })
  expect plan.names == ["Room 1", "Hall"] and areas(plan) == [3.1, 3.0] and plan.total_m2() == 6.1
  expect plan.doors().map(door => door.width_cm()) == [200] and states(plan) == [:applied]
}

test "a strip that's too shallow for the robot is a room with no door" {
  plan = plan_of(box_home(), "divide 0 5 41 5")
  expect areas(plan) == [0.5, 5.6] and plan.openings.size == 1 and plan.doors() == []
}

test "a line that cuts off too little, stops short or misses the floor isn't applied" {
  for ends in ["0 3 41 3", "0 31 30 31", "9 9 9 9"] {
    plan = plan_of(box_home(), "divide {ends}")
    expect states(plan) == [:not_applied(:too_few_pieces)] and areas(plan) == [6.1]
  }

  expect states(plan_of(box_home(), "divide 0 0 41 0")) == [:not_applied(:crosses_no_room)]
}

test "marked furniture still stops the robot at a new opening" {
  plan = plan_of(box_with_bed(35), "furniture 1 24 35 39\ndivide 0 31 41 31")
  expect plan.names.size == 2 and plan.total_m2() == 4.7 and states(plan) == [:applied, :applied]
  expect plan.openings.map(it => (it.best_gap().access, it.width_cm())) == [(:too_narrow, 25)]
}

// Each opening's rooms, counting from 1, with its width and whether it's a door.
fn listed(plan: Plan) -> List<(Int, Int, Int, Bool)> {
  plan.openings.map(it => (it.from + 1, it.to + 1, it.width_cm(), it.is_door())).sorted()
}

test "rooms that lie corner to corner have no door, and the others' are as wide as their borders" {
  plan = plan_of(Sample.studio.home(), "divide 0 48 137 48\ndivide 68 0 68 48\ndivide 69 49 69 97")
  expect listed(plan) == [
    (1, 2, 200, true), (1, 3, 300, true), (2, 3, 5, false), (2, 4, 295, true), (3, 4, 200, true),
  ]
  expect plan.openings.count(it => it.best_gap().access is :too_narrow) == 1
}

test "a divide's gap is as wide as it's long, however shallow its rooms are" {
  expect listed(plan_of(box_home(), "divide 0 10 41 10")) == [(1, 2, 200, true)]
  strip = plan_of(box_home(), "divide 0 5 41 5")
  expect strip.openings.map(it => (it.best_gap().access, it.width_cm())) == [(:obstructed, 200)]
  expect listed(plan_of(box_home(), "divide 0 31 41 31\ndivide 20 32 20 62"))
    == [(1, 2, 100, true), (1, 3, 100, true), (2, 3, 150, true)]
}

test "a divide that ends in a doorway can leave two narrow gaps" {
  plan = plan_of(box_with_doorway(), "divide 20 32 20 62")
  expect listed(plan) == [(1, 2, 25, false), (1, 3, 20, false), (2, 3, 150, true)]
  expect plan.openings.count(it => it.best_gap().access is :too_narrow) == 2
}

test "a doorway that's joined and divided again is as wide as its span, but lets no more through" {
  home = with_block(with_wall(box_of(62, 87), (41, 45), [(23, 38)]), (19, 42), (23, 30))
  expect listed(plan_of(home, "")) == [(1, 2, 50, true)]
  lines = "join 20 10 20 70\ndivide 0 43 61 43"
  expect listed(plan_of(home, lines)) == [(1, 2, 80, true)]
  wider = convert(with_lines(home, lines), Settings { robot_cm: 51 })
  expect listed(wider) == [(1, 2, 80, false)]
  expect about(wider).map(it => it.remedy) == [Remedy { knob: :robot, value: 50 }]
}

test "a join makes one gap of the two that divides left side by side" {
  plan = plan_of(box_home(), "divide 0 31 41 31\ndivide 20 32 20 62\njoin 5 50 35 50")
  expect areas(plan) == [3.1, 3.0] and plan.doors().map(door => door.gaps_cm()) == [[200]]
}

test "each correction acts on the rooms that the earlier ones left" {
  joined_first = plan_of(box_with_doorway(), "join 20 10 20 50\ndivide 0 45 41 45")
  expect areas(joined_first) == [4.4225, 1.6] and states(joined_first) == [:applied, :applied]
  divided_first = plan_of(box_with_doorway(), "divide 0 45 41 45\njoin 20 10 20 50")
  expect divided_first.names.size == 3
  expect states(divided_first) == [:applied, :not_applied(:rooms_apart)]
}

// Each letter is a cell of that room. It gives the rooms after the divide.
fn divided(rows: [Text], cell_cm: Int, from: (Int, Int), to: (Int, Int)) -> List<Text> {
  floor = rows.map(row => row.bytes.map(it => if it == '.' { "#" } else { "." }).join(""))
  grid = grid_of(floor, cell_cm: cell_cm)
  var rooms = Rooms(Floor(grid, none), rows.join("").bytes.map(letter => Int(letter)))
  _ = apply(edit rooms, from.1 * grid.shape.width + from.0, to.1 * grid.shape.width + to.0)
  letters(grid.shape, rooms.parts.labels)
}

test "just the room with most of the line is cut, or on a tie the one that it meets first" {
  uneven = List.filled(3, Text("aabbb"))
  expect divided(uneven, 50, (0, 1), (4, 1)) == ["aabbb", "aabbb", "aaccc"]
  even = List.filled(3, Text("aabb"))
  expect divided(even, 50, (0, 1), (3, 1)) == ["aabb", "aabb", "ccbb"]
  expect divided(even, 50, (3, 1), (0, 1)) == ["aabb", "aabb", "aacc"]
}

test "a piece of just a quarter of a square meter is a room, not counting the line" {
  expect divided(["aaaaaaaaa"], 25, (4, 0), (4, 0)) == ["aaaaabbbb"]
  expect divided(["aaaaaaaaa"], 25, (3, 0), (3, 0)) == ["aaaaaaaaa"]
}

test "every large piece is a room, and a small one goes whole to one of them" {
  expect divided(["aa.aa", "aa.aa", "aaaaa", "aaaaa"], 25, (0, 2), (4, 2))
    == ["aa.bb", "aa.bb", "aacbb", "ccccc"]
  expect divided(["aa.aa", "aa.aa", "aaaaa", ".aaa."], 25, (0, 2), (4, 2))
    == ["aa.bb", "aa.bb", "aaabb", ".aaa."]
}

test "a slanted line leaves no gap, and has the same cells from either end" (a: u8, b: u8) {
  shape = Shape { width: 16, height: 16 }
  cells = line(shape, a, b)
  expect cells.first() == Int(a)
    and cells.last() == Int(b)
    and cells.reversed() == line(shape, b, a)
  for index, cell in cells[1..] {
    expect Step.all.any(step => shape.neighbor(cells[index], step) == cell)
    expect center_of(shape, cell).distance_to_segment(center_of(shape, a), center_of(shape, b))
      <= 0.5
  }
}
