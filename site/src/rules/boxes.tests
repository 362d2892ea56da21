import ./drawn
import ./helpers { box_home, box_with_bed, grid_of, with_block, with_lines }
import ./home { Home }
import ./plan { convert }
import ./samples { Sample }
import ./settings { Settings }

const bed = Correction { kind: :furniture, from: 24 * 42 + 1, to: 39 * 42 + 28 }

test "a bed that splits its room is taken into it, from any two opposite corners" {
  before = convert(box_with_bed(28), Settings {})
  expect before.names.size == 2 and before.doors().map(door => door.width_cm()) == [60]

  corners = each("1 24 28 39", "28 39 1 24", "1 39 28 24", "28 24 1 39")
  plan = convert(with_lines(box_with_bed(28), "furniture {corners}"), Settings {})
  expect plan.names.size == 1 and plan.area_m2(0) == 4.98 and plan.passages == []
  expect plan.outlines[0].rings.map(ring => ring.size) == [4]
  expect plan.cleaned() == before.cleaned() and plan.islands.is_marked.count(it => it) == 28 * 16
}

test "a locked bed stays a wall, and leaves its box nothing to mark" {
  locked = with_block(box_home(), (1, 28), (24, 39), cell: :locked)
  expect state(bed, locked.grid, Frame(0.0)) == :not_applied(:nothing_to_mark)
  expect state(bed, box_home().grid, Frame(0.0)) == :not_applied(:nothing_to_mark)
  expect state(bed, box_with_bed(28).grid, Frame(0.0)) is :applied
  expect convert(Home { ..locked, corrections: [bed] }, Settings {}).names.size == 2
}

test "marked cells are taken in even if they're unexplored and open to the floor, but not a locked one" {
  unseen = with_block(box_home(), (1, 28), (24, 39), cell: :unexplored)
  home = Home { ..unseen, corrections: [bed] }
  expect convert(home, Settings {}).outlines[0].rings.map(ring => ring.size) == [4]
  locked = with_block(home, (9, 9), (30, 30), cell: :locked)
  expect convert(locked, Settings {}).outlines[0].rings.map(ring => ring.size) == [4, 4]
}

test "a tilted box round the lounge's long sofa makes one room of it" {
  var home = Sample.lounge.home()
  before = convert(home, Settings {})
  sofa = before.islands.all.first_where(it => it.kind is :too_long) else panic("it has one")
  (from, to) = (sofa.corners[0], sofa.corners[2])
  shape = home.grid.shape
  home.corrections = [
    Correction {
      kind: :furniture,
      from: from.nearest_cell_in(shape),
      to: to.nearest_cell_in(shape),
    },
  ]
  expect convert(home, Settings {}).names.sorted() == ["Bathroom", "Bedroom", "Lounge"]
}

test "a box turns with the walls" {
  grid = grid_of(List.filled(5, "#####"))
  box = Correction { kind: :furniture, from: 10, to: 14 }
  expect cells(box, grid, Frame(0.0)) == [10, 11, 12, 13, 14]
  expect cells(box, grid, Frame(each(45.0, -45.0)))
    == [2, 6, 7, 8, 10, 11, 12, 13, 14, 16, 17, 18, 22]
  expect cells(Correction { ..box, from: 0, to: 24 }, grid, Frame(45.0)) == [0, 6, 12, 18, 24]
}

// Along each of the walls' axes, the cell is between the box's two, give or take half a cell.
fn is_in_box(box: Correction, width: Int, degrees: F64, cell: Int) -> Bool {
  [degrees, degrees + 90.0].all(axis => {
    [at, from, to] = [cell, box.from, box.to].map(it => {
      F64(it % width) * axis.to_radians().cos() + F64(it / width) * axis.to_radians().sin()
    }) else panic("there are three")

    (at - (from + to) / 2.0).abs() < (from - to).abs() / 2.0 + 0.5
  })
}

test "in any home, just the blocked and unexplored cells in a box become furniture" (seed: u32) {
  set_time_limit(120s)
  study = drawn.corrected_study(seed)
  plan = convert(study.home, study.settings)
  unmarked = convert(Home { ..study.home, corrections: [] }, study.settings).islands
  boxes = study.home.corrections.filter(it => it.kind is :furniture)
  for at, cell in plan.cleaned().cells {
    is_marked = cell is :blocked | :unexplored
      and boxes.any(box => is_in_box(box, plan.scan.shape.width, plan.degrees, at))
    expect plan.islands.is_furniture(at) == (is_marked or unmarked.is_furniture(at))
    expect plan.islands.is_wall(at) == (not is_marked and unmarked.is_wall(at))
  }
}
