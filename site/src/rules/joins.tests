import ./correction { Correction }
import ./floor { Floor }
import ./helpers { box_with_doorway, grid_of, letters, with_block, with_lines }
import ./home { Home }
import ./plan { convert }
import ./samples { Sample }
import ./settings { Settings }

fn joined_box() -> Home {
  with_lines(box_with_doorway(), "room 5 5 Kitchen\nroom 5 50 Hall\njoin 20 10 20 50")
}

test "a join makes one room of two, with both their names" {
  plan = convert(joined_box(), Settings {})
  expect plan.names == ["Kitchen + Hall"] and plan.area_m2(0) == 6.0225 and plan.openings == []
  expect plan.outcomes.map(it => it.state) == [:applied]
}

test "the stage's own cut is kept, and is overruled even if the room is divided again elsewhere" {
  var home = joined_box()
  if each(false, true) {
    home.corrections.push(Correction { kind: :divide, from: 20, to: 62 * 42 + 20 })
  }

  plan = convert(home, Settings {})
  expect plan.passages.map(it => (it.width_cm, it.verdict, plan.overrules(it)))
    == [(45, :cut, true)]
}

test "in the samples, joining two rooms overrules just the cuts between them" {
  set_time_limit(120s)
  home = each(Sample.flat, Sample.lounge).home()
  plain = convert(home, Settings {})
  expect not plain.passages.any(it => plain.overrules(it))
  for opening in plain.openings {
    (from, to) = (plain.details[opening.from].heart, plain.details[opening.to].heart)
    plan =
      convert(Home { ..home, corrections: [Correction { kind: :join, from, to }] }, Settings {})
    gone = plain.openings.filter(it => it.from == opening.from and it.to == opening.to)
    overruled = plan.passages.filter(it => plan.overrules(it))
    expect plan.passages == plain.passages and overruled.size == gone.size
    expect overruled.all(cut => gone.any(it => it.middle().distance_to(cut.middle()) < 5.0))
  }
}

test "it isn't needed once the settings get it right" {
  plan = convert(joined_box(), Settings { doorway_cm: 40 })
  expect plan.names == ["Kitchen + Hall"] and plan.outcomes[0].state is :not_needed
}

test "it isn't applied if either of its cells is in no room" {
  row = each(10, 50)
  plan = convert(with_block(joined_box(), (20, 20), (row, row), cell: :unexplored), Settings {})
  expect plan.names == ["Kitchen", "Hall"]
  expect plan.outcomes[0].state == :not_applied(:in_no_room(row * 42 + 20))
}

test "rooms that meet only at a corner, or from one row's end to the next's start, don't touch" {
  var rooms = Rooms(Floor(grid_of(["..", ".."]), 0), [0, 1, 2, 3])
  expect apply(edit rooms, 0, 3) == :not_applied(:rooms_apart)
  expect apply(edit rooms, 1, 2) == :not_applied(:rooms_apart)
  expect letters(rooms.floor.grid.shape, rooms.parts.labels) == ["ab", "cd"]

  // The first join brings the next one's rooms together.
  expect apply(edit rooms, 1, 0) is :applied and apply(edit rooms, 0, 3) is :applied
  expect letters(rooms.floor.grid.shape, rooms.parts.labels) == ["aa", "ba"]
}
