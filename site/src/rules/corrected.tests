// Compares each join and divide with a slow model, in which a room is just a list of its cells.
import graph
import ./correction { Kind, Reason }
import ./drawn
import ./grid { Grid }
import ./home { Home }
import ./plan { convert }
import ./shape { side_steps }
import ./study { Study }

fn beside(grid: Grid, cell: Int) -> List<Int> {
  side_steps.filter_map(step => grid.shape.neighbor(cell, step))
}

fn expect_join(grid: Grid, join: Correction, before: [List<Int>], after: [List<Int>]) -> State {
  (first, second) =
    (before.first_where(it => it.has(join.from)), before.first_where(it => it.has(join.to)))
  a = first else return :not_applied(:in_no_room(join.from))
  b = second else return :not_applied(:in_no_room(join.to))
  if a == b { return :not_needed }
  if not a.any(cell => beside(grid, cell).any(next => b.has(next))) {
    return :not_applied(:rooms_apart)
  }

  expect after == (before.filter(it => it != a and it != b) + [(a + b).sorted()]).sorted()
  :applied
}

// The cell that's nearest to the line, in each column or else in each row.
fn cells_along(grid: Grid, divide: Correction) -> List<Int> {
  width = grid.shape.width
  (x, y) = (divide.from % width, divide.from / width)
  (dx, dy) = (divide.to % width - x, divide.to / width - y)
  steps = max(dx.abs(), dy.abs())
  List.filled_by(steps + 1, n => {
    share = F64(n) / F64(max(steps, 1))
    (F64(y) + share * F64(dy) + 0.500_001).to_int_clamped() * width
      + (F64(x) + share * F64(dx) + 0.500_001).to_int_clamped()
  })
}

fn pieces_of(grid: Grid, cells: [Int]) -> List<List<Int>> {
  var left = Set.of(cells), pieces = List<List<Int>>()
  for first in cells {
    if not left.has(first) { continue }
    piece = graph.reachable([first], cell => beside(grid, cell).filter(it => left.has(it))).keys()
    for cell in piece { left.swap_remove(cell) }
    pieces.push(piece)
  }

  pieces
}

fn expect_divide(grid: Grid, divide: Correction, before: [List<Int>], after: [List<Int>]) -> State {
  line = cells_along(grid, divide)
  crossed = before.filter(room => line.any(cell => room.has(cell)))
  room = crossed.min_by(
    it => (-line.count(cell => it.has(cell)), line.find_where(cell => it.has(cell)) else 0)
  ) else return :not_applied(:crosses_no_room)
  pieces = pieces_of(grid, room.filter(cell => not line.has(cell)))
  large = pieces.filter(piece => piece.size * grid.cell_cm * grid.cell_cm >= 2500)
  if large.size < 2 { return :not_applied(:too_few_pieces) }

  made = after.filter(it => not before.has(it))
  expect after.filter(it => before.has(it)) == before.filter(it => it != room)
  expect made.flatten().sorted() == room and made.size == large.size
  for new_room in made { expect large.count(piece => new_room.has(piece[0])) == 1 }
  for piece in pieces { expect made.any(it => piece.all(cell => it.has(cell))) }
  :applied
}

// It converts the home again with one more join or divide each time, and returns their states.
fn expect_model(study: Study) -> List<Outcome> {
  whole = convert(study.home, study.settings)
  expect whole.outcomes.map(it => it.correction) == study.home.corrections
  var home = Home {
    ..study.home,
    corrections: study.home.corrections.filter(it => it.kind is :furniture),
  }

  var before = convert(home, study.settings).rooms.parts.members()
  for outcome in whole.outcomes {
    correction = outcome.correction
    if correction.kind is :furniture { continue }
    home.corrections.push(correction)
    after = convert(home, study.settings).rooms.parts.members()
    expect outcome.state
      == if correction.kind is :join {
        expect_join(home.grid, correction, before, after)
      } else {
        expect_divide(home.grid, correction, before, after)
      }

    expect outcome.state is :applied or after == before
    before = after
  }

  expect whole.rooms.parts.members() == before
  whole.outcomes
}

test "each join and divide does just what the model does, wherever the boxes are in the list" (
  seed: u32,
) {
  set_time_limit(120s)
  _ = expect_model(drawn.corrected_study(seed))
}

// The tests on corrected homes would pass without trying much if any of these were rare.
test "the drawn corrections come out in every way that there is" {
  set_time_limit(120s)
  outcomes = List.filled_by(150, seed => expect_model(drawn.corrected_study(seed))).flatten()
  for kind in Kind.all {
    expect outcomes.count(it => it.correction.kind == kind and it.state is :applied) >= 20
  }

  expect outcomes.any(it => it.state is :not_applied(:in_no_room(_)))
  for reason in [
    Reason.nothing_to_mark,
    Reason.rooms_apart,
    Reason.crosses_no_room,
    Reason.too_few_pieces,
  ] {
    expect outcomes.any(it => it.state == :not_applied(reason))
  }

  expect outcomes.any(it => it.state is :not_needed)
}

test "no correction changes a grid, or which cells are in some room" (seed: u32) {
  set_time_limit(120s)
  study = drawn.corrected_study(seed)
  plan = convert(study.home, study.settings)
  plain = convert(Home { ..study.home, corrections: [] }, study.settings)
  expect plan.scan == plain.scan and plan.cleaned() == plain.cleaned()
  expect plan.rooms.parts.labels.map(it => it is none)
    == plain.rooms.parts.labels.map(it => it is none)
}

test "a new correction is let through just if it would be applied" (seed: u32) {
  set_time_limit(120s)
  study = drawn.corrected_study(seed)
  var earlier = copy study.home
  newest = earlier.corrections.pop() else panic("there's always one")
  plan = convert(earlier, study.settings)
  match convert(study.home, study.settings).outcomes[earlier.corrections.size].state {
    :applied => plan.check_new(newest)
    :not_needed => expect plan.check_new(newest) fails :not_needed
    :not_applied(reason) => expect plan.check_new(newest) fails :not_applied(reason)
  }
}
