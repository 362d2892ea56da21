// Cuts a room along a straight line.
import ./correction { State, least_piece_m2 }
import ./regions
import ./rooms { Rooms }
import ./shape { Shape, side_steps }
import ./zones { labels_beside }

pub fn apply(edit rooms: Rooms, from: Int, to: Int) -> State {
  claim identical(rooms.floor, old rooms.floor)
  claim result is :applied or identical(rooms, old rooms)
  spec chosen = most_crossed(old rooms, line((old rooms).floor.grid.shape, from, to))
  claim every cell in 0..rooms.parts.labels.size {
    (old rooms).of(cell) == chosen or rooms.keeps_room_of(old rooms, cell)
  }

  cells = line(rooms.floor.grid.shape, from, to)
  room = most_crossed(rooms, cells) else return :not_applied(:crosses_no_room)
  shares = share_out(rooms, room, cells) else return :not_applied(:too_few_pieces)

  // Only the new rooms' zones are odd, so that none is taken for another room's.
  zones = List.filled_by(rooms.parts.labels.size, cell => {
    here = rooms.of(cell) else return 0
    if here != room { return 2 * here }
    2 * (shares[cell] else panic("a room is connected, so its large pieces get to all of it")) + 1
  })

  rooms.rezone(zones)
  :applied
}

// The cells in order, with both ends. Each is at most one across and one down from the last, so
// floor can't slip between them.
fn line(shape: Shape, from: Int, to: Int) -> List<Int> {
  (across, down) = (shape.column(to) - shape.column(from), shape.row(to) - shape.row(from))
  steps = max(across.abs(), down.abs())
  if steps == 0 { return [from] }
  List.filled_by(
    steps + 1,
    n => from + nearest(n * down, steps) * shape.width + nearest(n * across, steps),
  )
}

// A half always rounds up, so that a line has the same cells whichever end it's drawn from.
fn nearest(numerator: Int, denominator: Int) -> Int {
  (2 * numerator + denominator).floor_div(2 * denominator)
}

// The room that has most of the cells, or on a tie the one that they come to first.
fn most_crossed(rooms: Rooms, cells: [Int]) -> Int? {
  crossed = cells.filter_map(cell => rooms.of(cell))
  crossed.min_by(room => -crossed.count(other => other == room))
}

// For each cell of the room, the large piece that it goes with. Returns none unless there are two.
fn share_out(rooms: Rooms, room: Int, line_cells: [Int]) -> List<Int?>? {
  grid = rooms.floor.grid
  var is_left = rooms.parts.labels.map(label => label == room)
  for cell in line_cells { is_left[cell] = false }
  pieces = regions.of_cells(grid.shape, :by_sides, cell => is_left[cell])
  members = pieces.members()
  is_large = members.map(cells => grid.square_meters(cells.size) >= least_piece_m2)
  if is_large.count(it => it) < 2 { return none }

  // The large pieces spread over the line, and take each small piece whole as they come to it.
  var shares =
    pieces.labels.map(label => if label is some(piece) and is_large[piece] { label } else { none })
  var edge = Deque<(Int, Int)>()
  for cell in line_cells.sorted() {
    if labels_beside(grid.shape, shares, [cell]).min() is some(piece) {
      edge.push_back((cell, piece))
    }
  }

  while edge.pop_front() is some((cell, piece)) {
    if shares[cell] is not none or rooms.of(cell) != room { continue }
    taken: List<Int> = if pieces.labels[cell] is some(small) { members[small] } else { [cell] }
    for at in taken {
      shares[at] = piece
      for step in side_steps {
        if grid.shape.neighbor(at, step) is some(next) { edge.push_back((next, piece)) }
      }
    }
  }

  shares
}
