// Cuts the floor at the chosen passages, and joins up the pieces that are too small to be rooms.
import graph { UnionFind }
import ./floor { Floor }
import ./passages { Passage, Verdict }
import ./regions
import ./shape { Shape, side_steps }

// `passages` are those on the reachable floor, and a cut that parted nothing has a new verdict.
pub data Zones { of: List<Int>, passages: List<Passage> }

pub fn cut_floor(floor: Floor, passages: [Passage], smallest_m2: F64) -> Zones {
  shape = floor.grid.shape
  var is_cut = List.filled(shape.size(), false)
  for passage in passages {
    if passage.verdict is not :cut { continue }
    for cell in passage.cells { is_cut[cell] = true }
  }

  pieces = regions.of_cells(shape, :by_sides, cell => floor.reaches(cell) and not is_cut[cell])
  grown = grow(shape, pieces.labels, cell => floor.reaches(cell))
  zone_of = join_small_pieces(floor, grown, pieces.seeds.size, smallest_m2)

  var reviewed = passages.filter(passage => passage.cells.any(cell => floor.reaches(cell)))
  for edit passage in reviewed {
    if passage.verdict is not :cut { continue }
    passage.verdict = review(labels_beside(shape, pieces.labels, passage.cells), zone_of)
  }

  Zones {
    of: grown.map(label => if label is some(piece) { zone_of[piece] } else { 0 }),
    passages: reviewed,
  }
}

fn review(pieces: [Int], zone_of: [Int]) -> Verdict {
  if pieces.size < 2 { return :way_round }
  if pieces.all(piece => zone_of[piece] == zone_of[pieces[0]]) { :small_side } else { :cut }
}

// The different labels that are next to any of the cells.
pub fn labels_beside(shape: Shape, labels: [Int?], cells: [Int]) -> List<Int> {
  var found = List<Int>()
  for cell in cells {
    for step in side_steps {
      next = shape.neighbor(cell, step) else continue
      if labels[next] is some(label) { found.push_unique(label) }
    }
  }

  found
}

// Gives each open cell that has no label the nearest one that can get to it.
pub fn grow(shape: Shape, take labels: List<Int?>, is_open: fn(Int) -> Bool) -> List<Int?> {
  var edge = Deque<(Int, Int)>()
  for cell, label in labels {
    if label is not none or not is_open(cell) { continue }
    if labels_beside(shape, labels, [cell]).min() is some(nearest) {
      edge.push_back((cell, nearest))
    }
  }

  while edge.pop_front() is some((cell, label)) {
    if labels[cell] is not none { continue }
    labels[cell] = label
    for step in side_steps {
      next = shape.neighbor(cell, step) else continue
      if labels[next] is none and is_open(next) { edge.push_back((next, label)) }
    }
  }

  labels
}

// `contacts` has the piece on the other side of each cell's length of border.
data Piece { size: Int = 0, contacts: List<Int> = [] }

fn measure_pieces(shape: Shape, labels: [Int?], count: Int) -> List<Piece> {
  var pieces = List.filled(count, Piece {})
  for cell, label in labels {
    piece = label else continue
    pieces[piece].size += 1
    for step in side_steps {
      next = shape.neighbor(cell, step) else continue
      if labels[next] is some(other) and other != piece { pieces[piece].contacts.push(other) }
    }
  }

  pieces
}

// Smallest first, each piece that's too small joins the neighbor that it has the most border with.
// Returns each piece's zone.
fn join_small_pieces(floor: Floor, labels: [Int?], count: Int, smallest_m2: F64) -> List<Int> {
  var pieces = measure_pieces(floor.grid.shape, labels, count), joined = UnionFind.new()
  for piece in List.filled_by(count, n => n).sorted_by(n => pieces[n].size) {
    zone = joined.find(piece)
    if floor.grid.square_meters(pieces[zone].size) >= smallest_m2 { continue }
    others = pieces[zone].contacts.map(other => joined.find(other)).filter(other => other != zone)
    neighbor = most_common(others) else continue
    _ = joined.union(zone, neighbor)
    size = pieces[zone].size + pieces[neighbor].size
    pieces[joined.find(zone)] = Piece { size, contacts: others + pieces[neighbor].contacts }
  }

  List.filled_by(count, piece => joined.find(piece))
}

fn most_common(numbers: [Int]) -> Int? {
  sorted = numbers.sorted()
  runs = sorted.chunks_by(number => number)
  (try runs.max_by(run => run.size))[0]
}
