// Finds where the floor pinches. Think of clearance as the height of a landscape, with a hill in
// each room. As a flood drains away the hills grow, and two of them first meet at a doorway.
import graph { UnionFind }
import ./shape { Shape, Step }

// `sides` are the heights of the two hills' peaks, lower first. If the two were already one hill,
// then this meeting closes a loop round something.
pub data Saddle { cell: Int, height: Int, sides: (Int, Int), closes_loop: Bool }

// Hills are numbered as they appear, so each set's root is the hill that has its highest peak.
type Landscape {
  shape: Shape,
  hill_of: List<Int?>,
  peaks: List<Int> = [],
  merged: UnionFind = UnionFind.new(),
}

// Shows each saddle to `keeps_apart`, highest first. Unless that returns true, its two hills count
// as one from then on. Cells of height 0 are left out.
pub fn visit(shape: Shape, heights: [Int], keeps_apart: fn(Saddle) -> Bool) {
  var land = Landscape { shape, hill_of: List.filled(shape.size(), none) }
  for cell in highest_first(heights) {
    uphill = land.highest_dry_neighbor(cell, heights) else {
      land.hill_of[cell] = land.peaks.size
      land.peaks.push(heights[cell])
      continue
    }

    land.hill_of[cell] = land.hill_of[uphill]
    for other in land.other_shores(cell, uphill) {
      (a, b) = (land.root_at(cell), land.root_at(other))
      sides = (land.peaks[max(a, b)], land.peaks[min(a, b)])
      saddle = Saddle { cell, height: heights[cell], sides, closes_loop: a == b }
      if not keeps_apart(saddle) { _ = land.merged.union(a, b) }
    }
  }
}

fn highest_first(heights: [Int]) -> List<Int> {
  var cells = List<Int>()
  for cell, height in heights {
    if height > 0 { cells.push(cell) }
  }

  cells.sort_by_int(cell => -heights[cell])
  cells
}

fn Landscape.root_at(edit self, cell: Int) -> Int {
  @merged.find(@hill_of[cell] else panic("only a dry cell is asked for its hill"))
}

fn Landscape.dry_neighbor(self, cell: Int, step: Step) -> Int? {
  next = try @shape.neighbor(cell, step)
  if @hill_of[next] is none { none } else { next }
}

fn Landscape.highest_dry_neighbor(self, cell: Int, heights: [Int]) -> Int? {
  var highest: Int? = none
  for turn in 0..8 by 2 {
    next = @dry_neighbor(cell, Step.all[turn]) else continue
    if highest is some(rival) and heights[rival] >= heights[next] { continue }
    highest = next
  }

  highest
}

// Going round a cell, the dry ground beside it comes in one or more unbroken shores. This gives a
// cell of each, apart from the shore that `known` is on.
fn Landscape.other_shores(self, cell: Int, known: Int) -> List<Int> {
  var others = List<Int>()
  for turn in 0..8 by 2 {
    start = @dry_neighbor(cell, Step.all[turn]) else continue
    if @turns_corner(cell, turn + 6) { continue }
    var last = turn, has_known = start == known
    while @turns_corner(cell, last) {
      last += 2
      if @shape.neighbor(cell, Step.all[last % 8]) == known { has_known = true }
    }

    if not has_known { others.push(start) }
  }

  others
}

// Whether the ground is dry from one side of a cell, round the corner, to the next side clockwise.
fn Landscape.turns_corner(self, cell: Int, turn: Int) -> Bool {
  for offset in 0..3 {
    if @dry_neighbor(cell, Step.all[(turn + offset) % 8]) is none { return false }
  }

  true
}
