// Finds the connected regions of a grid. Speckles, islands, the reachable floor and the rooms are
// all found here, so this is proved once for all of them.
import ./shape { Shape, Step, steps_back }

// Floor is joined only along the sides of cells. Obstacles are joined at corners too, since a wall
// that runs diagonally has no gap in it.
pub type Joined = by_sides | by_corners_too

pub fn Joined.allows(self, step: Step) -> Bool { self is :by_corners_too or not step.is_diagonal() }

// The group that each cell is in, if any. Only cells of one group can share a region.
pub data Groups { shape: Shape, joined: Joined, of: List<Int?> } where of.size == shape.size()

// Where a cell came in the order of the search, and the step back to the cell that it was found
// from.
pub data Visit { rank: Size = 0, back: Step = :east }

// `seeds` has one cell of each region, and a cell's label is its region's place in that list.
pub type Regions {
  pub readonly groups: Groups,
  pub readonly labels: List<Int?>,
  pub readonly seeds: List<Int>,
  visits: List<Visit>,
}
  claim is_sound(@groups, @labels, @seeds, @visits)
  claim every cell in 0..@labels.size { (@labels[cell] is none) == (@groups.of[cell] is none) }
  claim every cell in 0..@labels.size {
    every step: Step { shares_label(@groups, @labels, cell, step) }
  }

// If the step leads to a cell of the same group, that's in the same region.
pub spec fn shares_label(groups: Groups, labels: [Int?], cell: Int, step: Step) -> Bool {
  require labels.size == groups.of.size and 0 <= cell < labels.size

  if groups.joined.allows(step) and groups.shape.neighbor(cell, step) is some(next) {
    groups.of[next] != groups.of[cell] or labels[next] == labels[cell]
  } else {
    true
  }
}

// The cell is its region's seed, or else it's next to a cell of its region and its group that was
// found earlier.
spec fn leads_to_seed(
  groups: Groups,
  labels: [Int?],
  seeds: [Int],
  visits: [Visit],
  cell: Int,
) -> Bool {
  require labels.size == visits.size == groups.of.size and 0 <= cell < labels.size

  label = labels[cell] else return true
  if label < 0 or label >= seeds.size or groups.of[cell] is none { return false }
  if seeds[label] == cell { return true }
  earlier = groups.shape.neighbor(cell, visits[cell].back) else return false
  groups.joined.allows(visits[cell].back)
    and labels[earlier] == label
    and groups.of[earlier] == groups.of[cell]
    and visits[earlier].rank < visits[cell].rank
}

spec fn is_sound(groups: Groups, labels: [Int?], seeds: [Int], visits: [Visit]) -> Bool {
  labels.size == visits.size == groups.of.size
    and (every label, seed in seeds { 0 <= seed < labels.size and labels[seed] == label })
    and (every cell in 0..labels.size { leads_to_seed(groups, labels, seeds, visits, cell) })
}

// A search in progress. The cells in `found` have labels, and the first `done` of them have passed
// theirs on to their neighbors.
type Flood {
  groups: Groups,
  labels: List<Int?>,
  seeds: List<Int> = [],
  visits: List<Visit>,
  found: List<Int> = [],
  done: Size = 0,
}
  claim is_sound(@groups, @labels, @seeds, @visits) and @done <= @found.size
  claim every rank, cell in @found {
    0 <= cell < @labels.size and @labels[cell] is not none and @visits[cell].rank == rank
  }
  claim every cell in 0..@labels.size {
    if @labels[cell] is not none { @found.get(@visits[cell].rank) == cell }
  }
  claim every cell in 0..@labels.size {
    if @labels[cell] is not none and @visits[cell].rank < @done {
      every step: Step { shares_label(@groups, @labels, cell, step) }
    }
  }
  claim every rank in @done..@found.size { @labels[@found[rank]] == @seeds.size - 1 }

fn Flood.start_region(edit self, seed: Int) {
  proved require 0 <= seed < @labels.size and @done == @found.size
  proved require @labels[seed] is none and @groups.of[seed] is not none

  @labels[seed] = @seeds.size
  @seeds.push(seed)
  @visits[seed] = Visit { rank: @found.size }
  @found.push(seed)
}

// Passes on the label of the next cell that's waiting, by one step.
fn Flood.spread(edit self, step: Step) {
  proved require @done < @found.size
  claim @groups == old @groups and @done == old @done
  claim @found.size >= old @found.size and @found[@done] == (old @found)[@done]
  claim every cell, label in old @labels {
    if label is not none { @labels[cell] == label }
  }

  claim shares_label(@groups, @labels, @found[@done], step)

  cell = @found[@done]
  if not @groups.joined.allows(step) { return }
  next = @groups.shape.neighbor(cell, step) else return

  // Steps can be retraced, so if `next` were in an earlier region, that would have spread to here.
  proof steps_back(@groups.shape, cell, step)
  if @groups.of[next] != @groups.of[cell] or @labels[next] is not none { return }
  @labels[next] = @labels[cell]
  @visits[next] = Visit { rank: @found.size, back: step.opposite() }
  @found.push(next)
}

fn Flood.finish_region(edit self) {
  claim @groups == old @groups and @done == @found.size
  claim every cell, label in old @labels {
    if label is not none { @labels[cell] == label }
  }

  while @done < @found.size {
    for step in Step.all { @spread(step) }
    @done += 1
  }
}

pub fn find(take groups: Groups) -> Regions {
  claim result.groups == groups

  size = groups.of.size
  var flood = Flood { groups, labels: List.filled(size, none), visits: List.filled(size, Visit {}) }
  for cell in 0..size {
    if flood.groups.of[cell] is none or flood.labels[cell] is not none { continue }
    flood.start_region(cell)
    flood.finish_region()
  }

  Flood { groups: searched, labels, seeds, visits, .. } = take flood
  Regions { groups: searched, labels, seeds, visits }
}

// The regions of the cells that pass a test.
pub fn of_cells(shape: Shape, joined: Joined, is_member: fn(Int) -> Bool) -> Regions {
  of: List<Int?> = List.filled_by(shape.size(), cell => if is_member(cell) { 0 } else { none })
  find(Groups { shape, joined, of })
}

// The cells of each region.
pub fn Regions.members(self) -> List<List<Int>> {
  var members = List.filled(@seeds.size, List<Int>())
  for cell, label in @labels {
    if label is some(region) { members[region].push(cell) }
  }

  members
}

// The cells of a way between two cells of one region, in no particular order.
pub fn Regions.walk_between(self, from: Int, to: Int) -> List<Int> {
  require @labels[from] is not none and @labels[from] == @labels[to]

  var a = from, b = to, cells: List<Int> = [from, to]
  while a != b {
    if @visits[a].rank < @visits[b].rank { (a, b) = (b, a) }
    a = @groups.shape.neighbor(a, @visits[a].back) else panic("the cells are in one region")
    cells.push(a)
  }

  cells
}

// Each cell of a walk is one step on from the one before.
pub spec fn is_walk(shape: Shape, joined: Joined, walk: [Int]) -> Bool {
  walk.size > 0 and (every cell in walk { 0 <= cell < shape.size() }) and every i in 1..walk.size {
    any step: Step {
      joined.allows(step) and shape.neighbor(walk[i - 1], step) == walk[i]
    }
  }
}

// A region is connected, since this walk leads from any of its cells to its seed without leaving
// it.
pub spec fn Regions.walk_to_seed(self, cell: Int, region: Int) -> [Int] {
  require 0 <= cell < @labels.size and @labels[cell] == region
  decreases @visits[cell].rank
  claim is_walk(@groups.shape, @groups.joined, result)
  claim result[0] == cell and result[result.size - 1] == @seeds[region]
  claim every passed in result { @labels[passed] == region }
  claim @groups.of[cell] == @groups.of[@seeds[region]]

  if cell == @seeds[region] { return [cell] }
  earlier = @groups.shape.neighbor(cell, @visits[cell].back) else return [cell]
  [cell] + @walk_to_seed(earlier, region)
}

// A region is whole, since no walk within one group can leave it.
pub proof fn Regions.holds_walk(self, walk: [Int]) {
  require is_walk(@groups.shape, @groups.joined, walk)
  require every cell in walk { @groups.of[cell] == @groups.of[walk[0]] }
  claim @labels[walk[walk.size - 1]] == @labels[walk[0]]

  if walk.size == 1 { return }
  @holds_walk(walk[..walk.size - 1])
}

// A group that has just the cells of an earlier region is found as that region again.
pub proof fn Regions.finds_again(self, earlier: Regions, cell: Int, other: Int) {
  require @groups.shape == earlier.groups.shape and @groups.joined == earlier.groups.joined
  require 0 <= cell < @labels.size and 0 <= other < @labels.size
  require @labels[cell] is not none and earlier.labels[cell] is not none
  require every at in 0..@labels.size {
    (@groups.of[at] == @groups.of[cell]) == (earlier.labels[at] == earlier.labels[cell])
  }

  claim (@labels[other] == @labels[cell]) == (earlier.labels[other] == earlier.labels[cell])

  // Both cells had a walk to the old seed, and it's still within one group.
  if earlier.labels[cell] is some(region) and earlier.labels[other] == region {
    @holds_walk(earlier.walk_to_seed(cell, region))
    @holds_walk(earlier.walk_to_seed(other, region))
  }

  // Both are in the group of the new seed.
  if @labels[cell] is some(region) and @labels[other] == region {
    prove @walk_to_seed(cell, region).size > 0 and @walk_to_seed(other, region).size > 0
  }
}
