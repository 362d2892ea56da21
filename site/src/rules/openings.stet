// Gathers the gaps into openings, so that a doorway with a post or a chair in it counts once.
import graph
import ./gaps { Access, Gap }
import ./grid { CellCm }
import ./point { Point }
import ./spots { Spot }

const near_cm = 30

// Its gaps are all between the same two rooms, and the widest is first.
pub type Opening { pub readonly from: Int, pub readonly to: Int, pub readonly gaps: List<Gap> }
  claim @gaps.size > 0
  claim every gap in @gaps { gap.from == @from and gap.to == @to }
  claim every at in 1..@gaps.size { @gaps[at - 1].width_cm >= @gaps[at].width_cm }

fn Opening.new(gaps: [Gap]) -> Opening {
  proved require gaps.size > 0
  proved require every gap in gaps { gap.from == gaps[0].from and gap.to == gaps[0].to }
  claim is_permutation(result.gaps, gaps)

  Opening { from: gaps[0].from, to: gaps[0].to, gaps: gaps.sorted_by(gap => -gap.width_cm) }
}

pub spec fn gaps_of(openings: [Opening]) -> [Gap] { openings.flat_map(opening => opening.gaps) }

pub fn Opening.gaps_cm(self) -> List<Int> { @gaps.map(gap => gap.width_cm) }

pub fn Opening.width_cm(self) -> Int { @gaps.sum(gap => gap.width_cm) }

// How far the robot gets with the tests for a door.
table progress(access: Access) -> Int {
  :too_narrow => 0
  :obstructed => 1
  :swept      => 2
  :door(_)    => 3
}

// The robot can't use two gaps at once, so an opening is judged and marked by the one where it gets
// furthest. Of several, that's the widest.
pub fn Opening.best_gap(self) -> read Gap {
  claim @gaps.has(result)
  claim result.is_door() == any gap in @gaps { gap.is_door() }

  @gaps.max_by(gap => progress(gap.access)) else panic("an opening has a gap")
}

pub fn Opening.middle(self) -> Point { @best_gap().middle() }

pub fn Opening.is_door(self) -> Bool { @best_gap().is_door() }

// The openings are in the order of their first gaps.
pub fn gather(gaps: [Gap], cell_cm: CellCm) -> List<Opening> {
  claim is_permutation(gaps_of(result), gaps)

  chains = find_chains(gaps, cell_cm)
  var members = Map<(Int, Int, Int), List<Gap>>()
  for number, gap in gaps {
    invariant every (from, to, _), chain in members {
      chain.size > 0 and every member in chain { member.from == from and member.to == to }
    }

    invariant every counted: Gap {
      members.values().sum(chain => chain.count_of(counted)) == gaps[..number].count_of(counted)
    }

    members.get_or_insert((gap.from, gap.to, chains[number]), []).push(gap)
  }

  chained = members.values()
  found = chained.map(chain => Opening(chain))
  prove every gap: Gap { gaps_of(found).count_of(gap) == gaps.count_of(gap) } by {
    keeps_count(found, chained, gap)
  }

  found
}

proof fn keeps_count(found: [Opening], chained: [List<Gap>], gap: Gap) {
  require found.size == chained.size
  require every at in 0..found.size { is_permutation(found[at].gaps, chained[at]) }
  claim gaps_of(found).count_of(gap) == chained.sum(chain => chain.count_of(gap))

  if found.size > 0 {
    keeps_count(found[1..], chained[1..], gap)
    count_of_concat(found[0].gaps, gaps_of(found[1..]), gap)
  }
}

// A spot of the gap that has this number.
data Mark { spot: Spot, gap: Size }

// For each gap, the number of the first one that it's linked to by a chain of near ones.
fn find_chains(gaps: [Gap], cell_cm: CellCm) -> List<Size> {
  var chains = graph.UnionFind()
  numbers = List.filled_by(gaps.size, number => number)
  for _, rivals in numbers.group_by(number => (gaps[number].from, gaps[number].to)) {
    if rivals.size == 1 { continue }
    marks = rivals.flat_map(gap => gaps[gap].spots.map(spot => Mark { spot, gap }))
    link_near(edit chains, marks.sorted_by(mark => mark.spot.x), cell_cm)
  }

  chains.labels(gaps.size)
}

// The marks go from west to east, so each is compared with just those in the strip beside it.
fn link_near(edit chains: graph.UnionFind, marks: [Mark], cell_cm: CellCm) {
  for at, mark in marks {
    for other in marks[at + 1..] {
      // A spot counts in half cells, so these are twice the distances in cm.
      (dx, dy) = ((other.spot.x - mark.spot.x) * cell_cm, (other.spot.y - mark.spot.y) * cell_cm)
      if dx > 2 * near_cm { break }
      if other.gap != mark.gap and dx * dx + dy * dy <= 4 * near_cm * near_cm {
        _ = chains.union(mark.gap, other.gap)
      }
    }
  }
}
