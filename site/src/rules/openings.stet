// Gathers the gaps into openings, so that a doorway with a post or a chair in it counts once.
import graph
import ./clearance { Clearance, Spot }
import ./doors { Access, Gap }
import ./grid { CellCm, Grid }
import ./point { Point }
import ./rooms { Rooms }
import ./settings { RobotCm }

const near_cm = 30

// Its gaps are all between the same two rooms, and the widest is first.
pub data Opening { from: Int, to: Int, gaps: List<Gap> } where gaps.size > 0

pub fn Opening.gaps_cm(self) -> List<Int> { @gaps.map(gap => gap.width_cm) }

pub fn Opening.width_cm(self) -> Int { @gaps.sum(gap => gap.width_cm) }

// How far the robot gets with the tests for a door.
table progress(access: Access) -> Int {
  :too_narrow => 0
  :obstructed => 1
  :swept      => 2
  :door(_)    => 3
}

// The robot can't use two gaps at once, so an opening is judged and marked by the one where it gets
// furthest. Of several, that's the widest.
pub fn Opening.best_gap(self) -> read Gap {
  @gaps.max_by(gap => progress(gap.access)) else panic("an opening has a gap")
}

pub fn Opening.middle(self) -> Point { @best_gap().middle() }

pub fn Opening.is_door(self) -> Bool { @best_gap().is_door() }

// The widest robot, of those that are narrower than `robot_cm`, for which this would be a door.
pub fn Opening.widest_robot(
  self,
  rooms: Rooms,
  scan: Grid,
  space: Clearance,
  robot_cm: RobotCm,
) -> RobotCm? {
  @gaps.filter_map(gap => gap.widest_robot(rooms, scan, space, robot_cm)).max()
}

// The openings are in the order of their first gaps.
pub fn gather(gaps: [Gap], cell_cm: CellCm) -> List<Opening> {
  chains = find_chains(gaps, cell_cm)
  var members = Map<Int, List<Gap>>()
  for number, gap in gaps { members.get_or_insert(chains[number], []).push(gap) }

  members.values().map(chain => Opening {
    from: chain[0].from,
    to: chain[0].to,
    gaps: chain.sorted_by(gap => -gap.width_cm),
  })
}

// A spot of the gap that has this number.
data Mark { spot: Spot, gap: Size }

// For each gap, the number of the first one that it's linked to by a chain of near ones.
fn find_chains(gaps: [Gap], cell_cm: CellCm) -> List<Size> {
  var chains = graph.UnionFind()
  numbers = List.filled_by(gaps.size, number => number)
  for _, rivals in numbers.group_by(number => (gaps[number].from, gaps[number].to)) {
    if rivals.size == 1 { continue }
    marks = rivals.flat_map(gap => gaps[gap].spots.map(spot => Mark { spot, gap }))
    link_near(edit chains, marks.sorted_by(mark => mark.spot.x), cell_cm)
  }

  chains.labels(gaps.size)
}

// The marks go from west to east, so each is compared with just those in the strip beside it.
fn link_near(edit chains: graph.UnionFind, marks: [Mark], cell_cm: CellCm) {
  for at, mark in marks {
    for other in marks[at + 1..] {
      // A spot counts in half cells, so these are twice the distances in cm.
      (dx, dy) = ((other.spot.x - mark.spot.x) * cell_cm, (other.spot.y - mark.spot.y) * cell_cm)
      if dx > 2 * near_cm { break }
      if other.gap != mark.gap and dx * dx + dy * dy <= 4 * near_cm * near_cm {
        _ = chains.union(mark.gap, other.gap)
      }
    }
  }
}
