// Stage 5, Passages, which finds the narrow passages and decides where to cut the floor. Furniture
// is left out here, so that the gap between a sofa and a wall isn't taken for a doorway.
import ./clearance { diameter_cm }
import ./grid { Grid }
import ./islands { Islands }
import ./point { Frame, Point, center_of }
import ./saddles { Saddle }
import ./settings { Settings }

// `way_round` means that the two sides are joined elsewhere, and `small_side` that one of them is
// too small to be a room.
pub type Verdict = cut | too_wide | no_widening | way_round | small_side

// `side_cm` is how wide the narrower side gets. The ends are the centers of two wall cells.
pub data Passage {
  width_cm: Int,
  side_cm: Int,
  verdict: Verdict,
  ends: (Point, Point),
  cells: List<Int>,
}

// `widths_cm` has the widest circle that can be centered in each cell, which is 0 in a wall.
pub data Survey { widths_cm: List<Int>, passages: List<Passage> }

pub fn survey(grid: Grid, islands: Islands, frame: Frame, settings: Settings) -> Survey {
  is_wall = List.filled_by(grid.cells.size, cell => islands.is_wall(cell))
  space = clearance.measure(grid.shape, cell => is_wall[cell])
  squares =
    List.filled_by(is_wall.size, at => if is_wall[at] { 0 } else { space.best_square_in(at) })

  var passages = List<Passage>()
  saddles.visit(grid.shape, squares, saddle => {
    passage = passage_at(saddle, grid, is_wall, frame, settings) else return false
    passages.push(passage)
    passage.verdict is :cut
  })

  Survey { widths_cm: squares.map(square => diameter_cm(square, grid.cell_cm)), passages }
}

fn passage_at(
  saddle: Saddle,
  grid: Grid,
  is_wall: [Bool],
  frame: Frame,
  settings: Settings,
) -> Passage? {
  width_cm = diameter_cm(saddle.height, grid.cell_cm)
  side_cm = diameter_cm(saddle.sides.0, grid.cell_cm)

  // Ragged walls make the width waver by a cell or so all the time.
  if 2 * (side_cm - width_cm) < 3 * grid.cell_cm { return none }
  middle = center_of(grid.shape, saddle.cell)
  radius = F64(saddle.height).sqrt() / 2.0
  ends = try best_ends(walls_near(grid, is_wall, middle, radius + 2.0), middle, frame)
  cells =
    line_between(ends).filter_map(point => point.cell_in(grid.shape)).filter(at => not is_wall[at])
  verdict = if saddle.closes_loop { Verdict.way_round } else { judge(width_cm, side_cm, settings) }
  Passage { width_cm, side_cm, verdict, ends, cells }
}

fn judge(width_cm: Int, side_cm: Int, settings: Settings) -> Verdict {
  if width_cm > settings.doorway_cm { return :too_wide }
  if side_cm * 100 < width_cm * (100 + settings.widening_percent) { :no_widening } else { :cut }
}

// The centers of the wall cells within reach, counting the cells beyond the grid's edge.
fn walls_near(grid: Grid, is_wall: [Bool], middle: Point, reach: F64) -> List<Point> {
  most = reach.ceil().to_int_clamped()
  var walls = List<Point>()
  for dy in -most..=most {
    for dx in -most..=most {
      point = middle.plus(Point { x: F64(dx), y: F64(dy) })
      if point.cell_in(grid.shape) is some(cell) and not is_wall[cell] { continue }
      if point.distance_to(middle) <= reach { walls.push(point) }
    }
  }

  walls
}

// A cut's length, as a share of the way between its ends by the middle. Ends that are equally far
// from the middle have to be about 116° apart round it. A cut between two walls of a corner would
// be shorter, but would pass the middle by.
const least_straightness = 0.85

// What each cell of slant adds to a cut's length. That's enough for a square cut to win in a ragged
// doorway, where several are about as short, and too little for a much longer one to.
const slant_cost = 0.4

// The ends of the shortest cut between two walls that face each other across the middle. One that
// runs with the home's walls is preferred.
fn best_ends(walls: [Point], middle: Point, frame: Frame) -> (Point, Point)? {
  var best: (Point, Point)? = none, least_cost = F64.infinity()
  for index, from in walls {
    for to in walls[..index] {
      if from.minus(middle).dot(to.minus(middle)) >= 0.0 { continue }
      offset = frame.from_grid(to.minus(from))
      detour = from.distance_to(middle) + middle.distance_to(to)
      length = from.distance_to(to)
      if length < least_straightness * detour { continue }
      cost = detour + slant_cost * min(offset.x.abs(), offset.y.abs())
      if cost < least_cost { (best, least_cost) = ((from, to), cost) }
    }
  }

  best
}

// Each point is at most a cell across and a cell down from the last, so floor can't slip between.
fn line_between(ends: (Point, Point)) -> List<Point> {
  offset = ends.1.minus(ends.0)
  steps = max(offset.x.abs(), offset.y.abs()).round().to_int_clamped()
  List.filled_by(steps + 1, n => ends.0.plus(offset.times(F64(n) / F64(steps))))
}

pub fn Passage.middle(self) -> Point { @ends.0.halfway_to(@ends.1) }
