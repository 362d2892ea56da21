// Turns a ragged ring of cell edges into a few straight sides, which run with the home's walls
// wherever they can. All lengths are in cells.
import ./point { Frame, Point }
import ./trace { Beyond, Edge, area_inside }

// `beyond` is what lies past the side that runs from this corner to the next.
pub data Corner { at: Point, beyond: Beyond }

type Course = along | across | slanted

// A line through `anchor` that stands for the part of the ring from `start` to `end`. If that
// part has a held edge, the side `is_held`, and is never dropped or merged.
data Side {
  start: Point,
  end: Point,
  course: Course,
  anchor: Point,
  beyond: Beyond,
  weight: F64,
  is_held: Bool = false,
}

// A ring that would lose its shape, such as one that's smaller than the tolerance, is left as it
// is. One that's held keeps `margin` clear of its held edges, and may change its area more, since a
// thin wall gets much thicker when it's drawn round all of its cells.
pub fn straighten(edges: [Edge], frame: Frame, tolerance: F64, margin: F64 = 0.0) -> List<Corner> {
  exact = exact_corners(edges)
  if tolerance == 0.0 { return exact }
  turned = edges.map(edge => Edge {
    ..edge,
    start: frame.from_grid(edge.start),
    end: frame.from_grid(edge.end),
  })

  var sides = List<Side>()
  for run in runs_of(turned, tolerance) { split(run, tolerance, edit sides) }
  for edit side in sides {
    if side.is_held { side.anchor = side.anchor.plus(side.inward().times(margin)) }
  }

  corners = join(tidy(sides, tolerance), tolerance)
    .map(corner => Corner { ..corner, at: frame.to_grid(corner.at) })
  ratio = area_inside(corners.map(it => it.at)) / area_inside(exact.map(it => it.at))
  keeps_shape = if sides.any(side => side.is_held) { ratio > 0.0 } else { 0.8 <= ratio <= 1.25 }
  if keeps_shape { corners } else { exact }
}

fn exact_corners(edges: [Edge]) -> List<Corner> {
  var corners = List<Corner>()
  for index, edge in edges {
    before = edges[(index + edges.size - 1) % edges.size]
    goes_on =
      before.beyond == edge.beyond and before.end.minus(before.start) == edge.end.minus(edge.start)
    if not goes_on { corners.push(Corner { at: edge.start, beyond: edge.beyond }) }
  }

  corners
}

// Breaks the ring wherever what's beyond it changes, and at its top left corner if nothing does.
fn runs_of(take edges: List<Edge>, tolerance: F64) -> List<List<Edge>> {
  edges.rotate_left(edges.find_min_by(edge => edge.start.x + edge.start.y) else 0)
  has_wall = edges.any(edge => edge.beyond is :wall)
  var patched = List<Edge>()
  for run in edges.chunks_by(edge => edge.beyond) {
    // A cell or two that's missing from a wall isn't worth breaking the wall for.
    is_blemish = has_wall and run[0].beyond is :unexplored and F64(run.size) <= 2.0 * tolerance
    for edge in run {
      patched.push(if is_blemish { Edge { ..edge, beyond: :wall } } else { edge })
    }
  }

  patched.rotate_left(
    patched.find_where(edge => edge.beyond != patched[patched.size - 1].beyond) else 0
  )
  patched.chunks_by(edge => edge.beyond).map(run => run.list())
}

// This is Douglas and Peucker's way: split at the furthest point, until none strays too far.
fn split(run: [Edge], tolerance: F64, edit sides: List<Side>) {
  var waiting: List<(Int, Int)> = [(0, run.size)]
  while waiting.pop() is some((from, to)) {
    part = run[from..to]
    (start, end) = (part[0].start, part[part.size - 1].end)
    furthest = part.find_max_by(edge => edge.start.distance_to_segment(start, end)) else 0
    stray = part[furthest].start.distance_to_segment(start, end)
    if stray <= tolerance and fit_holding(part, tolerance) is some(side) {
      sides.push(side)
    } else {
      is_bent = stray > min(tolerance, most_step)
      cut = from + if is_bent { furthest } else { cut_beside_held(part) else furthest }
      waiting.extend([(cut, to), (from, cut)])
    }
  }
}

// No corner of a straight wall's cells is this far from the line between two others.
const most_step = 1.5

// Where the held edges that jut out furthest begin or end. Returns none if the whole part is held.
fn cut_beside_held(part: [Edge]) -> Int? {
  (start, offset) = (part[0].start, part[part.size - 1].end.minus(part[0].start))
  furthest = try part.find_max_by(edge => (edge.is_held, offset.cross(edge.middle().minus(start))))
  if part[..furthest].find_last_where(edge => not edge.is_held) is some(before) {
    return before + 1
  }

  part.find_where(edge => not edge.is_held)
}

// Returns none if no one side can stand for the part and keep to its held edges.
fn fit_holding(part: [Edge], tolerance: F64) -> Side? {
  side = fit(part, tolerance)
  if not part.any(edge => edge.is_held) { return side }
  if side.course is not :slanted and side.pushed_past(part) is some(pushed) { return pushed }
  if not could_be_straight(part) { return none }
  (try side.slanted_along(part)).pushed_past(part)
}

// A straight wall's edges head at most two ways, which a bump's don't. With just one turn, they
// make a corner.
fn could_be_straight(part: [Edge]) -> Bool {
  var headings = List<Point>(), turns = 0
  for index, edge in part {
    if index > 0 and edge.heading().dot(part[index - 1].heading()) < 0.5 { turns += 1 }
    if edge.is_held and headings.all(it => it.dot(edge.heading()) < 0.5) {
      headings.push(edge.heading())
    }
  }

  turns != 1 and headings.size <= 2
}

// The line runs through the centers of the part's two halves, leaving out their far ends. Returns
// none for a part that turns back on itself.
fn Side.slanted_along(self, part: [Edge]) -> Side? {
  if part.size == 1 { return Side { ..self, course: :slanted } }
  (trim, half) = (part.size / 10, part.size / 2)
  (first, second) = (center_of(part[trim..half]), center_of(part[half..part.size - trim]))
  if second.minus(first).dot(@end.minus(@start)) < 0.5 { return none }
  line = Side { ..self, course: :slanted, start: first, end: second, anchor: first }
  Side { ..line, start: line.nearest_to(@start), end: line.nearest_to(@end) }
}

fn center_of(edges: [Edge]) -> Point {
  sum = Point { x: edges.sum(edge => edge.middle().x), y: edges.sum(edge => edge.middle().y) }
  sum.times(1.0 / F64(edges.size))
}

// The steps of a tilted wall stand up to 0.7 out from its line, and their edges' middles are up to
// 1.2 behind that. These allow for such steps, but not for a bump of a whole cell on a flat wall.
const most_push = 0.85
const most_gap = 1.3

// Moves the side to just in front of the part's held edges, so that it can't cross the other face
// of a thin wall.
fn Side.pushed_past(self, part: [Edge]) -> Side? {
  (held, inward) = (part.filter(edge => edge.is_held), @inward())
  front = try held.flat_map(edge => [edge.start, edge.end]).max_by(point => point.dot(inward))
  if front.minus(@anchor).dot(inward) > most_push { return none }
  if held.any(edge => front.minus(edge.middle()).dot(inward) > most_gap) { return none }
  Side { ..self, anchor: front, is_held: true }
}

// A part's ends may curl round a corner or a speck, so its course is judged by its middle three
// fifths, and its place by the median.
fn fit(part: [Edge], tolerance: F64) -> Side {
  (start, end) = (part[0].start, part[part.size - 1].end)
  offset = part[part.size - 1 - part.size / 5].end.minus(part[part.size / 5].start)
  (dx, dy) = (offset.x.abs(), offset.y.abs())
  course: Course = if min(dx, dy) > 1.25 * tolerance {
    :slanted
  } else if dx >= dy {
    :along
  } else {
    :across
  }

  middles = part.map(edge => edge.middle())
  median = Point {
    x: middles.map(it => it.x).sorted()[part.size / 2],
    y: middles.map(it => it.y).sorted()[part.size / 2],
  }

  anchor = if course is :slanted { start } else { median }
  Side { start, end, course, anchor, beyond: part[0].beyond, weight: F64(part.size) }
}

// Drops the sides that only chip a corner, and merges those that are nearly in line.
fn tidy(sides: [Side], tolerance: F64) -> List<Side> {
  var kept = List<Side>()
  for side in sides {
    if side.is_chip(tolerance) { continue }
    if edit kept.last() is some(last) and last.is_in_line_with(side, tolerance) {
      last.absorb(side)
    } else {
      kept.push(side)
    }
  }

  // The ring may have been opened partway along a side.
  if kept.size > 1 and kept[kept.size - 1].is_in_line_with(kept[0], tolerance) {
    first = kept.remove(0)
    kept[kept.size - 1].absorb(first)
  }

  kept
}

fn Side.is_chip(self, tolerance: F64) -> Bool {
  shortest = tolerance * if @course is :slanted { 4.0 } else { 2.0 }
  @beyond is not :room(_) and not @is_held and @start.distance_to(@end) < shortest
}

fn Side.heading(self) -> Point {
  offset = @end.minus(@start)
  match @course {
    :along => Point { x: 1.0.copysign(offset.x), y: 0.0 }
    :across => Point { x: 0.0, y: 1.0.copysign(offset.y) }
    :slanted => offset.times(1.0 / @start.distance_to(@end))
  }
}

// The way from the side into its room.
fn Side.inward(self) -> Point { Point { x: -@heading().y, y: @heading().x } }

fn Side.is_in_line_with(self, next: Side, tolerance: F64) -> Bool {
  @course is not :slanted
    and not @is_held
    and not next.is_held
    and @beyond == next.beyond
    and @heading() == next.heading()
    and next.anchor.minus(@anchor).cross(@heading()).abs() <= tolerance
}

fn Side.absorb(edit self, next: Side) {
  @weight += next.weight
  @anchor = @anchor.plus(next.anchor.minus(@anchor).times(next.weight / @weight))
  @end = next.end
}

fn Side.nearest_to(self, point: Point) -> Point {
  @anchor.plus(@heading().times(point.minus(@anchor).dot(@heading())))
}

// Two sides meet where their lines cross. If that's nowhere near, a short step links them. Near is
// just a few cells for a held side, or a stub would grow a long spike.
fn join(sides: [Side], tolerance: F64) -> List<Corner> {
  var corners = List<Corner>()
  for index, side in sides {
    before = sides[(index + sides.size - 1) % sides.size]
    joint = before.end.halfway_to(side.start)
    reach = if before.is_held or side.is_held {
      3.0 + before.end.distance_to(side.start)
    } else {
      3.0 * tolerance
    }

    if crossing(before, side) is some(at) and at.distance_to(joint) <= reach {
      corners.push(Corner { at, beyond: side.beyond })
      continue
    }

    step = if before.beyond is :room(_) { side.beyond } else { before.beyond }
    corners.push(Corner { at: before.nearest_to(joint), beyond: step })
    corners.push(Corner { at: side.nearest_to(joint), beyond: side.beyond })
  }

  corners
}

fn crossing(a: Side, b: Side) -> Point? {
  turn = a.heading().cross(b.heading())
  if turn.abs() < 0.05 { return none }
  a.anchor.plus(a.heading().times(b.anchor.minus(a.anchor).cross(b.heading()) / turn))
}
