// Finds where an outline runs into itself. It works in whole millimeters, as the download does, so
// that there's no rounding to hide a crossing or to add one later.
import ./point { Point }

pub data Dot { x: Int, y: Int }

pub fn Dot.new(point: Point, cell_cm: Int) -> Dot {
  scaled = point.times(10.0 * F64(cell_cm))
  Dot { x: scaled.x.round().to_int_clamped(), y: scaled.y.round().to_int_clamped() }
}

// `place` is where it comes in its ring.
data Side { ring: Int, place: Int, start: Dot, end: Dot }

// The rings that touch or cross themselves or each other. The first is a room's and the others are
// its holes, so a hole that's outside the room or inside another counts too, along with that ring.
// Sides are compared only within upright strips, whose width changes nothing but the speed.
pub fn find(rings: [List<Dot>], strip_mm: Int) -> Set<Int> {
  strips = sides_by_strip(rings, strip_mm)
  var tangled = Set<Int>()
  for _, sides in strips {
    for index, side in sides {
      for other in sides[index + 1..] {
        if min(other.start.y, other.end.y) > max(side.start.y, side.end.y) { break }
        if not clash(side, other, rings[side.ring].size) { continue }
        tangled.add(side.ring)
        tangled.add(other.ring)
      }
    }
  }

  for hole in 1..rings.size {
    dot = rings[hole][0]
    sides = strips.get(dot.x.floor_div(strip_mm)) else panic("the hole's own sides are there")
    around = rings_round(dot, sides).filter(ring => ring != hole)
    if around == [0] { continue }
    tangled.add(hole)
    if not around.has(0) { tangled.add(0) }
    for ring in around.filter(it => it != 0) { tangled.add(ring) }
  }

  tangled
}

// Each strip has the sides that reach into it, from the top down.
fn sides_by_strip(rings: [List<Dot>], strip_mm: Int) -> Map<Int, List<Side>> {
  var strips = Map<Int, List<Side>>()
  for ring, dots in rings {
    for place, start in dots {
      end = dots[(place + 1) % dots.size]
      for strip in min(start.x, end.x).floor_div(strip_mm)..=max(start.x, end.x)
          .floor_div(strip_mm) {
        strips.get_or_insert(strip, []).push(Side { ring, place, start, end })
      }
    }
  }

  for _, edit sides in strips { sides.sort_by(side => min(side.start.y, side.end.y)) }
  strips
}

// Two sides that follow each other share a corner, and clash only if the second doubles back.
fn clash(a: Side, b: Side, ring_size: Int) -> Bool {
  if a.ring == b.ring and (a.place + 1) % ring_size == b.place {
    return a.has(b.end) or b.has(a.start)
  }

  if a.ring == b.ring and (b.place + 1) % ring_size == a.place {
    return a.has(b.start) or b.has(a.end)
  }

  (a.parts(b) and b.parts(a)) or a.has(b.start) or a.has(b.end) or b.has(a.start) or b.has(a.end)
}

// It's positive if the dot is on the right of the side, and zero if they're in line.
fn Side.turn_to(self, dot: Dot) -> Int {
  (@end.x - @start.x) * (dot.y - @start.y) - (@end.y - @start.y) * (dot.x - @start.x)
}

fn Side.has(self, dot: Dot) -> Bool {
  min(@start.x, @end.x) <= dot.x <= max(@start.x, @end.x)
    and min(@start.y, @end.y) <= dot.y <= max(@start.y, @end.y)
    and @turn_to(dot) == 0
}

// Whether the other side's ends are on opposite hands of this one.
fn Side.parts(self, other: Side) -> Bool {
  (first, second) = (@turn_to(other.start), @turn_to(other.end))
  (first < 0 and second > 0) or (first > 0 and second < 0)
}

// A ring goes round the dot if an odd number of its sides pass above it.
fn rings_round(dot: Dot, sides: [Side]) -> List<Int> {
  var around = Set<Int>()
  for side in sides {
    if min(side.start.y, side.end.y) > dot.y { break }
    goes_right = side.start.x <= dot.x
    if goes_right == (side.end.x <= dot.x) or goes_right != (side.turn_to(dot) > 0) { continue }
    if around.has(side.ring) { _ = around.swap_remove(side.ring) } else { around.add(side.ring) }
  }

  around.keys()
}
