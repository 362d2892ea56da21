// Finds where two rooms meet, and whether the robot can get through there.
import ./borders { Border, Contact }
import ./clearance { Spot, diameter_cm }
import ./ground { Ground, Grounds }
import ./point { Point }
import ./robot {
  DiscCm, are_adjacent, can_drive, can_stand, half_of, has_entered, is_in, is_over, is_shut_out,
  leads_into, shuts_out_wider, stands_in, touches,
}
import ./settings { RobotCm, least_robot_cm }
import ./shape { side_steps }
import ./span { is_span, span_of }

// Both ways start at the door. One leads back into the room `from`, and the other on into `to`.
pub data Route { back: List<Spot>, onward: List<Spot> }

// All of the route, from one room to the other.
pub fn Route.spots(self) -> List<Spot> { @back.reversed() + @onward[1..] }

// A gap is `obstructed` if it's wide enough itself, but there's no space to go on past it.
// It's `swept` if the robot gets through, but with the specks left in not even half its width does.
pub type Access = door(route: Route) | too_narrow | obstructed | swept

// A door's place is where its route crosses the border, and its width is that of the tightest spot
// on the route. Any other gap is placed and measured where the border is widest. But no gap is
// wider than its span, and one that a divide made is just that wide. `spots` are all of the
// border's, with the roomiest first.
pub data Gap {
  from: Int,
  to: Int,
  spots: List<Spot>,
  place: Spot,
  span_cm: Int,
  width_cm: Int,
  access: Access,
}

pub fn Gap.middle(self) -> Point { @place.point() }

pub fn Gap.is_door(self) -> Bool { @access is :door(_) }

// If it's a door, the robot can drive from its place into each of two different rooms. So can half
// its width, from somewhere in the same gap, with the specks left in.
pub spec fn Gap.is_safe(self, grounds: Grounds, robot_cm: RobotCm) -> Bool {
  :door(route) = @access else return true
  @from != @to
    and @spots.has(@place)
    and leads_into(grounds.cleaned, robot_cm, route.back, @place, @from)
    and leads_into(grounds.cleaned, robot_cm, route.onward, @place, @to)
    and @lets_through(grounds.speckled, half_of(robot_cm))
}

// Its width keeps to its span. It's too narrow if its span is, and only if its width says so.
pub spec fn Gap.is_true_to_span(self, cell_cm: Int, divided: Set<Spot>, robot_cm: Int) -> Bool {
  is_span(@spots, cell_cm, @span_cm)
    and @width_cm <= @span_cm
    and (@width_cm == @span_cm or not any spot in @spots { divided.has(spot) })
    and if @access is :too_narrow { @width_cm < robot_cm } else { robot_cm <= @span_cm }
}

// The robot can't drive from the contact's spot into both of its rooms.
spec fn is_shut(ground: Ground, robot_cm: Int, contact: Contact) -> Bool {
  is_shut_out(ground, robot_cm, contact.spot, contact.from)
    or is_shut_out(ground, robot_cm, contact.spot, contact.to)
}

spec fn Gap.lets_through(self, ground: Ground, disc_cm: Int) -> Bool {
  any spot in @spots {
    not is_shut(ground, disc_cm, Contact { from: @from, to: @to, spot })
  }
}

// The gap spans the robot, which fits through on the cleaned grid. So does half its width with the
// specks left in.
pub spec fn Gap.admits(self, grounds: Grounds, robot_cm: RobotCm) -> Bool {
  robot_cm <= @span_cm
    and @lets_through(grounds.cleaned, robot_cm)
    and @lets_through(grounds.speckled, half_of(robot_cm))
}

// The contact is in this gap, which is a door if it admits the robot.
spec fn Gap.accounts_for(self, grounds: Grounds, robot_cm: RobotCm, contact: Contact) -> Bool {
  @from == contact.from
    and @to == contact.to
    and @spots.has(contact.spot)
    and (@is_door() or not @admits(grounds, robot_cm))
}

// Wherever two rooms touch there's a gap, and it's a door if it admits the robot.
pub spec fn are_complete(gaps: [Gap], grounds: Grounds, robot_cm: RobotCm) -> Bool {
  every contact: Contact {
    if contact.is_in(grounds.cleaned.rooms) {
      any gap in gaps { gap.accounts_for(grounds, robot_cm, contact) }
    }
  }
}

// A divide made the gaps that have any of the `divided` spots.
pub fn find(grounds: Grounds, divided: Set<Spot>, robot_cm: RobotCm) -> List<Gap> {
  claim every gap in result {
    gap.is_true_to_span(grounds.cleaned.cell_cm(), divided, robot_cm)
  }

  claim every gap in result { gap.is_safe(grounds, robot_cm) }
  claim are_complete(result, grounds, robot_cm)

  var gaps = List<Gap>()
  for border in borders.find(grounds.cleaned.rooms) {
    gaps.push(try_border(grounds, divided, robot_cm, border))
  }

  gaps
}

fn try_border(grounds: Grounds, divided: Set<Spot>, robot_cm: RobotCm, border: Border) -> Gap {
  claim result.is_true_to_span(grounds.cleaned.cell_cm(), divided, robot_cm)
  claim result.is_safe(grounds, robot_cm)
  claim every contact: Contact {
    if border.has(contact) and contact.from != contact.to {
      result.accounts_for(grounds, robot_cm, contact)
    }
  }

  (from, to, cell_cm) = (border.from, border.to, grounds.cleaned.cell_cm())
  space = grounds.cleaned.space
  spots = border.spots.sorted_by(spot => -space.floor.square_at(spot))
  (span_cm, is_divided) = (span_of(spots, cell_cm), spots.any(spot => divided.has(spot)))
  width_cm = width_of(span_cm, is_divided, diameter_cm(space.floor.square_at(spots[0]), cell_cm))
  access: Access = if width_cm < robot_cm { :too_narrow } else { :obstructed }
  shut = Gap { from, to, spots, place: spots[0], span_cm, width_cm, access }
  if span_cm < robot_cm { return shut }
  route = find_route(grounds.cleaned, robot_cm, shut) else return shut

  // The search is proved too. This keeps a door safe even if a later one isn't.
  place = route.back[0]
  if from == to
      or not can_drive(grounds.cleaned, robot_cm, route.back, place, from)
      or not can_drive(grounds.cleaned, robot_cm, route.onward, place, to) {
    return shut
  }

  if find_route(grounds.speckled, half_of(robot_cm), shut) is none {
    return Gap { ..shut, access: :swept }
  }

  tightest =
    route.spots().map(spot => space.floor.square_at(spot)).min() else panic("a route has spots")
  door_cm = width_of(span_cm, is_divided, diameter_cm(tightest, cell_cm))
  Gap { ..shut, place, width_cm: door_cm, access: :door(route) }
}

// A divide may cross open floor, where the clear space round it says nothing of its width.
fn width_of(span_cm: Int, is_divided: Bool, clear_cm: Int) -> Int {
  if is_divided { span_cm } else { min(span_cm, clear_cm) }
}

// The widest robot, of those that are narrower than `robot_cm`, for which this would be a door.
pub fn Gap.widest_robot(self, grounds: Grounds, robot_cm: RobotCm) -> RobotCm? {
  claim if result is some(widest) { widest < robot_cm and @admits(grounds, widest) }
  claim every other: RobotCm {
    if other < robot_cm and @admits(grounds, other) { result is some(widest) and other <= widest }
  }

  // No robot from `high` up gets through, and every one under `low` does.
  var low = least_robot_cm, high: Int = robot_cm
  while low < high {
    invariant least_robot_cm <= low <= high <= robot_cm

    tried: RobotCm = (low + high) / 2
    if tried <= @span_cm
        and find_route(grounds.cleaned, tried, self) is not none
        and find_route(grounds.speckled, half_of(tried), self) is not none {
      low = tried + 1
    } else {
      // Whichever test this robot fails, every wider one fails too.
      prove every other: RobotCm {
        if tried <= other { not @admits(grounds, other) }
      } by {
        // There's a step for each of the two tests.
        @lets_narrower_through(grounds.cleaned, other, tried)
        @lets_narrower_through(grounds.speckled, half_of(other), half_of(tried))
      }

      high = tried
    }
  }

  RobotCm.of(low - 1)
}

proof fn Gap.lets_narrower_through(self, ground: Ground, wide_cm: DiscCm, narrow_cm: DiscCm) {
  claim if narrow_cm <= wide_cm and @lets_through(ground, wide_cm) {
    @lets_through(ground, narrow_cm)
  }

  // A spot may be shut on either side.
  prove every spot in @spots {
    if narrow_cm <= wide_cm and is_shut(ground, narrow_cm, Contact { from: @from, to: @to, spot }) {
      is_shut(ground, wide_cm, Contact { from: @from, to: @to, spot })
    }
  } by {
    shuts_out_wider(ground, narrow_cm, wide_cm, spot, @from)
    shuts_out_wider(ground, narrow_cm, wide_cm, spot, @to)  // The other side is just the same.
  }
}

// Tries each spot of the gap in turn as the place to cross.
fn find_route(ground: Ground, robot_cm: DiscCm, gap: Gap) -> Route? {
  claim (result is not none) == gap.lets_through(ground, robot_cm)
  claim if result is some(route) {
    leads_into(ground, robot_cm, route.back, route.back[0], gap.from)
      and leads_into(ground, robot_cm, route.onward, route.back[0], gap.to)
      and gap.spots.has(route.back[0])
  }

  var dead_ends = Set<Spot>()
  for spot in gap.spots {
    invariant every tried in dead_ends {
      is_shut(ground, robot_cm, Contact { from: gap.from, to: gap.to, spot: tried })
    }

    if dead_ends.has(spot) { continue }
    back = way_into(ground, robot_cm, spot, gap.from, edit dead_ends) else continue
    onward = way_into(ground, robot_cm, spot, gap.to, edit dead_ends) else continue
    return Route { back, onward }
  }

  none
}

// Each spot that a search has found, with the one that it came from. The start comes from itself.
type Trail = Map<Spot, Spot>

spec fn leads_back(trail: Trail, ground: Ground, robot_cm: Int, start: Spot, room: Int) -> Bool {
  every spot, earlier in trail {
    is_over(ground, spot, room)
      and trail.has(earlier)
      and are_adjacent(spot, earlier)
      and if spot == earlier { spot == start } else { stands_in(ground, robot_cm, earlier, none) }
  }
}

// The robot hasn't entered the room here, and wherever it could go next has been found.
spec fn is_spent(trail: Trail, ground: Ground, robot_cm: Int, spot: Spot, room: Int) -> Bool {
  not stands_in(ground, robot_cm, spot, none)
    or (not has_entered(ground, robot_cm, spot, room) and every next: Spot {
      if are_adjacent(spot, next) and is_over(ground, next, room) { trail.has(next) }
    })
}

// No way can leave a trail whose spots are all spent, so none gets into the room.
proof fn goes_nowhere(trail: Trail, ground: Ground, robot_cm: Int, way: [Spot], room: Int) {
  require every spot, _ in trail { is_spent(trail, ground, robot_cm, spot, room) }
  claim if way.size > 0 and trail.has(way[0]) {
    not leads_into(ground, robot_cm, way, way[0], room)
  }

  if way.size > 1 { goes_nowhere(trail, ground, robot_cm, way[1..], room) }
}

// A way from `start` to where the robot has entered the room. The search always goes on from
// the roomiest spot, so it finds the widest way. If there's none, all that it tried are dead ends.
fn way_into(
  ground: Ground,
  robot_cm: DiscCm,
  start: Spot,
  room: Int,
  edit dead_ends: Set<Spot>,
) -> List<Spot>? {
  claim if result is some(way) {
    leads_into(ground, robot_cm, way, start, room)
  } else {
    is_shut_out(ground, robot_cm, start, room)
  }

  claim every spot in dead_ends {
    (old dead_ends).has(spot) or is_shut_out(ground, robot_cm, spot, room)
  }

  if not touches(ground, start, room) { return none }
  var trail = Trail(), waiting = Heap<(Int, Int, Spot)>()
  trail[start] = start
  waiting.push((ground.space.floor.square_at(start), 0, start), is_roomier)
  while waiting.pop(is_roomier) is some((_, _, spot)) {
    invariant trail.has(start) and leads_back(trail, ground, robot_cm, start, room)
    invariant every entry in waiting.items() { trail.has(entry.2) }
    invariant every found, _ in trail {
      is_spent(trail, ground, robot_cm, found, room)
        or any entry in waiting.items() { entry.2 == found }
    }

    if not can_stand(ground, robot_cm, spot, none) { continue }
    if is_in(ground, robot_cm, spot, room) { return trace_back(trail, spot) }
    for done, step in side_steps {
      invariant trail.has(start)
        and trail.has(spot)
        and leads_back(trail, ground, robot_cm, start, room)
      invariant every entry in waiting.items() { trail.has(entry.2) }
      invariant every found, _ in trail {
        found == spot
          or is_spent(trail, ground, robot_cm, found, room)
          or any entry in waiting.items() { entry.2 == found }
      }

      invariant every next: Spot {
        every tried in side_steps[..done] {
          if next.x == spot.x + tried.dx
              and next.y == spot.y + tried.dy
              and is_over(ground, next, room) {
            trail.has(next)
          }
        }
      }

      next = Spot { x: spot.x + step.dx, y: spot.y + step.dy }
      if trail.has(next) or not touches(ground, next, room) { continue }
      trail[next] = spot
      waiting.push((ground.space.floor.square_at(next), trail.size, next), is_roomier)
    }
  }

  prove every way: [Spot] {
    if way.size > 0 and trail.has(way[0]) { not leads_into(ground, robot_cm, way, way[0], room) }
  } by {
    goes_nowhere(trail, ground, robot_cm, way, room)
  }

  for spot, _ in trail { dead_ends.add(spot) }
  none
}

// Of two that are equally roomy, the one that was found first goes first.
fn is_roomier(a: (Int, Int, Spot), b: (Int, Int, Spot)) -> Bool {
  a.0 > b.0 or (a.0 == b.0 and a.1 < b.1)
}

// The way from the trail's start to `end`.
fn trace_back(trail: Trail, end: Spot) -> List<Spot> {
  proved require trail.has(end) and every _, earlier in trail { trail.has(earlier) }
  claim result.size > 0 and result[result.size - 1] == end and trail.get(result[0]) == result[0]
  claim every i in 1..result.size {
    trail.get(result[i]) == result[i - 1] and result[i] != result[i - 1]
  }

  var way: List<Spot> = [end], at = end
  while trail.get(at) is some(earlier) and earlier != at {
    invariant way.size > 0 and way[0] == end and way[way.size - 1] == at and trail.has(at)
    invariant every i in 1..way.size { trail.get(way[i - 1]) == way[i] and way[i] != way[i - 1] }

    way.push(earlier)
    at = earlier
  }

  way.reversed()
}
