// Searches for a route by which a disc can drive through a gap, from one room into the other.
import ./borders { Contact }
import ./gaps { Gap, Route, is_shut }
import ./ground { Ground }
import ./robot {
  DiscCm, are_adjacent, can_stand, has_entered, is_in, is_over, is_shut_out, leads_into, stands_in,
  touches,
}
import ./shape { side_steps }
import ./spots { Spot }

// Tries each spot of the gap in turn as the place to cross.
pub fn find(ground: Ground, robot_cm: DiscCm, gap: Gap) -> Route? {
  claim (result is not none) == gap.lets_through(ground, robot_cm)
  claim if result is some(route) {
    leads_into(ground, robot_cm, route.back, route.back[0], gap.from)
      and leads_into(ground, robot_cm, route.onward, route.back[0], gap.to)
      and gap.spots.has(route.back[0])
  }

  var dead_ends = Set<Spot>()
  for spot in gap.spots {
    invariant every tried in dead_ends {
      is_shut(ground, robot_cm, Contact { from: gap.from, to: gap.to, spot: tried })
    }

    if dead_ends.has(spot) { continue }
    back = way_into(ground, robot_cm, spot, gap.from, edit dead_ends) else continue
    onward = way_into(ground, robot_cm, spot, gap.to, edit dead_ends) else continue
    return Route { back, onward }
  }

  none
}

// Each spot that a search has found, with the one that it came from. The start comes from itself.
type CameFrom = Map<Spot, Spot>

spec fn leads_back(
  came_from: CameFrom,
  ground: Ground,
  robot_cm: Int,
  start: Spot,
  room: Int,
) -> Bool {
  every spot, earlier in came_from {
    is_over(ground, spot, room)
      and came_from.has(earlier)
      and are_adjacent(spot, earlier)
      and if spot == earlier { spot == start } else { stands_in(ground, robot_cm, earlier, none) }
  }
}

// The robot hasn't entered the room here, and wherever it could go next has been found.
spec fn is_spent(
  came_from: CameFrom,
  ground: Ground,
  robot_cm: Int,
  spot: Spot,
  room: Int,
) -> Bool {
  not stands_in(ground, robot_cm, spot, none)
    or (not has_entered(ground, robot_cm, spot, room) and every next: Spot {
      if are_adjacent(spot, next) and is_over(ground, next, room) { came_from.has(next) }
    })
}

// If the spots that were found are all spent, no way can leave them, so none gets into the room.
proof fn goes_nowhere(came_from: CameFrom, ground: Ground, robot_cm: Int, way: [Spot], room: Int) {
  require every spot, _ in came_from { is_spent(came_from, ground, robot_cm, spot, room) }
  claim if way.size > 0 and came_from.has(way[0]) {
    not leads_into(ground, robot_cm, way, way[0], room)
  }

  if way.size > 1 { goes_nowhere(came_from, ground, robot_cm, way[1..], room) }
}

// A way from `start` to where the robot has entered the room. The search always goes on from
// the roomiest spot, so it finds the widest way. If there's none, all that it tried are dead ends.
fn way_into(
  ground: Ground,
  robot_cm: DiscCm,
  start: Spot,
  room: Int,
  edit dead_ends: Set<Spot>,
) -> List<Spot>? {
  claim if result is some(way) {
    leads_into(ground, robot_cm, way, start, room)
  } else {
    is_shut_out(ground, robot_cm, start, room)
  }

  claim every spot in dead_ends {
    (old dead_ends).has(spot) or is_shut_out(ground, robot_cm, spot, room)
  }

  if not touches(ground, start, room) { return none }
  var came_from = CameFrom(), waiting = Heap<(Int, Int, Spot)>()
  came_from[start] = start
  waiting.push((ground.space.floor.square_at(start), 0, start), is_roomier)
  while waiting.pop(is_roomier) is some((_, _, spot)) {
    invariant came_from.has(start) and leads_back(came_from, ground, robot_cm, start, room)
    invariant every entry in waiting.items() { came_from.has(entry.2) }
    invariant every found, _ in came_from {
      is_spent(came_from, ground, robot_cm, found, room)
        or any entry in waiting.items() { entry.2 == found }
    }

    if not can_stand(ground, robot_cm, spot, none) { continue }
    if is_in(ground, robot_cm, spot, room) { return trace_back(came_from, spot) }
    for done, step in side_steps {
      invariant came_from.has(start)
        and came_from.has(spot)
        and leads_back(came_from, ground, robot_cm, start, room)
      invariant every entry in waiting.items() { came_from.has(entry.2) }
      invariant every found, _ in came_from {
        found == spot
          or is_spent(came_from, ground, robot_cm, found, room)
          or any entry in waiting.items() { entry.2 == found }
      }

      invariant every next: Spot {
        every tried in side_steps[..done] {
          if next.x == spot.x + tried.dx
              and next.y == spot.y + tried.dy
              and is_over(ground, next, room) {
            came_from.has(next)
          }
        }
      }

      next = spot.neighbor(step)
      if came_from.has(next) or not touches(ground, next, room) { continue }
      came_from[next] = spot
      waiting.push((ground.space.floor.square_at(next), came_from.size, next), is_roomier)
    }
  }

  prove every way: [Spot] {
    if way.size > 0 and came_from.has(way[0]) {
      not leads_into(ground, robot_cm, way, way[0], room)
    }
  } by {
    goes_nowhere(came_from, ground, robot_cm, way, room)
  }

  for spot, _ in came_from { dead_ends.add(spot) }
  none
}

// Of two that are equally roomy, the one that was found first goes first.
fn is_roomier(a: (Int, Int, Spot), b: (Int, Int, Spot)) -> Bool {
  a.0 > b.0 or (a.0 == b.0 and a.1 < b.1)
}

// The way from the search's start to `end`.
fn trace_back(came_from: CameFrom, end: Spot) -> List<Spot> {
  proved require came_from.has(end) and every _, earlier in came_from { came_from.has(earlier) }
  claim result.size > 0 and result[result.size - 1] == end and came_from.get(result[0]) == result[0]
  claim every i in 1..result.size {
    came_from.get(result[i]) == result[i - 1] and result[i] != result[i - 1]
  }

  var way: List<Spot> = [end], at = end
  while came_from.get(at) is some(earlier) and earlier != at {
    invariant way.size > 0 and way[0] == end and way[way.size - 1] == at and came_from.has(at)
    invariant every i in 1..way.size {
      came_from.get(way[i - 1]) == way[i] and way[i] != way[i - 1]
    }

    way.push(earlier)
    at = earlier
  }

  way.reversed()
}
