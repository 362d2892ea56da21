// Finds where two rooms meet, and whether the robot can get through there.
import ./borders { Border }
import ./clearance { Clearance, Spot, diameter_cm }
import ./point { Point }
import ./robot { can_drive, can_stand, leads_into, touches }
import ./rooms { Rooms }
import ./settings { RobotCm }
import ./shape { side_steps }

// Both ways start at the door. One leads back into the room `from`, and the other on into `to`.
pub data Route { back: List<Spot>, onward: List<Spot> }

// All of the route, from one room to the other.
pub fn Route.spots(self) -> List<Spot> { @back.reversed() + @onward[1..] }

// An opening is `obstructed` if it's wide enough itself, but there's no space to go on past it.
pub type Access = door(route: Route) | too_narrow | obstructed

// A door's place is where its route crosses the border, and its width is that of the tightest spot
// on the route. Any other opening is placed and measured where the border is widest.
pub data Opening { from: Int, to: Int, place: Spot, width_cm: Int, access: Access }

pub fn Opening.middle(self) -> Point { @place.point() }

pub fn Opening.is_door(self) -> Bool { @access is :door(_) }

// Returns none if the opening isn't one of this room's.
pub fn Opening.other_side(self, room: Int) -> Int? {
  if room == @from { @to } else if room == @to { @from } else { none }
}

// If it's a door, the robot can drive from its place into each of two different rooms.
pub spec fn Opening.is_safe(self, rooms: Rooms, robot_cm: Int) -> Bool {
  :door(route) = @access else return true
  @from != @to
    and leads_into(rooms, robot_cm, route.back, @place, @from)
    and leads_into(rooms, robot_cm, route.onward, @place, @to)
}

pub fn find(rooms: Rooms, robot_cm: RobotCm) -> List<Opening> {
  claim every opening in result { opening.is_safe(rooms, robot_cm) }

  space = clearance.measure(rooms.floor.grid.shape, cell => rooms.of(cell) is none)
  var openings = List<Opening>()
  for border in borders.find(rooms) { openings.push(try_border(rooms, space, robot_cm, border)) }
  openings
}

fn try_border(rooms: Rooms, space: Clearance, robot_cm: RobotCm, border: Border) -> Opening {
  claim result.is_safe(rooms, robot_cm)

  (from, to, cell_cm) = (border.from, border.to, rooms.floor.grid.cell_cm)
  spots = border.spots.sorted_by(spot => -space.square_at(spot))
  if find_route(rooms, space, robot_cm, border, spots) is some(route) {
    place = route.back[0]
    if from != to
        and can_drive(rooms, robot_cm, route.back, place, from)
        and can_drive(rooms, robot_cm, route.onward, place, to) {
      tightest =
        route.spots().map(spot => space.square_at(spot)).min() else panic("a route has spots")
      width_cm = diameter_cm(tightest, cell_cm)
      return Opening { from, to, place, width_cm, access: :door(route) }
    }
  }

  width_cm = diameter_cm(space.square_at(spots[0]), cell_cm)
  Opening {
    from,
    to,
    place: spots[0],
    width_cm,
    access: if width_cm < robot_cm { :too_narrow } else { :obstructed },
  }
}

// Tries each spot of the border in turn as the place to cross.
fn find_route(
  rooms: Rooms,
  space: Clearance,
  robot_cm: RobotCm,
  border: Border,
  spots: [Spot],
) -> Route? {
  var dead_ends = Set<Spot>()
  for spot in spots {
    if dead_ends.has(spot) { continue }
    if diameter_cm(space.square_at(spot), rooms.floor.grid.cell_cm) < robot_cm { return none }
    back = way_into(rooms, space, robot_cm, spot, border.from, edit dead_ends) else continue
    onward = way_into(rooms, space, robot_cm, spot, border.to, edit dead_ends) else continue
    return Route { back, onward }
  }

  none
}

// A way from `start` to where the robot is wholly inside the room. The search always goes on
// from the roomiest spot, so it finds the widest way. If there's none, all that it tried are dead
// ends.
fn way_into(
  rooms: Rooms,
  space: Clearance,
  robot_cm: RobotCm,
  start: Spot,
  room: Int,
  edit dead_ends: Set<Spot>,
) -> List<Spot>? {
  var came_from = Map<Spot, Spot>(), waiting = Heap<(Int, Int, Spot)>()
  came_from[start] = start
  waiting.push((space.square_at(start), 0, start), is_roomier)
  while waiting.pop(is_roomier) is some((_, _, spot)) {
    if can_stand(rooms, robot_cm, spot, room) { return trace_back(came_from, spot) }
    for step in side_steps {
      next = Spot { x: spot.x + step.dx, y: spot.y + step.dy }
      if came_from.has(next) or not touches(rooms, next, room) { continue }
      if diameter_cm(space.square_at(next), rooms.floor.grid.cell_cm) < robot_cm { continue }
      came_from[next] = spot
      waiting.push((space.square_at(next), came_from.size, next), is_roomier)
    }
  }

  for spot, _ in came_from { dead_ends.add(spot) }
  none
}

// Of two that are equally roomy, the one that was found first goes first.
fn is_roomier(a: (Int, Int, Spot), b: (Int, Int, Spot)) -> Bool {
  a.0 > b.0 or (a.0 == b.0 and a.1 < b.1)
}

fn trace_back(came_from: Map<Spot, Spot>, end: Spot) -> List<Spot> {
  var way: List<Spot> = [end], at = end
  while came_from.get(at) is some(earlier) and earlier != at {
    way.push(earlier)
    at = earlier
  }

  way.reversed()
}
