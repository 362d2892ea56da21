// Drives the robot from its dock to each room that doors lead to. Good doors don't promise that it
// gets there, since furniture may block a room between two of them.
import ./clearance { Spot, diameter_cm }
import ./nearest
import ./plan { Plan }
import ./settings { RobotCm, least_robot_cm }

// `place` is the tightest on the widest way to the room, and `width_cm` is its width. `fitting_cm`
// is the widest robot that would arrive.
pub data Holdup { room: Int, place: Spot, width_cm: Int, fitting_cm: RobotCm? = none }

pub fn holdups(plan: Plan) -> List<Holdup> {
  dock = plan.rooms.floor.dock else return []
  rooms = List.filled_by(plan.details.size, room => room)
  linked = rooms.filter(room => plan.details[room].is_linked and plan.rooms.of(dock) != room)
  if linked.is_empty() { return [] }

  robot_cm = plan.settings.robot_cm
  var tour = Tour(plan, starting_spot(plan, dock, robot_cm), robot_cm, linked)
  missed = linked.filter(room => tour.arrivals_cm[room] < robot_cm)
  var found = missed.map(room => tour.holdup_for(plan, room))

  // A narrower robot may start somewhere else, even behind furniture, so each width gets its turn.
  for tried in reverse least_robot_cm..robot_cm {
    if found.all(holdup => holdup.fitting_cm is not none) { break }
    start = starting_spot(plan, dock, tried)
    if tour.ways_cm[number_of(plan, start)] < tried { tour = Tour(plan, start, tried, missed) }
    for edit holdup in found {
      if holdup.fitting_cm is none and tour.arrivals_cm[holdup.room] >= tried {
        holdup.fitting_cm = tried
      }
    }
  }

  found
}

// The nearest spot to the dock where the robot is wholly inside the dock's room.
fn starting_spot(plan: Plan, dock: Int, robot_cm: RobotCm) -> Spot {
  (shape, room) = (plan.scan.shape, plan.rooms.of(dock))
  middle = (2 * shape.column(dock) + 1, 2 * shape.row(dock) + 1)
  (x, y) = nearest.find((2 * shape.width, 2 * shape.height), middle, (across, down) => {
    plan.rooms.at(across / 2, down / 2) == room
      and within_cm(plan, Spot { x: across, y: down }) >= robot_cm
  }) else panic("a room with a door can hold the robot")

  Spot { x, y }
}

fn floor_cm(plan: Plan, spot: Spot) -> Int {
  diameter_cm(plan.space.floor.square_at(spot), plan.scan.cell_cm)
}

fn within_cm(plan: Plan, spot: Spot) -> Int {
  diameter_cm(plan.space.within.square_at(spot), plan.scan.cell_cm)
}

// Spots are numbered row by row, as cells are.
fn spots_across(plan: Plan) -> Int { 2 * plan.scan.shape.width + 1 }

fn number_of(plan: Plan, spot: Spot) -> Int { spot.y * spots_across(plan) + spot.x }

fn spot_at(plan: Plan, number: Int) -> Spot {
  Spot { x: number % spots_across(plan), y: number / spots_across(plan) }
}

// The widest ways from one start, where none counts as wider than the robot. Each spot has its
// way's width, and the spot before it on that way. Each room has the widest robot that gets into
// it, and the spot where this one would have got in.
data Tour { ways_cm: List<Int>, earlier: List<Int?>, arrivals_cm: List<Int>, ends: List<Int?> }

// It always goes on from the roomiest spot, and stops once it has a way into each wanted room.
fn Tour.new(plan: Plan, start: Spot, robot_cm: RobotCm, wanted: [Int]) -> Tour {
  (across, first) = (spots_across(plan), number_of(plan, start))
  size = across * (2 * plan.scan.shape.height + 1)
  var tour = Tour {
    ways_cm: List.filled(size, 0),
    earlier: List.filled(size, none),
    arrivals_cm: List.filled(plan.details.size, 0),
    ends: List.filled(plan.details.size, none),
  }

  // The spots that are waiting are kept by their widths. None is wider than `widest`.
  var waiting = List.filled(robot_cm + 1, Deque<Int>()), widest: Int = robot_cm
  var left = Set.of(wanted)
  waiting[widest].push_back(first)
  tour.ways_cm[first] = robot_cm
  while widest > 0 and left.size > 0 {
    number = waiting[widest].pop_front() else {
      widest -= 1
      continue
    }

    if tour.enter(plan, number, robot_cm) is some(room) { left.swap_remove(room) }
    for next in [number + 1, number + across, number - 1, number - across] {
      if tour.ways_cm[next] > 0 { continue }
      width_cm = min(floor_cm(plan, spot_at(plan, next)), robot_cm)
      if width_cm == 0 { continue }
      (tour.ways_cm[next], tour.earlier[next]) = (min(tour.ways_cm[number], width_cm), number)
      waiting[width_cm].push_back(next)
      widest = max(widest, width_cm)
    }
  }

  tour
}

// Notes how wide a robot gets into a room at this spot. Returns the room if its way ends here.
fn Tour.enter(edit self, plan: Plan, number: Int, robot_cm: RobotCm) -> Int? {
  spot = spot_at(plan, number)
  room = try plan.rooms.at(spot.x / 2, spot.y / 2)
  if @ends[room] is not none { return none }
  inside_cm = within_cm(plan, spot)
  if inside_cm < plan.space.entries_cm[room] { return none }
  @arrivals_cm[room] = max(@arrivals_cm[room], min(@ways_cm[number], inside_cm))
  if inside_cm < robot_cm { return none }
  @ends[room] = number
  room
}

// Where the way is at its tightest for some distance, the place is in the middle of that.
fn Tour.holdup_for(self, plan: Plan, room: Int) -> Holdup {
  end = @ends[room] else panic("the floor is connected, and a room with a door can hold the robot")
  var tightest = List<Spot>(), at: Int? = end
  while at is some(number) and @ways_cm[number] == @ways_cm[end] {
    spot = spot_at(plan, number)
    if floor_cm(plan, spot) == @ways_cm[end] { tightest.push(spot) }
    at = @earlier[number]
  }

  Holdup { room, place: tightest[tightest.size / 2], width_cm: @ways_cm[end] }
}
