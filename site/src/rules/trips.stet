// Drives the robot from its dock to each room that doors lead to. Good doors don't promise that it
// gets there, since furniture may block a room between two of them.
import ./nearest
import ./plan { Plan }
import ./settings { RobotCm, least_robot_cm }
import ./spots { Spot, SpotShape, middle_of }

// `place` is the tightest on the widest way to the room, and `width_cm` is its width. `fitting_cm`
// is the widest robot that would arrive.
pub data Holdup { room: Int, place: Spot, width_cm: Int, fitting_cm: RobotCm? = none }

pub fn holdups(plan: Plan) -> List<Holdup> {
  dock = plan.rooms.floor.dock else return []
  rooms = List.filled_by(plan.details.size, room => room)
  linked = rooms.filter(room => plan.details[room].is_linked and plan.rooms.of(dock) != room)
  if linked.is_empty() { return [] }

  robot_cm = plan.settings.robot_cm
  var tour = Tour(plan, starting_spot(plan, dock, robot_cm), robot_cm, linked)
  missed = linked.filter(room => tour.arrivals[room].widest_cm < robot_cm)
  var found = missed.map(room => tour.holdup_for(plan, room))

  // A narrower robot may start somewhere else, even behind furniture, so each width gets its turn.
  for tried in reverse least_robot_cm..robot_cm {
    if found.all(holdup => holdup.fitting_cm is not none) { break }
    start = starting_spot(plan, dock, tried)
    if tour.width_to(start) < tried { tour = Tour(plan, start, tried, missed) }
    for edit holdup in found {
      if holdup.fitting_cm is none and tour.arrivals[holdup.room].widest_cm >= tried {
        holdup.fitting_cm = tried
      }
    }
  }

  found
}

// The nearest spot to the dock where the robot is wholly inside the dock's room.
fn starting_spot(plan: Plan, dock: Int, robot_cm: RobotCm) -> Spot {
  (shape, room) = (plan.scan.shape, plan.rooms.of(dock))
  (spots, middle) = (SpotShape(shape), middle_of(shape.column(dock), shape.row(dock)))
  (x, y) = nearest.find((spots.width, spots.height), (middle.x, middle.y), (across, down) => {
    spot = Spot { x: across, y: down }
    room_under(plan, spot) == room and plan.space.within_cm(spot) >= robot_cm
  }) else panic("a room with a door can hold the robot")

  Spot { x, y }
}

fn room_under(plan: Plan, spot: Spot) -> Int? { plan.rooms.at(spot.column(), spot.row()) }

// For each spot, by its number, how wide the widest way to it is, and the spot before it on that
// way. One that has no way yet has a width of 0. A record for each spot would be much slower.
data Ways { widths_cm: List<Int>, earlier: List<Int?> }

// The widest robot that gets into a room, and the number of the spot where the tour's own robot
// would have got in.
data Arrival { widest_cm: Int = 0, end: Int? = none }

// The widest ways from one start, where none counts as wider than the robot, and an arrival for
// each room.
data Tour { spots: SpotShape, ways: Ways, arrivals: List<Arrival> }

// It always goes on from the roomiest spot, and stops once it has a way into each wanted room.
fn Tour.new(plan: Plan, start: Spot, robot_cm: RobotCm, wanted: [Int]) -> Tour {
  spots = SpotShape(plan.scan.shape)
  var tour = Tour {
    spots,
    ways: Ways {
      widths_cm: List.filled(spots.size(), 0),
      earlier: List.filled(spots.size(), none),
    },
    arrivals: List.filled(plan.details.size, Arrival {}),
  }

  // The spots that are waiting are kept by their widths. None is wider than `widest`.
  var waiting = List.filled(robot_cm + 1, Deque<Int>()), widest: Int = robot_cm
  var left = Set.of(wanted)
  waiting[widest].push_back(spots.number_of(start))
  tour.ways.widths_cm[spots.number_of(start)] = robot_cm
  while widest > 0 and left.size > 0 {
    number = waiting[widest].pop_front() else {
      widest -= 1
      continue
    }

    if tour.enter(plan, number, robot_cm) is some(room) { left.swap_remove(room) }

    // A spot on the grid's edge has no width, so it never waits. That keeps `next` on the grid.
    edit ways = tour.ways
    for next in spots.numbers_round(number) {
      if ways.widths_cm[next] > 0 { continue }
      width_cm = min(plan.space.floor_cm(spots.spot_at(next)), robot_cm)
      if width_cm == 0 { continue }
      ways.widths_cm[next] = min(ways.widths_cm[number], width_cm)
      ways.earlier[next] = number
      waiting[width_cm].push_back(next)
      widest = max(widest, width_cm)
    }
  }

  tour
}

fn Tour.width_to(self, spot: Spot) -> Int { @ways.widths_cm[@spots.number_of(spot)] }

// Notes how wide a robot gets into a room at this spot. Returns the room if its way ends here.
fn Tour.enter(edit self, plan: Plan, number: Int, robot_cm: RobotCm) -> Int? {
  spot = @spots.spot_at(number)
  room = try room_under(plan, spot)
  edit arrival = @arrivals[room]
  if arrival.end is not none { return none }
  inside_cm = plan.space.within_cm(spot)
  if inside_cm < plan.space.entries_cm[room] { return none }
  arrival.widest_cm = max(arrival.widest_cm, min(@ways.widths_cm[number], inside_cm))
  if inside_cm < robot_cm { return none }
  arrival.end = number
  room
}

// Where the way is at its tightest for some distance, the place is in the middle of that.
fn Tour.holdup_for(self, plan: Plan, room: Int) -> Holdup {
  end = @arrivals[room].end
    else panic("the floor is connected, and a room with a door can hold the robot")
  width_cm = @ways.widths_cm[end]
  var tightest = List<Spot>(), at: Int? = end
  while at is some(number) and @ways.widths_cm[number] == width_cm {
    spot = @spots.spot_at(number)
    if plan.space.floor_cm(spot) == width_cm { tightest.push(spot) }
    at = @ways.earlier[number]
  }

  Holdup { room, place: tightest[tightest.size / 2], width_cm }
}
