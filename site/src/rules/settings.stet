// What an engineer can adjust, in the order of the stages.
import json { Json }

pub type SpeckCells = Int where 0 <= it <= 30

// The widest crack is narrower than the smallest robot, so the robot never drives over one. That's
// proved in kept_floor.stet, whose proof would fail if these limits overlapped.
pub type CrackCm = Int where 0 <= it <= 15

pub type Degrees = F64 where -45.0 <= it <= 45.0
pub type FurnitureCm = Int where 0 <= it <= 400
pub type DoorwayCm = Int where 0 <= it <= 250
pub type Percent = Int where 0 <= it <= 150
pub type RoomArea = F64 where 0.0 <= it <= 6.0
pub type ToleranceCm = Int where 0 <= it <= 25
pub type RobotCm = Int where 20 <= it <= 100

pub const least_robot_cm = 20

pub data Settings {
  speck_cells: SpeckCells = 4,
  crack_cm: CrackCm = 10,
  wall_degrees: Degrees? = none,  // This overrides the direction that's found.
  furniture_cm: FurnitureCm = 220,
  doorway_cm: DoorwayCm = 100,
  widening_percent: Percent = 25,
  smallest_room_m2: RoomArea = 1.0,
  tolerance_cm: ToleranceCm = 10,
  robot_cm: RobotCm = 35,
}

pub Settings is Json
