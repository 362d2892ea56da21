// Searches for the robot width to offer where an opening is no door.
import ./doors { try_robot }
import ./gaps { Gap }
import ./ground { Grounds }
import ./openings { Opening }
import ./robot { half_of }
import ./settings { RobotCm, least_robot_cm }

// The widest robot, of those that are narrower than `robot_cm`, for which the opening would be a
// door.
pub fn widest_robot(opening: Opening, grounds: Grounds, robot_cm: RobotCm) -> RobotCm? {
  claim if result is some(widest) {
    widest < robot_cm and any gap in opening.gaps { gap.admits(grounds, widest) }
  }

  claim every gap in opening.gaps {
    every other: RobotCm {
      if other < robot_cm and gap.admits(grounds, other) {
        result is some(widest) and other <= widest
      }
    }
  }

  opening.gaps.filter_map(gap => widest_through(gap, grounds, robot_cm)).max()
}

// The same for one gap. Each try halves the range of widths that are left.
fn widest_through(gap: Gap, grounds: Grounds, robot_cm: RobotCm) -> RobotCm? {
  claim if result is some(widest) { widest < robot_cm and gap.admits(grounds, widest) }
  claim every other: RobotCm {
    if other < robot_cm and gap.admits(grounds, other) {
      result is some(widest) and other <= widest
    }
  }

  // No robot from `high` up gets through, and every one under `low` does.
  var low = least_robot_cm, high: Int = robot_cm
  while low < high {
    invariant least_robot_cm <= low <= high <= robot_cm

    tried: RobotCm = (low + high) / 2
    if try_robot(grounds, tried, gap) is :through(_) {
      low = tried + 1
    } else {
      // Whichever test this robot fails, every wider one fails too.
      prove every other: RobotCm {
        if tried <= other { not gap.admits(grounds, other) }
      } by {
        // There's a step for each of the two tests.
        gap.lets_narrower_through(grounds.cleaned, other, tried)
        gap.lets_narrower_through(grounds.speckled, half_of(other), half_of(tried))
      }

      high = tried
    }
  }

  RobotCm.of(low - 1)
}
