// Measures each border between two rooms, and judges whether it's a door.
import ./borders { Border, Contact }
import ./gaps { Access, Gap, Route, are_complete }
import ./ground { Grounds }
import ./robot { half_of }
import ./routes
import ./settings { RobotCm }
import ./span { span_of }
import ./spots { Spot }

// A divide made the gaps that have any of the `divided` spots.
pub fn find(grounds: Grounds, divided: Set<Spot>, robot_cm: RobotCm) -> List<Gap> {
  claim every gap in result {
    gap.is_true_to_span(grounds.cleaned.cell_cm(), divided, robot_cm)
  }

  claim every gap in result { gap.is_safe(grounds, robot_cm) }
  claim are_complete(result, grounds, robot_cm)

  var found = List<Gap>()
  for border in borders.find(grounds.cleaned.rooms) {
    found.push(try_border(grounds, divided, robot_cm, border))
  }

  found
}

fn try_border(grounds: Grounds, divided: Set<Spot>, robot_cm: RobotCm, border: Border) -> Gap {
  proved require border.from != border.to
  claim result.is_true_to_span(grounds.cleaned.cell_cm(), divided, robot_cm)
  claim result.is_safe(grounds, robot_cm)
  claim every contact: Contact {
    if border.has(contact) { result.accounts_for(grounds, robot_cm, contact) }
  }

  (space, cell_cm) = (grounds.cleaned.space, grounds.cleaned.cell_cm())
  spots = border.spots.sorted_by(spot => -space.floor.square_at(spot))
  (span_cm, is_divided) = (span_of(spots, cell_cm), spots.any(spot => divided.has(spot)))
  width_cm = width_of(span_cm, is_divided, space.floor_cm(spots[0]))
  access: Access = if width_cm < robot_cm { :too_narrow } else { :obstructed }
  shut = Gap { from: border.from, to: border.to, spots, place: spots[0], span_cm, width_cm, access }
  match try_robot(grounds, robot_cm, shut) {
    :stopped => shut
    :stopped_by_specks => Gap { ..shut, access: :swept }
    :through(route) => {
      tightest_cm =
        route.spots().map(spot => space.floor_cm(spot)).min() else panic("a route has spots")
      door_cm = width_of(span_cm, is_divided, tightest_cm)
      Gap { ..shut, place: route.back[0], width_cm: door_cm, access: :door(route) }
    }
  }
}

// A divide may cross open floor, where the clear space round it says nothing of its width.
fn width_of(span_cm: Int, is_divided: Bool, clear_cm: Int) -> Int {
  if is_divided { span_cm } else { min(span_cm, clear_cm) }
}

pub type Trial = through(route: Route) | stopped | stopped_by_specks

// Puts a robot of this width through the tests for a door.
pub fn try_robot(grounds: Grounds, robot_cm: RobotCm, gap: Gap) -> Trial {
  claim (result is :through(_)) == gap.admits(grounds, robot_cm)

  if gap.span_cm < robot_cm { return :stopped }
  route = routes.find(grounds.cleaned, robot_cm, gap) else return :stopped
  is_clear_of_specks = routes.find(grounds.speckled, half_of(robot_cm), gap) is not none
  if is_clear_of_specks { :through(route) } else { :stopped_by_specks }
}
