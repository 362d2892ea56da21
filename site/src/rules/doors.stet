// Measures each border between two rooms, and judges whether it's a door.
import ./borders { Border, Contact }
import ./clearance { Spot, diameter_cm }
import ./gaps { Access, Gap, are_complete }
import ./ground { Grounds }
import ./robot { can_drive, half_of }
import ./routes
import ./settings { RobotCm }
import ./span { span_of }

// A divide made the gaps that have any of the `divided` spots.
pub fn find(grounds: Grounds, divided: Set<Spot>, robot_cm: RobotCm) -> List<Gap> {
  claim every gap in result {
    gap.is_true_to_span(grounds.cleaned.cell_cm(), divided, robot_cm)
  }

  claim every gap in result { gap.is_safe(grounds, robot_cm) }
  claim are_complete(result, grounds, robot_cm)

  var found = List<Gap>()
  for border in borders.find(grounds.cleaned.rooms) {
    found.push(try_border(grounds, divided, robot_cm, border))
  }

  found
}

fn try_border(grounds: Grounds, divided: Set<Spot>, robot_cm: RobotCm, border: Border) -> Gap {
  claim result.is_true_to_span(grounds.cleaned.cell_cm(), divided, robot_cm)
  claim result.is_safe(grounds, robot_cm)
  claim every contact: Contact {
    if border.has(contact) and contact.from != contact.to {
      result.accounts_for(grounds, robot_cm, contact)
    }
  }

  (from, to, cell_cm) = (border.from, border.to, grounds.cleaned.cell_cm())
  space = grounds.cleaned.space
  spots = border.spots.sorted_by(spot => -space.floor.square_at(spot))
  (span_cm, is_divided) = (span_of(spots, cell_cm), spots.any(spot => divided.has(spot)))
  width_cm = width_of(span_cm, is_divided, diameter_cm(space.floor.square_at(spots[0]), cell_cm))
  access: Access = if width_cm < robot_cm { :too_narrow } else { :obstructed }
  shut = Gap { from, to, spots, place: spots[0], span_cm, width_cm, access }
  if span_cm < robot_cm { return shut }
  route = routes.find(grounds.cleaned, robot_cm, shut) else return shut

  // The search is proved too. This keeps a door safe even if a later one isn't.
  place = route.back[0]
  if from == to
      or not can_drive(grounds.cleaned, robot_cm, route.back, place, from)
      or not can_drive(grounds.cleaned, robot_cm, route.onward, place, to) {
    return shut
  }

  if routes.find(grounds.speckled, half_of(robot_cm), shut) is none {
    return Gap { ..shut, access: :swept }
  }

  tightest =
    route.spots().map(spot => space.floor.square_at(spot)).min() else panic("a route has spots")
  door_cm = width_of(span_cm, is_divided, diameter_cm(tightest, cell_cm))
  Gap { ..shut, place, width_cm: door_cm, access: :door(route) }
}

// A divide may cross open floor, where the clear space round it says nothing of its width.
fn width_of(span_cm: Int, is_divided: Bool, clear_cm: Int) -> Int {
  if is_divided { span_cm } else { min(span_cm, clear_cm) }
}
