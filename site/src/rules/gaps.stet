// A gap is an unbroken stretch of border between two rooms. This says when one is a door.
import ./borders { Contact }
import ./ground { Ground, Grounds }
import ./point { Point }
import ./robot { DiscCm, half_of, is_shut_out, leads_into, shuts_out_wider }
import ./settings { RobotCm }
import ./span { is_span }
import ./spots { Spot }

// Both ways start at the door. One leads back into the room `from`, and the other on into `to`.
pub data Route { back: List<Spot>, onward: List<Spot> }

// All of the route, from one room to the other.
pub fn Route.spots(self) -> List<Spot> { @back.reversed() + @onward[1..] }

// A gap is `obstructed` if it's wide enough itself, but there's no space to go on past it.
// It's `swept` if the robot gets through, but with the specks left in not even half its width does.
pub type Access = door(route: Route) | too_narrow | obstructed | swept

// A door's place is where its route crosses the border, and its width is that of the tightest spot
// on the route. Any other gap is placed and measured where the border is widest. But no gap is
// wider than its span, and one that a divide made is just that wide. `spots` are all of the
// border's, with the roomiest first.
pub data Gap {
  from: Int,
  to: Int,
  spots: List<Spot>,
  place: Spot,
  span_cm: Int,
  width_cm: Int,
  access: Access,
}

pub fn Gap.middle(self) -> Point { @place.point() }

pub fn Gap.is_door(self) -> Bool { @access is :door(_) }

// If it's a door, the robot can drive from its place into each of two different rooms. So can half
// its width, from somewhere in the same gap, with the specks left in.
pub spec fn Gap.is_safe(self, grounds: Grounds, robot_cm: RobotCm) -> Bool {
  :door(route) = @access else return true
  @from != @to
    and @spots.has(@place)
    and leads_into(grounds.cleaned, robot_cm, route.back, @place, @from)
    and leads_into(grounds.cleaned, robot_cm, route.onward, @place, @to)
    and @lets_through(grounds.speckled, half_of(robot_cm))
}

// Its width keeps to its span. It's too narrow if its span is, and only if its width says so.
pub spec fn Gap.is_true_to_span(self, cell_cm: Int, divided: Set<Spot>, robot_cm: Int) -> Bool {
  is_span(@spots, cell_cm, @span_cm)
    and @width_cm <= @span_cm
    and (@width_cm == @span_cm or not any spot in @spots { divided.has(spot) })
    and if @access is :too_narrow { @width_cm < robot_cm } else { robot_cm <= @span_cm }
}

// The robot can't drive from the contact's spot into both of its rooms.
pub spec fn is_shut(ground: Ground, robot_cm: Int, contact: Contact) -> Bool {
  is_shut_out(ground, robot_cm, contact.spot, contact.from)
    or is_shut_out(ground, robot_cm, contact.spot, contact.to)
}

pub spec fn Gap.lets_through(self, ground: Ground, disc_cm: Int) -> Bool {
  any spot in @spots {
    not is_shut(ground, disc_cm, Contact { from: @from, to: @to, spot })
  }
}

// The gap spans the robot, which fits through on the cleaned grid. So does half its width with the
// specks left in.
pub spec fn Gap.admits(self, grounds: Grounds, robot_cm: RobotCm) -> Bool {
  robot_cm <= @span_cm
    and @lets_through(grounds.cleaned, robot_cm)
    and @lets_through(grounds.speckled, half_of(robot_cm))
}

// The contact is in this gap, which is a door if it admits the robot.
pub spec fn Gap.accounts_for(self, grounds: Grounds, robot_cm: RobotCm, contact: Contact) -> Bool {
  @from == contact.from
    and @to == contact.to
    and @spots.has(contact.spot)
    and (@is_door() or not @admits(grounds, robot_cm))
}

// Wherever two rooms touch there's a gap, and it's a door if it admits the robot.
pub spec fn are_complete(gaps: [Gap], grounds: Grounds, robot_cm: RobotCm) -> Bool {
  every contact: Contact {
    if contact.is_in(grounds.cleaned.rooms) {
      any gap in gaps { gap.accounts_for(grounds, robot_cm, contact) }
    }
  }
}

pub proof fn Gap.lets_narrower_through(self, ground: Ground, wide_cm: DiscCm, narrow_cm: DiscCm) {
  claim if narrow_cm <= wide_cm and @lets_through(ground, wide_cm) {
    @lets_through(ground, narrow_cm)
  }

  // A spot may be shut on either side.
  prove every spot in @spots {
    if narrow_cm <= wide_cm and is_shut(ground, narrow_cm, Contact { from: @from, to: @to, spot }) {
      is_shut(ground, wide_cm, Contact { from: @from, to: @to, spot })
    }
  } by {
    shuts_out_wider(ground, narrow_cm, wide_cm, spot, @from)
    shuts_out_wider(ground, narrow_cm, wide_cm, spot, @to)  // The other side is just the same.
  }
}
