// The sliders that adjust the settings.
import ./plan { Plan }
import ./stage { Stage }
import ./study { Study }

pub table Knob | stage: Stage | label: Str          | least: F64 | most: F64 | step: F64 {
  cell         | :scan        | "Cell size"         | 2.0        | 50.0      | 1.0
  speck        | :speckles    | "Largest speck"     | 0.0        | 30.0      | 1.0
  crack        | :speckles    | "Widest crack"      | 0.0        | 15.0      | 1.0
  angle        | :direction   | "Wall angle"        | -45.0      | 45.0      | 0.1
  furniture    | :furniture   | "Longest furniture" | 0.0        | 400.0     | 5.0
  doorway      | :passages    | "Widest doorway"    | 0.0        | 250.0     | 5.0
  widening     | :passages    | "Least widening"    | 0.0        | 150.0     | 5.0
  smallest     | :passages    | "Smallest room"     | 0.0        | 6.0       | 0.1
  robot        | :rooms       | "Robot width"       | 20.0       | 100.0     | 1.0
  tolerance    | :rooms       | "Straightening"     | 0.0        | 25.0      | 1.0
}

pub table hint(knob: Knob) -> Str {
  :cell      => "How much floor one cell stands for."
  :speck     => "Too high, and chair legs go with the dust."
  :crack     => "Floor that's this narrow between two obstacles becomes wall."
  :angle     => "Drag this to overrule the angle that was found."
  :furniture => "An island that's longer than this counts as a wall."
  :doorway   => "A wider passage is left open."
  :widening  => "How much wider the floor has to get on both sides of a cut."
  :smallest  => "A smaller piece joins its neighbor."
  :robot     => "An opening is a door only if this fits through, and half of it does with the specks left in."
  :tolerance => "How far a wall may wander and still be drawn as one line."
}

pub fn Knob.value(self, plan: Plan) -> F64 {
  settings = plan.settings
  match self {
    :cell => F64(plan.scan.cell_cm)
    :speck => F64(settings.speck_cells)
    :crack => F64(settings.crack_cm)
    :angle => plan.degrees
    :furniture => F64(settings.furniture_cm)
    :doorway => F64(settings.doorway_cm)
    :widening => F64(settings.widening_percent)
    :smallest => settings.smallest_room_m2
    :robot => F64(settings.robot_cm)
    :tolerance => F64(settings.tolerance_cm)
  }
}

pub fn Knob.reading(self, value: F64) -> Text {
  match self {
    :speck => value.to_int_clamped().with_noun("cell", "cells")
    :angle => "{value.to_fixed(1)}°"
    :widening => "{value}%"
    :smallest => "{value.to_fixed(1)} m²"
    else => "{value} cm"
  }
}

pub fn Knob.turn(self, edit study: Study, to: F64) {
  claim study.home.grid.cells == old study.home.grid.cells

  if to.is_nan() { return }
  value = to.clamp(@least, @most).round_to(1)
  whole = value.round().to_int_clamped()
  match self {
    :cell => study.home.grid.cell_cm = whole
    :speck => study.settings.speck_cells = whole
    :crack => study.settings.crack_cm = whole
    :angle => study.settings.wall_degrees = value
    :furniture => study.settings.furniture_cm = whole
    :doorway => study.settings.doorway_cm = whole
    :widening => study.settings.widening_percent = whole
    :smallest => study.settings.smallest_room_m2 = value
    :robot => study.settings.robot_cm = whole
    :tolerance => study.settings.tolerance_cm = whole
  }
}
