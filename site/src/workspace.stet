// The home that's being studied, and the plan that follows from it.
import ./rules/knob { Knob }
import ./rules/plan { convert }
import ./rules/samples { Sample }
import ./rules/settings { Settings }

pub var home = Sample.flat.home()
pub var settings = Settings {}

pub live plan = convert(@home, @settings)

pub fn turn(knob: Knob, to: F64) { knob.turn(edit @settings, to) }

pub fn use_found_angle() { @settings.wall_degrees = none }

pub fn reset_settings() { @settings = Settings {} }
