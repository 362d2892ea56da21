import ./helpers { grid_of }
import ./home { Home }
import ./plan { convert }
import ./settings { Settings }

test "each knob turns to both of its ends, and moves no other" {
  (knob, is_up) = (Knob.all[each(0..Knob.all.size)], each(false, true))
  home = Home { grid: grid_of(["...", "..."]) }
  var study = Study { home }
  knob.turn(edit study, if is_up { 1000.0 } else { -1000.0 })
  (before, after) = (convert(home, Settings {}), convert(study.home, study.settings))
  expect knob.value(after) == if is_up { knob.most } else { knob.least }
  expect Knob.all.all(other => other == knob or other.value(after) == other.value(before))
}
