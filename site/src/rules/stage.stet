// The stages as the page presents them.
import ./cleanup { Change, change_between }
import ./correction { Correction }
import ./passages { Verdict }
import ./plan { Plan }

pub table Stage | title: Str {
  scan          | "Scan"
  speckles      | "Speckles"
  direction     | "Direction"
  furniture     | "Furniture"
  passages      | "Passages"
  rooms         | "Rooms"
}

pub table purpose(stage: Stage) -> Str {
  :scan      => "The grid as the robot reported it. Paint on it, or paste one of your own."
  :speckles  => "Sweeps small blobs off the floor and seals cracks. Unexplored cells and locked walls are left alone."
  :direction => "Finds the angle at which the wall cells line up best. Later stages measure, cut and straighten along it."
  :furniture => "Looks at each obstacle that stands clear of the outer walls. Furniture is ignored when the floor is cut, and walls aren't."
  :passages  => "Measures how wide the floor is everywhere, and cuts it where it pinches between two wider spaces."
  :rooms     => "Straightens the outlines, and drives the robot through each opening to see whether it's a door."
}

// The stage that shows what a correction did.
pub fn showing(correction: Correction) -> Stage {
  if correction.kind is :furniture { :furniture } else { :rooms }
}

// A few words on what the stage found.
pub fn Stage.summary(self, plan: Plan) -> Text {
  match self {
    :scan => "{plan.scan.shape.width} × {plan.scan.shape.height} cells"
    :speckles => "{(plan.scan.cells.size - count_changes(plan, :unchanged)).with_noun("cell", "cells")} changed"
    :direction => "Walls at {plan.degrees.to_fixed(1)}°"
    :furniture =>
      plan.islands.all.count(island => island.kind is :furniture).with_noun("piece", "pieces")
    :passages => "{count_verdicts(plan, :cut)} of {plan.passages.size} cut"
    :rooms =>
      "{plan.names.size.with_noun("room", "rooms")}, {plan.doors().size.with_noun("door", "doors")}"
  }
}

pub fn change_at(plan: Plan, cell: Int) -> Change {
  change_between(plan.scan.cells[cell], plan.cleaned().cells[cell])
}

pub fn count_changes(plan: Plan, change: Change) -> Int {
  var count = 0
  for cell in 0..plan.scan.cells.size {
    if change_at(plan, cell) == change { count += 1 }
  }

  count
}

fn count_verdicts(plan: Plan, verdict: Verdict) -> Int {
  plan.passages.count(passage => passage.verdict == verdict)
}
