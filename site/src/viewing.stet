// What the engineer is looking at. None of this is saved, or undone.
import ./rules/stage { Stage }

pub var stage = Stage.rooms

pub fn show(next: Stage) { @stage = next }
