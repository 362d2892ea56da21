// What the engineer is looking at. None of this is saved, or undone.
import ./rules/point { Point }
import ./rules/stage { Stage }
import ./workspace

pub var stage = Stage.rooms

// Where the pointer is on the map.
pub var pointer: Point? = none

pub live cell = @pointer?.cell_in(workspace.plan.scan.shape)

pub fn show(next: Stage) { @stage = next }

pub fn point_at(place: Point?) { @pointer = place }
