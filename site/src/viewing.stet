// What the engineer is looking at. None of this is saved, or undone.
import ./rules/correction { Correction }
import ./rules/point { Point }
import ./rules/stage { Stage }
import ./workspace

pub var stage = Stage.rooms

// Where the pointer is on the map.
pub var pointer: Point? = none

live home_shape = workspace.current.home.grid.shape
pub live cell = @pointer?.cell_in(@home_shape)

// A place that's been singled out, and is ringed on the map.
pub var spotlight: Point? = none

// The correction that's been singled out with it, if any.
pub var shown_correction: Correction? = none

pub fn show(next: Stage) { (@stage, @spotlight, @shown_correction) = (next, none, none) }

// On a phone, the map may have been scrolled away.
pub fn show_place(next: Stage, place: Point, correction: Correction? = none) {
  (@stage, @spotlight, @shown_correction) = (next, place, correction)
  Window.scroll_into_view("bench")
}

// A place in one home means nothing in another.
task forget_places {
  restart on @home_shape

  (@pointer, @spotlight, @shown_correction) = (none, none, none)
}

task forget_removed_correction {
  run while @shown_correction is some(shown) and not workspace.current.home.corrections.has(shown)

  (@spotlight, @shown_correction) = (none, none)
}

pub fn point_at(place: Point?) { @pointer = place }

// There's no pointer to show where the keyboard is pointing, so the place is ringed.
pub fn point_by_keys(place: Point?) {
  (@pointer, @spotlight, @shown_correction) = (place, place, none)
}
