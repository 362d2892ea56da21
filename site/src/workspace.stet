// The home that's being studied, and the plan that follows from it.
import storage
import extra/undo
import ./rules/brush { Stroke }
import ./rules/correction { Correction }
import ./rules/findings { Remedy }
import ./rules/home { Home }
import ./rules/knob { Knob }
import ./rules/names
import ./rules/plan { convert }
import ./rules/samples { Sample }
import ./rules/saved { Saved }
import ./rules/settings { Settings }
import ./rules/study { Study, of_sample }

live saved = storage.slot("study", Saved {}, on.outside_change: adopt_saved())

pub var current = @saved.value.study() else of_sample(:flat)
pub var history = undo.History<Study>.new(max_steps: 100)

// Whether the latest change to the study was made in another tab.
pub var was_changed_elsewhere = false

// The slider that's being dragged. All of one drag is a single step to undo.
var held_knob: Knob? = none

pub live plan = convert(@current.home, @current.settings)

fn finish_step() {
  (@held_knob, @was_changed_elsewhere) = (none, false)
  @saved.set(Saved(@current))
}

fn change(make_change: fn(edit Study)) {
  @history.change(edit @current, make_change)
  finish_step()
}

// Another tab has saved its work. What was here becomes a step to undo, so it isn't lost.
fn adopt_saved() {
  newer = @saved.value.study() else return
  @history.change(edit @current, study => study = newer)
  (@held_knob, @was_changed_elsewhere) = (none, true)
}

pub fn go_back() {
  if @history.undo(edit @current) { finish_step() }
}

pub fn go_forward() {
  if @history.redo(edit @current) { finish_step() }
}

// A sample comes with the usual settings, since its complaint is about what those make of it.
pub fn open_sample(sample: Sample) { change(study => study = of_sample(sample)) }

// The settings carry over, so that they can be tried on one home after another.
pub fn open_home(home: Home) {
  change(study => study = Study {
    home,
    settings: Settings { ..study.settings, wall_degrees: none },
  })
}

pub fn turn(knob: Knob, to: F64) {
  if @held_knob == knob {
    knob.turn(edit @current, to)
  } else {
    change(study => knob.turn(edit study, to))
    @held_knob = knob
  }
}

pub fn try_remedy(remedy: Remedy) {
  change(study => remedy.knob.turn(edit study, F64(remedy.value)))
}

pub fn let_go_of_knob() {
  if @held_knob is not none { finish_step() }
}

pub fn use_found_angle() { change(study => study.settings.wall_degrees = none) }

pub fn reset_settings() { change(study => study.settings = Settings {}) }

pub fn paint(stroke: Stroke) { change(study => stroke.apply(edit study.home.grid)) }

pub fn move_dock(cell: Int) { change(study => study.home.dock = cell) }

pub fn rename(cell: Int, name: Str) {
  if @plan.room_at(cell) is none or @plan.name_at(cell) == name { return }
  pins = names.renamed(@plan.rooms, @plan.pins, cell, name)
  change(study => study.home.pins = pins)
}

pub fn add_correction(correction: Correction) {
  @plan.check_new(correction)
  change(study => study.home.corrections.push(correction))
}

pub fn remove_correction(index: Int) { change(study => _ = study.home.corrections.remove(index)) }
