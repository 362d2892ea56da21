import ./correction { Correction }
import ./drawn
import ./names
import ./plan { convert }

fn through_storage(study: Study) -> Study? { json.decode<Saved>(json.encode(Saved(study))).study() }

// The proof says nothing of a save that's refused, nor of the JSON that the browser keeps.
test "any study is accepted again, with whatever name was typed" (seed: u32, typed: Text) {
  var study = drawn.study(seed)
  plan = convert(study.home, study.settings)
  if plan.details.first() is some(room) {
    study.home.pins = names.renamed(plan.rooms, [], room.heart, typed) catch _ { [] }
  }

  expect through_storage(study) == study
}

test "a name can't spill into the grid" {
  typed = each("a\n...", "a\r\nL", "a\rb", "cell 9 cm", "D", "1, 2", "a\u{2028}b", "é".repeat(30))
  var study = Study { home: grid_text.read("?L#\n.D.") }
  rooms = convert(study.home, study.settings).rooms
  study.home.pins = names.renamed(rooms, [], 4, typed)
  expect through_storage(study) == study
}

test "a pasted name is refused, or comes back as it was read" (name: Text) {
  study = Study { home: grid_text.read("room 0 0 {name}\n..") catch _ { return } }
  expect through_storage(study) == study
}

test "corrections are accepted again, and are kept out of the text that an older page reads" (
  seed: u32,
) {
  study = drawn.corrected_study(seed)
  expect through_storage(study) == study
  expect grid_text.read(Saved(study).home).corrections == []
}

test "a save from before there were corrections still opens, and has none" {
  saved = json.decode<Saved>(`{"home":"cell 5 cm\n..\n","dock":1,"settings":{"robot_cm":40}}`)
  expect saved.study() == Study { home: grid_text.read(".D"), settings: Settings { robot_cm: 40 } }
}

test "a save with a correction that's off the grid is damaged" {
  (from, to) = each((-1, 0), (2, 0), (0, -1), (0, 2))
  expect Saved { home: "..", corrections: [Correction { kind: :join, from, to }] }.study() is none
}
