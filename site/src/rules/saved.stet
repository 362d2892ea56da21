// A study as the browser keeps it between visits.
import json { Json }
import ./correction { Corrections }
import ./grid_text
import ./home { Home }
import ./round_trip { a_text_means_one_grid }
import ./samples { Sample }
import ./settings { Settings }
import ./study { Study, of_sample }

// The dock and the corrections are kept out of the text, since earlier versions of the page refuse
// the lines that give them.
pub data Saved {
  home: Text = "",
  dock: Int? = none,
  corrections: Corrections = [],
  settings: Settings = Settings {},
  sample: Text? = none,
}

pub Saved is Json

pub fn Saved.new(study: Study) -> Saved {
  Saved {
    home: grid_text.write(Home { ..study.home, dock: none, corrections: [] }),
    dock: study.home.dock,
    corrections: study.home.corrections,
    settings: study.settings,
    sample: study.sample.map(sample => Text(sample.name)),
  }
}

// Returns none if nothing has been saved, or it's been damaged.
pub fn Saved.study(self) -> Study? {
  home = grid_text.read(@home) catch _ { return none }
  if not @corrections.all(it => it.is_on(home.grid.shape)) { return none }
  is_on_grid = @dock is some(dock) and 0 <= dock < home.grid.cells.size
  Study {
    home: Home {
      ..home,
      dock: if is_on_grid { @dock } else { home.dock },
      corrections: if @corrections.is_empty() { home.corrections } else { @corrections },
    },
    settings: @settings,
    sample: Sample.from_name(@sample else ""),
  }
}

// A study that's saved and then loaded has the very same cells, scale and settings, and its dock
// and corrections.
pub proof fn comes_back(study: Study) {
  claim if Saved(study) returns saved and saved.study() returns loaded and loaded is some(back) {
    back.home.grid == study.home.grid
      and identical(back.settings, study.settings)
      and (study.home.corrections.is_empty() or back.home.corrections == study.home.corrections)
      and if study.home.dock is some(dock) and 0 <= dock < study.home.grid.cells.size {
        back.home.dock == dock
      }
  }

  if Saved(study) returns saved and saved.study() returns loaded and loaded is some(back) {
    a_text_means_one_grid(saved.home, study.home.grid, back.home.grid)
  }
}

test "every sample comes back as it was saved" {
  original = Study { ..of_sample(Sample.all[each(0..4)]), settings: Settings { robot_cm: 41 } }
  expect Saved(original).study() == original
}
