// Everything that an engineer's work consists of. Undo goes back and forth between these.
import ./home { Home }
import ./samples { Sample }
import ./settings { Settings }

// `sample` is the one that the home began as, if any.
pub data Study { home: Home, settings: Settings = Settings {}, sample: Sample? = none }

pub fn of_sample(sample: Sample) -> Study { Study { home: sample.home(), sample } }
