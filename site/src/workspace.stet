// The home that's being studied, and the plan that follows from it.
import ./rules/plan { convert }
import ./rules/samples { Sample }
import ./rules/settings { Settings }

pub var home = Sample.flat.home()
pub var settings = Settings {}

pub live plan = convert(@home, @settings)
