// A customer's home, as an engineer pastes or paints it.
import ./correction { Corrections }
import ./grid { Grid }
import ./names { Pin }

// `dock` is the cell that the robot starts from, if the scan says.
pub data Home { grid: Grid, dock: Int? = none, pins: List<Pin> = [], corrections: Corrections = [] }
