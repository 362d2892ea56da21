// A customer's home, as an engineer pastes or paints it.
import ./grid { Grid }

// `dock` is the cell that the robot starts from, if the scan says.
pub data Home { grid: Grid, dock: Int? = none }
