// What an engineer sets right by hand, where the stages got a home wrong.
import json { Json }
import ./shape { Shape }

pub table Kind | title: Str {
  furniture    | "Furniture"
  join         | "Join"
  divide       | "Divide"
}

// `from` and `to` are cells, so a correction stays put while the rooms round it change.
pub data Correction { kind: Kind, from: Int, to: Int }

pub Kind is Json
pub Correction is Json

pub const max_corrections = 100

// They're in the order that they were made.
pub type Corrections = List<Correction> where it.size <= max_corrections

pub fn Correction.is_on(self, shape: Shape) -> Bool {
  0 <= @from < shape.size() and 0 <= @to < shape.size()
}
