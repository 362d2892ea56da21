// What an engineer sets right by hand, where the stages got a home wrong.
import json { Json }
import ./point { Point, center_of }
import ./shape { Shape }

pub table Kind | title: Str {
  furniture    | "Furniture"
  join         | "Join"
  divide       | "Divide"
}

// `from` and `to` are cells, so a correction stays put while the rooms round it change.
pub data Correction { kind: Kind, from: Int, to: Int }

pub Kind is Json
pub Correction is Json

pub const max_corrections = 100

// A smaller piece of a divided room doesn't become a room.
pub const least_piece_m2 = 0.25

// They're in the order that they were made.
pub type Corrections = List<Correction> where it.size <= max_corrections

pub fn Correction.is_on(self, shape: Shape) -> Bool {
  0 <= @from < shape.size() and 0 <= @to < shape.size()
}

pub fn Correction.describe(self, shape: Shape) -> Text {
  "{@kind.title} from {shape.column(@from)}, {shape.row(@from)} to {shape.column(@to)}, {shape.row(@to)}"
}

pub type Reason =
  | nothing_to_mark
  | in_no_room(cell: Int)
  | rooms_apart
  | crosses_no_room
  | too_few_pieces

pub fn Reason.explain(self, shape: Shape) -> Text {
  match self {
    :nothing_to_mark => "The box has no blocked or unexplored cell."
    :in_no_room(cell) => "The cell at x {shape.column(cell)}, y {shape.row(cell)} is in no room."
    :rooms_apart => "The two rooms don't touch."
    :crosses_no_room => "The line crosses no room."
    :too_few_pieces => "The line leaves fewer than two rooms. It has to go right across, with {least_piece_m2} m² or more on each side."
  }
}

pub type State = applied | not_needed | not_applied(Reason)

pub table state_label(state: State) -> Str {
  :applied        => "Applied"
  :not_needed     => "Not needed"
  :not_applied(_) => "Not applied"
}

// A correction, with its state at its turn.
pub data Outcome { correction: Correction, state: State }

// Where to look for it on the map.
pub fn Outcome.place(self, shape: Shape) -> Point {
  if @state is :not_applied(:in_no_room(cell)) { return center_of(shape, cell) }
  center_of(shape, @correction.from).halfway_to(center_of(shape, @correction.to))
}

// Why a tool won't make a new correction.
pub type Refusal = too_many | not_needed | not_applied(Reason)

pub fn Refusal.explain(self, shape: Shape) -> Text {
  match self {
    :too_many => "A home has {max_corrections} corrections at most."
    :not_needed => "Its cells are already in one room."
    :not_applied(reason) => reason.explain(shape)
  }
}
