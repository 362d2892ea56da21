// What each color on a stage's overlay means, and how much of it there is.
import ./cleanup { Change }
import ./grid { Cell }
import ./islands { Kind }
import ./passages { Verdict }
import ./plan { Plan }
import ./stage { Stage, count_changes }

// `paint` names a color in map.css.
pub data Entry { paint: Literal, label: Text, count: Int }

pub table cell_label(cell: Cell) -> Str {
  :free       => "Free"
  :blocked    => "Blocked"
  :unexplored => "Unexplored"
  :locked     => "Locked wall"
}

pub table change_label(change: Change) -> Str {
  :unchanged => "Unchanged"
  :swept     => "Swept off the floor"
  :sealed    => "Sealed as wall"
  :forgotten => "Dropped as stray"
}

pub table kind_label(kind: Kind) -> Str {
  :furniture  => "Furniture"
  :blind_spot => "Unexplored patch"
  :too_long   => "Wall, as it's too long"
  :partition  => "Wall, as it's long and thin"
  :locked     => "Wall, as it's locked"
  :outer      => "Outer wall or beyond"
}

pub table verdict_label(verdict: Verdict) -> Str {
  :cut         => "Cut"
  :too_wide    => "Too wide to be a doorway"
  :no_widening => "Not enough widening"
  :way_round   => "Joined by another way"
  :small_side  => "One side is too small"
}

pub fn entries(stage: Stage, plan: Plan) -> List<Entry> {
  match stage {
    :scan => Cell.all.map(
      cell => entry(cell.name, cell_label(cell), plan.scan.cells.count(it => it == cell))
    )
    :speckles => Change.all.filter(change => change is not :unchanged).map(change => {
      entry(change.name, change_label(change), count_changes(plan, change))
    })
    :direction => [entry("face", "Wall cells that face floor", count_faces(plan))]
    :furniture => Kind.all.filter(kind => kind is not :outer).map(kind => {
      entry(kind.name, kind_label(kind), plan.islands.all.count(it => it.kind == kind))
    }) + entry_if_any("marked", "Box that you marked", count_boxes(plan))
    :passages => Verdict.all.map(verdict => {
      entry(verdict.name, verdict_label(verdict), plan.passages.count(it => it.verdict == verdict))
    })
      + entry_if_any(
        "overruled",
        "Cut that you overruled",
        plan.passages.count(it => plan.overrules(it)),
      )
    :rooms => [
      entry("door", "Door, with its width in cm", plan.doors().size),
      entry("no-door", "No way through", plan.openings.size - plan.doors().size),
    ]
  }
}

fn entry(paint: Literal, label: Str, count: Int) -> Entry { Entry { paint, label, count } }

fn entry_if_any(paint: Literal, label: Str, count: Int) -> List<Entry> {
  if count == 0 { [] } else { [entry(paint, label, count)] }
}

fn count_boxes(plan: Plan) -> Int { plan.outcomes.count(it => it.correction.kind is :furniture) }

fn count_faces(plan: Plan) -> Int {
  List.filled_by(plan.scan.cells.size, cell => plan.cleaned().is_wall_face(cell)).count(it => it)
}
