// The home's corrections, in the order that they were made.
import icons { Icon }
import ../rules/correction { Outcome, Refusal, State, state_label }
import ../rules/stage { showing }
import ../viewing
import ../workspace

table tone(state: State) -> Literal {
  :applied        => "success"
  :not_needed     => ""
  :not_applied(_) => "warning"
}

pub view CorrectionList() {
  <section id="corrections" class="corrections" tabindex="-1">
    <h2>"Corrections " <small class="muted">"Pick one to see it on the map"</small></h2>
    if workspace.plan.outcomes.is_empty() {
      <p class="muted">"There are none. Make one with Furniture, Join or Divide, above the map."</p>
    } else {
      <ol>
        for index, outcome in workspace.plan.outcomes key index {
          <Row outcome={outcome} on.remove={workspace.remove_correction(index)}/>
        }
      </ol>
    }
  </section>
}

view Row(outcome: Outcome, on.remove) {
  (shape, correction) = (workspace.plan.scan.shape, outcome.correction)
  title = correction.describe(shape)

  <li>
    <button
      class="plain row-button"
      on.click={viewing.show_place(
        showing(correction),
        outcome.place(shape),
        correction: correction,
      )}
    >
      {title}
    </button>
    <span class="badge {tone(outcome.state)}">{state_label(outcome.state)}</span>
    <button
      class="ghost icon small"
      aria-label="Remove {title}"
      data-tip="Remove"
      // A second click would land on the next row's button.
      on.click={if event.click_count <= 1 { on.remove() }}
    >
      <Icon name={icons.x}/>
    </button>
    match outcome.state {
      :applied => {}
      :not_needed => <small class="muted">{Refusal.not_needed.explain(shape)}</small>
      :not_applied(reason) => <small class="muted">{reason.explain(shape)}</small>
    }
  </li>
}
