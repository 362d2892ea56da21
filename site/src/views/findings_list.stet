// The customer's complaint, and what the stages did that might explain it.
import icons { Icon }
import widgets/toasts
import ../rules/findings { Finding, Remedy }
import ../viewing
import ../workspace

const first_shown = 4

live all = findings.about(workspace.plan)

pub view Findings() {
  <section class="findings" tabindex="-1">
    <h2>"What looks strange"</h2>
    if workspace.current.sample is some(sample) and not sample.complaint.is_empty() {
      <blockquote>
        "“{sample.complaint}”" <small class="muted">"The customer in “{sample.title}”"</small>
      </blockquote>
    }
    for index, finding in @all.first_items(first_shown) key index { <Card finding={finding}/> }
    if @all.size > first_shown { <Rest/> }
    if @all.is_empty() {
      <p class="all-clear"><Icon name={icons.circle_check}/>"Nothing stands out."</p>
    }
  </section>
}

// The button comes before the findings that it shows, so that Tab goes on into them.
view Rest() {
  var is_open = false

  <button class="small" aria-expanded={@is_open} on.click={@is_open = not @is_open}>
    if @is_open { "Show fewer" } else { "Show {(@all.size - first_shown).with_commas()} more" }
  </button>
  if @is_open {
    for index, finding in @all[first_shown..] key index row_height 120 { <Card finding={finding}/> }
  }
}

fn describe(remedy: Remedy) -> Text {
  "{remedy.knob.label.lower_ascii()} to {remedy.knob.reading(F64(remedy.value))}"
}

fn try_remedy(remedy: Remedy) {
  workspace.try_remedy(remedy)
  viewing.show(:rooms)
  toasts.show("Changed the {describe(remedy)}.")
}

view Card(finding: Finding) {
  <article class="finding">
    <h3>{finding.title}</h3>
    <p>{finding.cause}</p>
    <div class="row">
      <button
        class="small"
        on.click={viewing.show_place(finding.stage, finding.place, correction: finding.correction)}
      >
        "Show me"
      </button>
      if finding.remedy is some(remedy) {
        <button class="small" on.click={try_remedy(remedy)}>"Set {describe(remedy)}"</button>
      }
    </div>
  </article>
}
