// One question, as it has been read so far.
import ../reading/drafts { Draft }
import ../reading/review { Finding }
import ./holds { HoldNotice }
import ./preview
import ./steps { Step }
import ./writing { Lettered, Prose, Stem }

// Brings a question into view on both sides.
pub fn go_to(start: Size) {
  preview.point_out(start)
  Window.scroll_into_view("card-{start}")
}

pub view Card(finding: Finding, step: Step, children: view()) {
  live hold = if finding.hold() is some(it) and (step == :key or holds.step_for(it) == step) {
    it
  } else {
    none
  }

  <article
    id="card-{finding.start}"
    aria-label="Question {finding.name}"
    class.held={@hold is not none}
  >
    if finding.draft.task is some(task) {
      <div class="task" data-piece="task"><Prose text={task}/></div>
    }
    <div class="asking" dir={finding.draft.direction().name}>
      <button
        class="plain name"
        data-piece="question"
        aria-label="Show question {finding.name}"
        on.click={go_to(finding.start)}
      >
        {finding.name}
      </button>
      <p class="stem"><Stem text={finding.draft.stem}/></p>
    </div>
    children()
    if @hold is some(hold) { <HoldNotice hold={hold}/> }
  </article>
}

pub view Options(draft: Draft) {
  signs = draft.sign_direction()

  <ol class="options" dir={draft.direction().name}>
    for position, option in draft.options key position {
      <li><Lettered symbol={draft.symbols[position]} text={option} signs={signs}/></li>
    }
  </ol>
}
