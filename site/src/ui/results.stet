// What each step has found, beside the worksheet.
import icons { Icon }
import widgets/toasts
import ../reading/review { Finding, Review }
import ../reading/tutor_note { tutor_note }
import ./cards { Card }
import ./holds
import ./library
import ./rulings { AnswerRuling, OrderRuling, SharedList, SharedRuling }
import ./steps { Step }

action copy_note(id: Text, doubtful: List<Finding>) {
  skip if running

  sheet = library.sheet(id) else return
  if await Clipboard.write(tutor_note(sheet.name(), doubtful)) {
    toasts.show("Copied. Paste it into a message to the tutor.", kind: :success)
  } else {
    toasts.show("This browser wouldn’t copy the note.", kind: :error)
  }
}

pub view Results(id: Str, review: Review, step: Step) {
  live held = holds.held_at(review, step)
  live passage_starts = review.passages.map(passage => passage.start)
  live task_starts = review.tasks.map(task => task.start)

  <div class="results">
    <header class="row">
      <h2>{summary(review, step)}</h2>
      if not @held.is_empty() {
        <span class="muted end">"To check"</span>
        for finding in @held {
          <button
            class="small to-check"
            aria-label="Check question {finding.name}"
            on.click={cards.go_to(finding.start)}
          >
            {finding.name}
          </button>
        }
        if step == :key {
          <button class="small ghost" on.click={copy_note(id, @held)}>
            <Icon name={icons.clipboard_copy}/>"Ask the tutor"
          </button>
        }
      }
    </header>
    if review.findings.is_empty() {
      <p class="empty">
        "No questions were found. Click the first word of one, and choose “Question”."
      </p>
    }
    for warning in warnings(review, step) { <p class="alert warning">{warning}</p> }
    if step == :passages { <SharedList review={review}/> }
    for finding in review.findings {
      <Card finding={finding} step={step}>
        match step {
          :text => <cards.Options draft={finding.draft}/>
          :questions => {}
          :options => {
            <cards.Options draft={finding.draft}/>
            <OrderRuling id={id} finding={finding}/>
          }
          :passages => {
            <SharedRuling kind={:passage} id={id} finding={finding} starts={@passage_starts}/>
            <SharedRuling kind={:task} id={id} finding={finding} starts={@task_starts}/>
          }
          :key => <AnswerRuling id={id} finding={finding}/>
        }
      </Card>
    }
  </div>
}

fn summary(review: Review, step: Step) -> Text {
  questions = review.findings.size.with_noun("question", "questions")
  match step {
    :text | :questions => "{questions} found"
    :options => {
      count = review.findings.sum(finding => finding.draft.options.size)
      "{count.with_noun("option", "options")} in {questions}"
    }
    :passages => {
      tasks = if review.tasks.is_empty() {
        ""
      } else {
        " and {review.tasks.size.with_noun("task", "tasks")}"
      }

      "{review.passages.size.with_noun("passage", "passages")}{tasks} found"
    }
    :key => "{review.ready().size} of {questions} ready"
  }
}

fn warnings(review: Review, step: Step) -> List<Text> {
  if step == :questions {
    return review.jumps()
      .map(((from, to)) => "The numbers jump from {from} to {to}. Was a question missed?")
  }

  if step != :key or review.strays.is_empty() { return [] }
  numbers = review.strays.filter_map(entry => entry.number()).map(number => "{number}")
  ["No question has these numbers from the key: {numbers.join(", ")}."]
}
