// What each step has found, beside the worksheet.
import ../reading/review { Review }
import ./cards { Card }
import ./holds
import ./rulings { AnswerRuling, OrderRuling, PassageList, PassageRuling }
import ./steps { Step }

pub view Results(id: Str, review: Review, step: Step) {
  live held = holds.held_at(review, step)
  live passage_starts = review.passages.map(passage => passage.start)

  <div class="results">
    <header class="row">
      <h2>{summary(review, step)}</h2>
      if not @held.is_empty() {
        <span class="muted end">"To check"</span>
        for finding in @held {
          <button
            class="small"
            aria-label="Check question {finding.name}"
            on.click={cards.go_to(finding.start)}
          >
            {finding.name}
          </button>
        }
      }
    </header>
    if review.findings.is_empty() {
      <p class="empty">
        "No questions were found. Click the first word of one, and choose “Question”."
      </p>
    }
    for warning in warnings(review, step) { <p class="alert warning">{warning}</p> }
    if step == :passages { <PassageList review={review}/> }
    for finding in review.findings {
      <Card finding={finding} step={step}>
        match step {
          :text => <cards.Options draft={finding.draft}/>
          :questions => {}
          :options => {
            <cards.Options draft={finding.draft}/>
            <OrderRuling id={id} finding={finding}/>
          }
          :passages => <PassageRuling id={id} finding={finding} starts={@passage_starts}/>
          :key => <AnswerRuling id={id} finding={finding}/>
        }
      </Card>
    }
  </div>
}

fn summary(review: Review, step: Step) -> Text {
  questions = review.findings.size.with_noun("question", "questions")
  match step {
    :text | :questions => "{questions} found"
    :options => {
      count = review.findings.sum(finding => finding.draft.options.size)
      "{count.with_noun("option", "options")} in {questions}"
    }
    :passages => "{review.passages.size.with_noun("passage", "passages")} found"
    :key => "{review.ready().size} of {questions} ready"
  }
}

fn warnings(review: Review, step: Step) -> List<Text> {
  if step == :questions {
    return review.jumps()
      .map(((from, to)) => "The numbers jump from {from} to {to}. Was a question missed?")
  }

  if step != :key or review.strays.is_empty() { return [] }
  numbers = review.strays.filter_map(entry => entry.number()).map(number => "{number}")
  ["No question has these numbers from the key: {numbers.join(", ")}."]
}
