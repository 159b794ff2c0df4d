// What the editor is told about a question that's held back.
import ../bank/question { Hold }
import ../reading/review { Finding, Review }
import ../text/script { option_direction }
import ./steps { Step }
import ./writing { Written }

// The step at which a hold can be put right.
pub table step_for(hold: Hold) -> Step {
  :points_at_another or :shows_answer => :text
  :no_stem                            => :questions
  :too_few_options or :blank_option or :twin_options or :broken_lettering => :options
  :missing_passage or :missing_task   => :passages
  else                                => :key
}

pub fn held_at(review: Review, step: Step) -> List<Finding> {
  review.findings.filter(finding => finding.hold() is some(hold) and step_for(hold) == step)
}

pub table advice(hold: Hold) -> Str {
  :no_stem            => "Move a boundary, or mend the text, so that the question has some words."
  :too_few_options    => "Click the word where each option begins, or leave the question out."
  :blank_option       => "Remove its boundary, or fill it in at the Text step."
  :twin_options       => "Either one could be marked right. Change one at the Text step."
  :points_at_another  => "A paper would shuffle the two apart. Reword it at the Text step, so that it stands alone."
  :shows_answer       => "A paper would print that mark. Take it out at the Text step, and give the answer in the key or by a click."
  :broken_lettering   => "Their letters skip or repeat, or a boundary is out of place. If the options look right, choose the answer at the Key step."
  :shifted_references => "An option refers to others, which may be misread. Mend their boundaries, or their letters at the Text step."
  :missing_passage    => "It seems to need a passage. Attach one, or choose “No passage”."
  :missing_task       => "The task that you gave it is gone. Give it another, or choose “No task”."
  :missing_answer     => "The key doesn’t mention this question. Click the right option."
  :conflicting        => "The tutor has said different things. Click the right option."
  :unknown_answer     => "The tutor’s answer isn’t among the options. Click the right one."
  :shared_number      => "The key could mean another question with this number, even one that’s missing from another section. Click the right option."
  :stale_choice       => "The question, its task or your answer has been reworded. Click the right option again."
}

pub view HoldNotice(hold: Hold) {
  <p class="hold"><strong>"{hold.title}."</strong> " {advice(hold)}"</p>
}

// Two hundred copies that each listed the rest would take seconds to draw.
const shown_rivals = 5

// Where a question's copies are that have another answer, and what that is.
pub view Rivals(finding: Finding) {
  for at, rival in finding.rivals.first_items(shown_rivals) key at {
    answer = rival.question.answer_text()
    <small class="rival">
      "The same question in "
      <a href="/?sheet={rival.sheet_id}&step=key&question={rival.start}">
        <bdi>{rival.sheet_name}</bdi>", no. "<bdi>{rival.number}</bdi>
      </a>
      " has the answer "
      <b>
        <Written
          text={answer}
          direction={option_direction(answer, rival.question.sign_direction())}
        />
      </b>
    </small>
  }

  if finding.rivals.size > shown_rivals {
    <small class="rival">"And {finding.rivals.size - shown_rivals} more with another answer"</small>
  }
}

pub view Tally(review: Review) {
  held = review.held().size

  <span class="badge success">"{review.ready().size} ready"</span>
  if held > 0 { <span class="badge warning">"{held} held back"</span> }
}
