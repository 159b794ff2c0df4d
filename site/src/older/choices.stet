// A choice is saved with the words and the task that the editor saw. Where the page now reads those
// differently, though they're still the ones that she meant, it's saved again in the new words.
import ../reading/review { Finding, Review }
import ../reading/worksheet { Choice, Ruling, Worksheet }

// `revise` returns the choice to save for a question, or none to leave its ruling alone.
pub fn revise_choices(
  edit rulings: Map<Size, Ruling>,
  findings: [Finding],
  revise: fn(Choice, Finding) -> Choice?,
) {
  for finding in findings {
    choice = revise(finding.ruling.choice else continue, finding) else continue
    rulings[finding.start] = Ruling { ..finding.ruling, choice }
  }
}

// A choice from before there were tasks stands when its question gains one. Saving that task with
// it holds the question back if the task changes later.
pub fn record_first_tasks(edit sheet: Worksheet) {
  if not sheet.rulings.any((_, ruling) => ruling.choice?.task == :unrecorded) { return }
  review = Review(sheet)
  revise_choices(edit sheet.rulings, review.findings, (choice, finding) => {
    if choice.task != :unrecorded { return none }
    Choice { ..choice, task: :task(try finding.draft.task) }
  })
}
