// A ruling is saved by its question's place and words, as some version of the page read them. It
// has to outlast a better reading of the same text.
import ./drafts { Draft }
import ./ticks { without_ticks }
import ./worksheet { Choice, Ruling, Worksheet }

// The editor's ruling on a question, in the words that the question has now.
pub fn ruling_on(draft: Draft, sheet: Worksheet) -> Ruling {
  saved = sheet.rulings.get(draft.start) else return Ruling {}
  Ruling { ..saved, choice: saved.choice.map(choice => reread(choice, draft)) }
}

// A choice may have been saved with a tick still in its words.
fn reread(choice: Choice, draft: Draft) -> Choice {
  Choice {
    stem: if without_ticks(choice.stem) == draft.stem { draft.stem } else { choice.stem },
    answer: if draft.options.has(choice.answer) { choice.answer } else { without_ticks(choice.answer) },
  }
}
