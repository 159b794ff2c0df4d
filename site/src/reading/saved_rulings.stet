// A ruling is saved by its question's place and words, as some version of the page read them. It
// has to outlast a better reading of the same text.
import ../text/labels { without_label }
import ./cues
import ./drafts { Draft }
import ./ticks { without_ticks }
import ./true_false
import ./worksheet { Choice, Layout, Ruling, Worksheet }

// The editor's ruling on a question, in the places and words that the worksheet has now.
pub fn ruling_on(draft: Draft, sheet: Worksheet, layout: Layout) -> Ruling {
  var ruling = sheet.rulings.get(draft.start)
    else across_heading(draft, sheet, layout)
    else Ruling {}
  ruling.choice = ruling.choice.map(choice => reread(choice, draft, layout))
  if ruling.passage is :to(word) { ruling.passage = :to(passage_start(word, layout) else word) }
  ruling
}

// A question may have been saved as beginning at its exam heading, or on a line under it.
fn across_heading(draft: Draft, sheet: Worksheet, layout: Layout) -> Ruling? {
  if sheet.rulings.is_empty() { return none }
  at = try layout.piece_at(draft.start)
  heading = try layout.pieces.get(if draft.label.is_empty() { Int(at) - 1 } else { at })
  if not heading.has_exam_heading(layout.words) { return none }
  if heading.kind == :question and heading.start != draft.start { return none }
  for word in heading.start..heading.end {
    if sheet.corrections.has(word) { continue }
    var ruling = sheet.rulings.get(word) else continue
    if edit ruling.choice is some(choice) and differ_only_above(choice.stem, draft.stem) {
      choice.stem = draft.stem
    }

    return ruling
  }

  none
}

// Whether one stem is the other with more lines above it.
fn differ_only_above(saved: Str, stem: Str) -> Bool {
  before = without_ticks(saved)
  before.ends_with("\n{stem}") or stem.ends_with("\n{before}")
}

// A choice may have been saved with a tick or a heading still in its words.
fn reread(choice: Choice, draft: Draft, layout: Layout) -> Choice {
  stem = without_ticks(choice.stem)
  is_same = stem == draft.stem or cues.after_exam_heading(stem) == draft.stem
  Choice {
    stem: if is_same { draft.stem } else { choice.stem },
    answer: reread_answer(choice.answer, draft, layout),
  }
}

// It may also have the comma that came before a tick, or lack the tick that labels "True".
fn reread_answer(answer: Text, draft: Draft, layout: Layout) -> Text {
  options = draft.options
  if options.has(answer) { return answer }
  if true_false.find_word(answer, options) is some(labeled) { return options[labeled] }
  if drafts.without_separator(answer) is some(bare) and is_still_written(answer, draft, layout) {
    return without_ticks(bare)
  }

  without_ticks(answer)
}

// Whether the worksheet still has this option, comma and all. If "Yes," has been reworded, "Yes" is
// a different option.
fn is_still_written(answer: Str, draft: Draft, layout: Layout) -> Bool {
  at = layout.piece_at(draft.start) else return false
  for part in layout.pieces[at + 1..] {
    if part.kind == :question { break }
    written = without_label(part.text(layout.words)).trim_prefix("(").replace("\n", " ")
    if without_ticks(written) == without_ticks(answer).trim_prefix("(") { return true }
  }

  false
}

// A passage may have been saved as beginning under its exam heading.
fn passage_start(word: Size, layout: Layout) -> Size? {
  piece = layout.pieces[try layout.piece_at(word)]
  if piece.kind == :passage and piece.has_exam_heading(layout.words) { piece.start } else { none }
}
