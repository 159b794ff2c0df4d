// A ruling is saved by its question's place and words, as some version of the page read them. It
// has to outlast a better reading of the same text.
import ../reading/cues
import ../reading/drafts { Draft }
import ../reading/passages { has_heading, has_ordinal_name, opened_by }
import ../reading/ticks { without_ticks }
import ../reading/true_false
import ../reading/worksheet { Choice, Layout, Ruling, Worksheet }
import ../text/labels { without_label }
import ../text/words { join }

// The question that a word belongs to: the one whose first piece has it, or else the one that
// directly follows its piece, or a bare subheading or task under it. So no word belongs to two.
spec fn owner_of(word: Size, layout: Layout) -> Size? {
  at = try layout.pieces.find_where(piece => piece.start <= word < piece.end)
  below = if was_part_of_above(at + 1, layout) { at + 2 } else { at + 1 }
  owner = try layout.pieces.get(if layout.pieces[at].kind == :question { at } else { below })
  if owner.kind == :question { owner.start } else { none }
}

// The same words, apart from ticks and a heading or other lines above them. Those lines only count
// as the same if the question was saved as beginning elsewhere.
spec fn is_same_stem(saved: Text, stem: Text, has_moved: Bool) -> Bool {
  saved == stem
    or without_ticks(saved) == stem
    or cues.after_exam_heading(without_ticks(saved)) == stem
    or (has_moved and differ_only_above(saved, stem))
}

// An option with the very words that she chose, or if there's none, one that differs from them only
// by ticks, by the mark on true or false, or by a comma that the worksheet still has.
spec fn is_same_option(saved: Text, option: Text, draft: Draft, layout: Layout) -> Bool {
  if draft.options.has(saved) { return option == saved }
  option == without_ticks(saved)
    or (draft.options.size == 2 and true_false.have_same_word(option, saved))
    or (drafts.without_separator(saved) is some(bare)
      and option == without_ticks(bare)
      and is_still_written(saved, draft, layout))
}

// The editor's ruling on a question, in the places and words that the worksheet has now.
pub fn ruling_on(draft: Draft, sheet: Worksheet, layout: Layout) -> Ruling {
  spec place = saved_at(draft, sheet, layout)
  spec saved = if place is some(word) { sheet.rulings.get(word) else Ruling {} } else { Ruling {} }
  claim result.is_pinned == saved.is_pinned and result.task == saved.task

  // A choice is never dropped or made up, and only ever means the question and option that she saw.
  claim (result.choice is none) == (saved.choice is none)
  claim if result.choice is some(now) and saved.choice is some(was) {
    is_same_option(was.answer, now.answer, draft, layout)
      and now.task == was.task
      and (now.stem == draft.stem) == is_same_stem(was.stem, draft.stem, place != some(draft.start))
  }

  // An attachment only ever moves to the start of the passage that has its word, or whose opening
  // has.
  claim result.passage == saved.passage
    or (saved.passage is :to(word) and any at, piece in layout.pieces {
      piece.start <= word < piece.end
        and ((piece.kind == :passage and result.passage == :to(piece.start))
          or (opened_by(at, layout.pieces) is some(start) and result.passage == :to(start)))
    })

  start = saved_at(draft, sheet, layout) else return Ruling {}
  var ruling = copy sheet.rulings[start]
  ruling.choice = ruling.choice.map(choice => Choice {
    ..choice,
    stem: reread_stem(choice.stem, draft, has_moved: start != draft.start),
    answer: reread_answer(choice.answer, draft, layout),
  })

  if ruling.passage is :to(word) {
    ruling.passage = :to(passage_start(word, sheet, layout) else word)
  }

  ruling
}

// The ruling on a question, or none if the editor has made none.
pub spec fn in_force(draft: Draft, sheet: Worksheet, layout: Layout) -> Ruling? {
  if saved_at(draft, sheet, layout) is none { none } else { ruling_on(draft, sheet, layout) }
}

// The saved rulings, with each question's at its own first word and in today's words. A change to
// the worksheet starts from these, since it may take away what an older one is known by.
pub fn up_to_date(sheet: Worksheet, layout: Layout) -> Map<Size, Ruling> {
  claim every draft in layout.drafts() { result.get(draft.start) == in_force(draft, sheet, layout) }

  var rulings = copy sheet.rulings
  if rulings.is_empty() { return rulings }
  all = layout.drafts()
  for at, draft in all {
    invariant every done in 0..at {
      rulings.get(all[done].start) == in_force(all[done], sheet, layout)
    }

    invariant every later in at..all.size {
      rulings.get(all[later].start) == sheet.rulings.get(all[later].start)
    }

    word = saved_at(draft, sheet, layout) else continue
    prove every other in all { owner_of(other.start, layout) == some(other.start) }
    _ = rulings.swap_remove(word)
    rulings[draft.start] = ruling_on(draft, sheet, layout)
  }

  rulings
}

// The word at which a question's ruling is saved, if it has one. An earlier page may have read the
// question as beginning at its exam heading, or on a line under it.
fn saved_at(draft: Draft, sheet: Worksheet, layout: Layout) -> Size? {
  claim if sheet.rulings.has(draft.start) { result == some(draft.start) }
  claim if result is some(word) { sheet.rulings.has(word) }

  // A question never takes another's ruling.
  claim if result is some(word) and layout.has_question_at(draft.start) {
    owner_of(word, layout) == some(draft.start)
  }

  if sheet.rulings.has(draft.start) { return draft.start }
  if sheet.rulings.is_empty() { return none }
  at = try layout.piece_at(draft.start)
  above = if was_part_of_above(Int(at) - 1, layout) { Int(at) - 2 } else { Int(at) - 1 }
  heading = try layout.pieces.get(if draft.label.is_empty() { above } else { at })
  if not heading.opens_with_exam_heading(layout.words) { return none }
  if heading.kind == :question and heading.start != draft.start { return none }
  for word in heading.start..heading.end {
    if sheet.rulings.has(word) and not sheet.corrections.has(word) { return word }
  }

  none
}

// Whether this piece is a bare "Part A", which an earlier page read as the passage's last line, or
// a task that it read as more of the heading above.
fn was_part_of_above(at: Int, layout: Layout) -> Bool {
  (some(above), some(piece)) = (layout.pieces.get(at - 1), layout.pieces.get(at)) else return false
  if piece.kind == :task {
    return above.kind == :note and not piece.opens_with_exam_heading(layout.words)
  }

  above.kind == :passage and piece.kind == :note and cues.is_bare_name(piece.text(layout.words))
}

// Whether one stem is the other with more lines above it.
fn differ_only_above(saved: Str, stem: Str) -> Bool {
  before = without_ticks(saved)
  before.ends_with("\n{stem}") or stem.ends_with("\n{before}")
}

// A choice may have been saved with a tick or a heading still in its words.
fn reread_stem(saved: Text, draft: Draft, has_moved: Bool) -> Text {
  stem = without_ticks(saved)
  is_same = stem == draft.stem
    or cues.after_exam_heading(stem) == draft.stem
    or (has_moved and differ_only_above(saved, draft.stem))
  if is_same { draft.stem } else { saved }
}

// It may also have the comma that came before a tick, or lack the tick that labels "True".
fn reread_answer(answer: Text, draft: Draft, layout: Layout) -> Text {
  options = draft.options
  if options.has(answer) { return answer }
  if true_false.find_word(answer, options) is some(labeled) { return options[labeled] }
  if drafts.without_separator(answer) is some(bare) and is_still_written(answer, draft, layout) {
    return without_ticks(bare)
  }

  without_ticks(answer)
}

// Whether the worksheet still has this option, comma and all. If "Yes," has been reworded, "Yes" is
// a different option.
fn is_still_written(answer: Str, draft: Draft, layout: Layout) -> Bool {
  at = layout.piece_at(draft.start) else return false
  for part in layout.pieces[at + 1..] {
    if part.kind == :question { break }
    written = without_label(part.text(layout.words)).trim_prefix("(").replace("\n", " ")
    if without_ticks(written) == without_ticks(answer).trim_prefix("(") { return true }
  }

  false
}

// A passage may have been saved as beginning under its exam heading, its name or its opening, at a
// verse that it quotes, or above a line of marks.
fn passage_start(word: Size, sheet: Worksheet, layout: Layout) -> Size? {
  at = try layout.piece_at(word)
  piece = layout.pieces[at]
  if piece.kind != :passage { return opened_by(at, layout.pieces) }
  is_under_opening = layout.words[word].starts_line()
    and not (sheet.corrections.has(word) or has_heading(piece, layout.words))
  is_at_verse = cues.introduces_verse(join(layout.words[word..piece.end]))
  is_under_heading =
    piece.opens_with_exam_heading(layout.words) or has_ordinal_name(piece, layout.words)
  if is_at_verse or is_under_heading or is_under_opening { piece.start } else { none }
}
