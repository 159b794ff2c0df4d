// The first edition left out the text under an instruction. Its worksheets gain those texts, in
// such a way that what the editor had decided still means what it did.
import ../reading/cues
import ../reading/find_boundaries {
  find_boundaries, full_line, max_lines_under_instruction, passage_length,
}
import ../reading/find_options { find_options }
import ../reading/instructions { ends_in_colon, read_instruction }
import ../reading/numbered_headings { is_plain_number }
import ../reading/passages { has_heading }
import ../reading/pieces { Kind, Piece }
import ../reading/review { Finding, Review }
import ../reading/tasks { pieces_under }
import ../reading/texts_under
import ../reading/worksheet { Choice, Ruling, Worksheet }
import ../text/labels { read_label }
import ../text/script { first_line, terms }
import ../text/words { Word, join, split_words }
import ./choices { revise_choices }
import ./editions { Edition }

pub fn with_texts(older: Worksheet) -> Worksheet {
  claim result.title == older.title and result.text == older.text
  claim result.edition == :parted_openings

  var sheet = Worksheet { ..copy older, edition: :parted_openings }
  if sheet.corrections.is_empty() and sheet.rulings.is_empty() { return sheet }
  words = split_words(sheet.text)
  seen = seen_then(words)
  if not sheet.corrections.is_empty() {
    keep_her_pieces(edit sheet, words, seen)
    keep_her_lines_out(edit sheet, seen)
  }

  if sheet.rulings.any((_, ruling) => ruling.passage is :to(_)) {
    keep_attachments(edit sheet, seen)
  }

  if sheet.rulings.any((_, ruling) => ruling.choice is not none) {
    review = Review(sheet)
    revise_choices(
      edit sheet.rulings,
      review.findings,
      (it, now) => under_new_task(it, now, review),
    )
  }

  sheet
}

// A piece that she marked isn't cut at a boundary that she never saw.
fn keep_her_pieces(edit sheet: Worksheet, words: [Word], seen: [Kind?]) {
  var now = find_boundaries(words, guesses: Edition.parted_openings.guesses()), is_hers = false
  texts_under.cut(words, edit now, Edition.parted_openings.guesses())
  for word in 0..words.size {
    correction = sheet.corrections.get(word)
    if seen[word] is not none or correction is some(:begins(_)) {
      is_hers = correction is not none
    } else if now[word] is not none and is_hers {
      sheet.corrections[word] = :joins_previous
    } else if now[word] is not none {
      // She may have moved another boundary past this word.
      _ = sheet.corrections.swap_remove(word)
    }
  }
}

fn keep_her_lines_out(edit sheet: Worksheet, seen: [Kind?]) {
  layout = sheet.layout()
  var is_out = false
  for at, piece in layout.pieces {
    if sheet.corrections.has(piece.start) {
      is_out = piece.kind == :note and seen[piece.start] == :passage
      continue
    }

    // Statements were read as more of their passage, and so left out with it.
    is_out = is_out
      and piece.kind == :question
      and layout.pieces.get(at + 1)?.kind != :option
      and not cues.is_asking(piece.text(layout.words))
    if is_out { sheet.corrections[piece.start] = :joins_previous }

    // She could also leave something out by joining it to lines that were left out then.
    if piece.kind is not :rest_of_task | :passage { continue }
    if seen[..=piece.start].last_where(mark => mark is not none) != some(some(:note)) { continue }
    for word in piece.start..piece.end {
      if seen[word] is none { continue }
      if sheet.corrections.has(word) { sheet.corrections[word] = :begins(:note) }
      if sheet.corrections.has(word) or seen[word] != :note { break }
    }
  }
}

// A passage may have gained lines above it, or lost the instruction that it began with.
fn keep_attachments(edit sheet: Worksheet, seen: [Kind?]) {
  review = Review(sheet)
  (all, words) = (review.layout.pieces, review.layout.words)
  for finding in review.findings {
    ruling = finding.ruling
    :to(word) = ruling.passage else continue
    if seen.get(word) != some(some(:passage)) or sheet.corrections.has(word) { continue }
    at = review.layout.piece_at(word) else continue
    own = [all[at]] + pieces_under(at, all, words)
    if own.first_where(piece => piece.kind == :passage) is some(passage) {
      sheet.rulings[finding.start] = Ruling { ..ruling, passage: :to(passage.start) }
    } else if all[at].kind == :task and (finding.task else word) == word {
      // Without its instruction, the text is too short for a passage.
      sheet.rulings[finding.start] = Ruling { ..ruling, passage: :detached, task: :to(word) }
    }
  }
}

// A choice stands if its task has only gained lines, or had been missed. One that had lapsed
// already, as she changed its task, stays so.
fn under_new_task(choice: Choice, finding: Finding, review: Review) -> Choice? {
  (some(start), some(task)) = (finding.task, finding.draft.task) else return none
  layout = review.layout
  is_new = was_missed(try layout.piece_at(start), layout.pieces, layout.words)
  stands = match choice.task {
    :task(seen) => has_grown(seen, task)
      or (is_new and review.tasks.any(other => other.start < start and has_grown(seen, other.text)))
    :no_task => is_new
    :unrecorded => false
  }

  if stands { Choice { ..choice, task: :task(task) } } else { none }
}

// Whether this is the task that she saw, with more lines or without its marks.
fn has_grown(seen: Str, task: Str) -> Bool { without_marks(task).starts_with(without_marks(seen)) }

fn without_marks(task: Str) -> List<Text> {
  task.lines().filter(line => not cues.gives_only_marks(line)).map(line => Text(line))
}

// The boundaries as that page guessed them. It read an instruction over a text as the start of a
// passage, or as more of the piece above.
fn seen_then(words: [Word]) -> List<Kind?> {
  var seen = find_boundaries(words, guesses: Edition.parted_openings.guesses())
  guessed = pieces.cut(seen)
  for at, piece in guessed {
    line = first_line(piece.text(words))
    is_heading = cues.begins_section(line)
      or cues.is_instruction(line)
      or read_label(line)?.number() is not none
    if piece.kind is not :task | :note or is_heading or read_instruction(line) is none { continue }
    if not was_out_of_reach(at, guessed, words) { continue }
    above = guessed.get(Int(at) - 1)?.kind
    seen[piece.start] = if above != :passage and is_long_over_text(at, guessed, words) {
      :passage
    } else if above is some(:note | :passage) {
      none
    } else {
      :note
    }

    for under in pieces_under(at, guessed, words) {
      is_own =
        under.kind == :note or (seen[piece.start] == :passage and not has_heading(under, words))
      if not is_own { break }
      seen[under.start] = none
    }
  }

  seen
}

// Whether an instruction is a full line, and with the text under it as long as a passage.
fn is_long_over_text(at: Size, all: [Piece], words: [Word]) -> Bool {
  line = first_line(all[at].text(words))
  if read_label(line) is not none or terms(line).size < full_line { return false }
  under = pieces_under(at, all, words)
  size = under.find_where(piece => has_heading(piece, words)) else under.size
  terms(join(words[all[at].start..all[at + size].end])).size >= passage_length
}

// Whether that page lost this task, because of the text between it and the next question.
fn was_missed(task: Size, all: [Piece], words: [Word]) -> Bool {
  was_out_of_reach(task, all, words)
    or (not pieces_under(task, all, words).is_empty()
      and looks_like_question(lines_to_question(task, all, words)))
}

// It looked past only a few short lines for a question, and past none under a passage.
fn was_out_of_reach(instruction: Size, all: [Piece], words: [Word]) -> Bool {
  lines = lines_to_question(instruction, all, words)
  next = all[instruction..].first_where(piece => piece.kind is :passage | :question)
  next?.kind == :passage
    or lines.size > max_lines_under_instruction
    or (not ends_in_colon(lines[0]) and is_long_over_text(instruction, all, words))
    or (all.get(Int(instruction) - 1)?.kind == :passage
      and not pieces_under(instruction, all, words).is_empty())
}

fn lines_to_question(from: Size, all: [Piece], words: [Word]) -> List<Text> {
  end = all[from..].first_where(piece => piece.kind == :question)?.start else words.size
  join(words[all[from].start..end]).lines().map(line => Text(line))
}

// Whether a task and its lines have a question's number, options or answer.
fn looks_like_question(lines: [Text]) -> Bool {
  is_plain_number(read_label(lines[0]))
    or find_options(split_words(lines.join("\n"))) is not none
    or find_options(split_words(lines[0])) is not none
    or lines[1..].any(line => read_label(line) is not none or cues.is_answer_line(line))
}
