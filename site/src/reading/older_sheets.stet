// An earlier page left out the text under an instruction. A worksheet that it saved is brought
// forward once, so that what the editor had decided still means what it did.
import ../text/labels { read_label }
import ../text/script { terms }
import ../text/words { Word, join, split_words }
import ./cues
import ./find_boundaries { find_boundaries, full_line, max_lines_under_instruction, passage_length }
import ./find_options { find_options }
import ./instructions { ends_in_colon, read_instruction }
import ./numbered_headings { is_plain_number }
import ./pieces { Kind, Piece }
import ./review { Review }
import ./tasks { pieces_under }
import ./texts_under
import ./worksheet { Choice, Ruling, Worksheet }

pub fn brought_forward(older: Worksheet) -> Worksheet {
  claim result.title == older.title and result.text == older.text and not result.is_older

  var sheet = Worksheet { ..older, is_older: false }
  if sheet.corrections.is_empty() and sheet.rulings.is_empty() { return sheet }
  words = split_words(sheet.text)
  seen = seen_then(words)
  keep_her_pieces(edit sheet, words, seen)
  keep_her_rulings(edit sheet, seen)
  sheet
}

// A piece that she marked isn't cut at a boundary that she never saw.
fn keep_her_pieces(edit sheet: Worksheet, words: [Word], seen: [Kind?]) {
  var now = find_boundaries(words), is_hers = false
  texts_under.cut(words, edit now)
  for word in 0..words.size {
    correction = sheet.corrections.get(word)
    if seen[word] is not none or correction is some(:begins(_)) {
      is_hers = correction is not none
    } else if now[word] is not none and is_hers {
      sheet.corrections[word] = :joins_previous
    } else if now[word] is not none {
      // She may have moved another boundary past this word.
      _ = sheet.corrections.swap_remove(word)
    }
  }

  // She could leave something out by joining it to lines that were left out then.
  for piece in sheet.layout().pieces {
    if piece.kind is not :rest_of_task | :passage or sheet.corrections.has(piece.start) { continue }
    if seen[..=piece.start].last_where(mark => mark is not none) != some(some(:note)) { continue }
    for word in piece.start..piece.end {
      if seen[word] is none { continue }
      if sheet.corrections.has(word) { sheet.corrections[word] = :begins(:note) }
      if sheet.corrections.has(word) or seen[word] != :note { break }
    }
  }
}

fn keep_her_rulings(edit sheet: Worksheet, seen: [Kind?]) {
  layout = sheet.layout()
  for _, edit ruling in sheet.rulings {
    :to(word) = ruling.passage else continue
    if seen.get(word) != some(some(:passage)) or sheet.corrections.has(word) { continue }
    at = layout.piece_at(word) else continue
    own = [layout.pieces[at]] + pieces_under(at, layout.pieces, layout.words)
    if own.first_where(piece => piece.kind == :passage) is some(passage) {
      ruling.passage = :to(passage.start)
    } else if own[0].kind == :task and ruling.task == :automatic {
      // Without its instruction, the text is too short for a passage.
      (ruling.passage, ruling.task) = (:detached, :to(word))
    }
  }

  for finding in Review(sheet).findings {
    (some(choice), some(task)) = (finding.ruling.choice, finding.draft.task) else continue
    stands = match choice.task {
      :task(text) => lines_of(task).starts_with(lines_of(text))
      :no_task => finding.task is some(start)
        and layout.piece_at(start) is some(at)
        and was_missed(at, layout.pieces, layout.words)
      :unrecorded => false
    }

    if not stands { continue }
    sheet.rulings[finding.start] = Ruling {
      ..finding.ruling,
      choice: Choice { ..choice, task: :task(task) },
    }
  }
}

// The boundaries as that page guessed them. It read some instructions, with the text under them,
// as the start or the end of a passage.
fn seen_then(words: [Word]) -> List<Kind?> {
  var seen = find_boundaries(words)
  guessed = pieces.cut(seen)
  for at, piece in guessed {
    if piece.kind is not :task | :note { continue }
    if ended_passage(at, guessed, words) {
      seen[piece.start] = none
    } else if began_passage(at, guessed, words) and was_missed(at, guessed, words) {
      seen[piece.start] = :passage
    } else {
      continue
    }

    for under in pieces_under(at, guessed, words) {
      if cues.is_passage_heading(first_line(under, words)) { break }
      seen[under.start] = none
    }
  }

  seen
}

// Whether an instruction is a full line, and with the text under it as long as a passage.
fn began_passage(at: Size, all: [Piece], words: [Word]) -> Bool {
  line = first_line(all[at], words)
  if not is_plain_instruction(line) or terms(line).size < full_line { return false }
  under = pieces_under(at, all, words)
  headless = under[
    ..(under.find_where(it => cues.is_passage_heading(first_line(it, words))) else under.size)
  ]
  terms(join(words[all[at].start..(headless.last()?.end else all[at].end)])).size >= passage_length
}

// Whether a task that has lines of its own is directly under a passage.
fn ended_passage(at: Size, all: [Piece], words: [Word]) -> Bool {
  all[at].kind == :task
    and all.get(Int(at) - 1)?.kind == :passage
    and is_plain_instruction(first_line(all[at], words))
    and not pieces_under(at, all, words).is_empty()
}

fn is_plain_instruction(line: Str) -> Bool {
  read_instruction(line) is not none
    and read_label(line) is none
    and not (cues.begins_section(line) or cues.is_instruction(line))
}

// Whether that page lost this task, because of the text between it and the next question.
fn was_missed(task: Size, all: [Piece], words: [Word]) -> Bool {
  between = all[task..][..(all[task..].find_where(it => it.kind == :question) else all.size - task)]
  lines = between.flat_map(piece => piece.text(words).lines().map(line => Text(line)))
  between.any(piece => piece.kind == :passage)
    or lines.size > max_lines_under_instruction
    or (not ends_in_colon(lines[0]) and began_passage(task, all, words))
    or ended_passage(task, all, words)
    or (between.size > 1 and looks_like_question(lines))
}

// Whether a task and its lines have a question's number, options or answer.
fn looks_like_question(lines: [Text]) -> Bool {
  is_plain_number(read_label(lines[0]))
    or find_options(split_words(lines.join("\n"))) is not none
    or find_options(split_words(lines[0])) is not none
    or lines[1..].any(line => read_label(line) is not none or cues.is_answer_line(line))
}

fn first_line(piece: Piece, words: [Word]) -> Text { piece.text(words).cut('\n').0 }

// A task's lines, apart from any marks.
fn lines_of(task: Str) -> List<Text> {
  task.lines().filter(line => not cues.gives_only_marks(line)).map(line => Text(line))
}
