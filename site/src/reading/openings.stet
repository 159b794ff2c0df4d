// A passage with no heading is first guessed to begin at a long line. The short lines between that
// and the nearest instruction or section's heading above are its opening.
import ../text/script {
  cut_while, first_char, first_line, is_arabic_letter, is_digit, is_letter, terms,
}
import ../text/words { Word }
import ./cues
import ./instructions { ends_in_colon, read_instruction }
import ./key { read_key }
import ./passages { opened_by }
import ./pieces { Kind, Piece }
import ./statements { asks_true_or_false }
import ./texts_under { is_about_options }

// Moves each passage's boundary up to its opening. A line of marks is still left out, so the lines
// above one are a piece of their own.
pub fn begin_passages(words: [Word], edit marks: List<Kind?>) {
  claim marks.size == old marks.size

  for opening in find(words, pieces.cut(marks)) {
    var kind = Kind.passage
    for line in reverse opening.lines(words) {
      if cues.gives_only_marks(line.text(words)) {
        kind = :opening
        continue
      }

      marks[line.end] = if marks[line.end] == kind { none } else { :note }
      marks[line.start] = kind
    }
  }
}

// Each opening, which ends where its passage was guessed to begin.
pub fn find(words: [Word], guessed: [Piece]) -> List<Piece> {
  var found = List<Piece>()
  first_question = guessed.find_where(piece => piece.kind == :question) else guessed.size
  for at, piece in guessed {
    if piece.kind != :passage or stands_over(first_line(piece.text(words))) { continue }
    lines = last_lines(guessed[..at], words)
    first = where_opening_begins(lines, words, at < first_question) else continue
    if lines.get(first) is some(line) {
      found.push(Piece { kind: :opening, start: line.start, end: piece.start })
    }
  }

  found
}

// The lines that come after the last question, passage or entry of a key among these pieces. They
// begin at a task, if there's one after that.
fn last_lines(all: [Piece], words: [Word]) -> List<Piece> {
  last = all.find_last_where(piece => piece.kind is not :note | :answer)
  var lines = List<Piece>()
  for piece in all[(last else 0)..] {
    if piece.kind is not :note | :task | :answer | :key { continue }
    for line in piece.lines(words) {
      if gives_answers(line, lines, words) { lines.clear() } else { lines.push(line) }
    }
  }

  lines
}

// A key runs on over any line that has a number, and an example has an answer of its own.
fn gives_answers(line: Piece, above: [Piece], words: [Word]) -> Bool {
  text = line.text(words)
  match line.kind {
    :key => not read_key(text).is_empty()
      or terms(text).all(term => cues.is_number(term) or statements.is_cell(term))
    :answer =>
      not (cues.tells_of_solution(text) or above.any(it => cues.is_example(it.text(words))))
    else => false
  }
}

// Which of the lines above a passage is just under the nearest instruction or section's heading.
fn where_opening_begins(lines: [Piece], words: [Word], is_at_top: Bool) -> Size? {
  texts = lines.map(line => line.text(words))
  nearest = lines.find_last_where(line => line.kind == :task or stands_over(line.text(words)))
  if nearest is some(at) and lines[at].kind == :task { return instruction_size(texts[..=at]) }

  if nearest is some(at) and not is_title(at, texts, is_at_top) {
    return if is_wrapped(texts[at..]) { at + 2 } else { at + 1 }
  }

  from = nearest else 0
  texts[from..].find_where(text => only_says_to_read(text)).map(it => from + it + 1)
}

// A command that wasn't taken for a task may be a line of a dialogue or an explanation.
fn stands_over(line: Str) -> Bool {
  cues.begins_section(line)
    or cues.after_numbered_name(line) is not none
    or cues.is_instruction(line)
    or cues.is_passage_heading(line)
    or (read_instruction(line) is some(said) and (not said.is_task() or ends_in_colon(line)))
}

// "Read the letter:" is no task, and heads no passage. Under another instruction it's a direction.
fn only_says_to_read(line: Str) -> Bool {
  cues.says_to_read(terms(line).first() else "") and (ends_in_colon(line) or line.ends_with("."))
}

// Whether the line at `at` is the worksheet's title, though it begins as a section's heading does.
fn is_title(at: Size, lines: [Text], is_at_top: Bool) -> Bool {
  lines[..=at].all(line => cues.may_be_title(line) or not stands_over(line))
    and ((is_at_top and cues.names_worksheet(lines[at]))
      or lines[at + 1..].any(line => cues.asks_for_name(line)))
}

// Whether the second of these lines is the end of an instruction, as "a, b, c or d:" is.
fn is_wrapped(lines: [Text]) -> Bool {
  lines is [first, second, ..]
    and read_instruction(first) is not none
    and not ends_in_colon(first)
    and is_about_options(second)
    and (ends_in_colon(second) or first_char(second) is some('a'..='z'))
}

const linking_words =
  terms("a an the to in into of or and for from with من في أو إلى على عن أمام ثم")

// How many of a task's lines are its own. One that's long, and has no colon, was guessed to run on
// to the next line, whatever that says.
fn instruction_size(lines: [Text]) -> Size {
  if ends_in_colon(lines[lines.size - 1]) { return lines.size }
  for at in 1..lines.size {
    first = first_char(cut_while(lines[at], char => not is_letter(char) and not is_digit(char)).1)
      else continue
    begins_anew =
      first is 'A'..='Z' or (is_arabic_letter(first) and not cues.speaks_of_exercise(lines[at]))
    is_whole = not linking_words.has(terms(lines[at - 1]).last() else "")
      and asks_true_or_false(lines[..at].join("\n")) == asks_true_or_false(lines.join("\n"))
    if begins_anew and is_whole { return at }
  }

  lines.size
}

// Leaves out each piece that was guessed to open a passage that the editor has since taken away.
pub fn without_stranded(all: [Piece], corrected: [Size]) -> List<Piece> {
  claim result.size == all.size
  claim every at, piece in all {
    result[at].start == piece.start
      and result[at].end == piece.end
      and (result[at].kind == piece.kind
        or (piece.kind == :opening and result[at].kind == :note and not corrected.has(piece.start)))
  }

  List.filled_by(all.size, at => {
    piece = all[at]
    is_stranded =
      piece.kind == :opening and opened_by(at, all) is none and not corrected.has(piece.start)
    if is_stranded { Piece { ..piece, kind: :note } } else { piece }
  })
}
