// A passage with no heading is first guessed to begin at a long line. The short lines between that
// and the nearest instruction or section's heading above are its opening.
import ../text/script { first_char, terms }
import ../text/words { Word }
import ./cues
import ./instructions { ends_in_colon, read_instruction }
import ./passages { has_heading, opened_by }
import ./pieces { Kind, Piece }
import ./texts_under { is_about_options }

// Moves each passage's boundary up to its opening. A line of marks is still left out, so the lines
// above one are a piece of their own.
pub fn begin_passages(words: [Word], edit marks: List<Kind?>) {
  claim marks.size == old marks.size

  for opening in find(words, pieces.cut(marks)) {
    var kind = Kind.passage
    for line in reverse opening.lines(words) {
      if cues.gives_only_marks(line.text(words)) {
        kind = :opening
        continue
      }

      marks[line.end] = if marks[line.end] == kind { none } else { :note }
      marks[line.start] = kind
    }
  }
}

// Each opening, which ends where its passage was guessed to begin.
pub fn find(words: [Word], guessed: [Piece]) -> List<Piece> {
  var found = List<Piece>(), first: Size = 0
  for at, piece in guessed {
    if piece.kind == :passage and not has_heading(piece, words) {
      above = guessed[first..at].flat_map(it => it.lines(words))
      if above.get(first_line(above, words, first == 0) else above.size) is some(line) {
        found.push(Piece { kind: :opening, start: line.start, end: piece.start })
      }
    }

    if piece.kind is not :note | :task { first = at + 1 }
  }

  found
}

// Which of the lines above a passage is just under the nearest instruction or section's heading.
fn first_line(lines: [Piece], words: [Word], is_at_top: Bool) -> Size? {
  nearest = try lines.find_last_where(it => it.kind == :task or stands_over(it.text(words)))
  texts = lines[nearest..].map(line => line.text(words))
  if lines[nearest].kind == :task { return nearest + 1 }
  if is_title(texts, is_at_top) { return none }
  if is_wrapped(texts) { nearest + 2 } else { nearest + 1 }
}

// A command that wasn't taken for a task may be a line of a dialogue or an explanation.
fn stands_over(line: Str) -> Bool {
  cues.begins_section(line)
    or cues.after_numbered_name(line) is not none
    or cues.is_instruction(line)
    or cues.is_passage_heading(line)
    or (read_instruction(line) is some(said) and (not said.is_task() or ends_in_colon(line)))
}

// Whether the first of these lines is the worksheet's title, though it begins as a section's
// heading does.
fn is_title(lines: [Text], is_at_top: Bool) -> Bool {
  cues.may_be_title(lines[0])
    and ((is_at_top and cues.names_worksheet(lines[0]))
      or lines[1..].any(line => cues.asks_for_name(line)))
}

// Whether the second of these lines is the end of an instruction, as "a, b, c or d:" is.
fn is_wrapped(lines: [Text]) -> Bool {
  lines is [first, second, ..]
    and read_instruction(first) is not none
    and not ends_in_colon(first)
    and is_about_options(second)
    and (ends_in_colon(second) or first_char(second) is some('a'..='z'))
}

// The piece at `at`, which is left out if it was guessed to open a passage that the editor has
// since taken away.
pub fn unless_stranded(at: Size, all: [Piece], corrected: [Size]) -> Piece {
  claim result.start == all[at].start and result.end == all[at].end
  claim result == all[at] or not corrected.has(all[at].start)

  piece = all[at]
  is_stranded =
    piece.kind == :opening and opened_by(at, all) is none and not corrected.has(piece.start)
  if is_stranded { Piece { ..piece, kind: :note } } else { piece }
}
