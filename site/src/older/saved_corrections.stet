// A correction is saved by its word's place, as some version of the page read the text. These
// keep the oldest ones meaning what they did. No record says whether it has any, so they apply
// whenever a worksheet is read, and change nothing unless it has been corrected.
import ../reading/cues
import ../reading/instructions { ends_in_colon, read_instruction }
import ../reading/passages { has_ordinal_name }
import ../reading/pieces { Kind, Piece }
import ../reading/worksheet { Correction }
import ../text/labels { read_label }
import ../text/words { Word }

// Changes the guessed boundaries, where the editor corrected other guesses than today's.
pub fn fit_guesses(all: [Word], corrections: Map<Size, Correction>, edit marks: List<Kind?>) {
  claim marks.size == old marks.size

  restore_stars(all, corrections, edit marks)
  keep_misread_options_out(all, corrections, edit marks)
  keep_whole(all, corrections, edit marks)
}

// In "b) x * c) y", the page once began an option at the star. A correction to only one of "*" and
// "c)" was saved then, so the other is read as she saw it.
fn restore_stars(all: [Word], corrections: Map<Size, Correction>, edit marks: List<Kind?>) {
  for star in 0..all.size {
    label = star + 1
    if not is_lone_star(all, star) or marks[label] != :option { continue }
    if marks[..star].last_where(mark => mark is not none) is not some(some(:option)) { continue }
    if corrections.get(label) == :joins_previous { marks[star] = :option }
    if corrections.has(star) and all[label].gap == :space { marks[label] = none }
  }
}

fn is_lone_star(all: [Word], word: Int) -> Bool {
  all.get(word) is some(star)
    and star.text == "*"
    and not star.starts_line()
    and all.get(word + 1)?.gap is some(:space | :wide)
}

// The words whose boundaries are saved along with a new correction at `word`. A star and the word
// after it are saved together, so that `restore_stars` doesn't take one for an old correction.
pub fn to_save_along(word: Size, all: [Word]) -> List<Size> {
  var along = List<Size>()
  for star in max(word, 1) - 1..=word {
    if is_lone_star(all, star) { along.extend([star, star + 1]) }
  }

  along
}

// The page once took "2 ...... 3" and its options for a key's table. If the editor left that out,
// she saved nothing about the options, which mustn't now join the question before. Nor did she if
// she left out "Question 2:" when the numbered lines under it were taken for its options.
fn keep_misread_options_out(
  all: [Word],
  corrections: Map<Size, Correction>,
  edit marks: List<Kind?>,
) {
  var kind = Kind.note, was_misread = false, was_list = false
  for word in 0..all.size {
    if marks[word] is some(:note | :task | :passage | :key) {
      was_list =
        corrections.has(word) and cues.after_numbered_name(rest_of_line(all[word..])) is not none
    }

    if marks[word] == :question {
      was_misread =
        corrections.has(word) and (was_list or cues.is_number_row(rest_of_line(all[word..])))
    }

    if was_misread and kind == :note and marks[word] is some(:option | :rest | :answer) {
      marks[word] = none
    }

    mark = if corrections.get(word) is some(correction) { correction.mark() } else { marks[word] }
    kind = mark else kind
  }
}

// The page once left out a task and the lines around it as one piece. If the editor made a question
// or a passage of that, it isn't cut now, except at an instruction's colon under a passage.
fn keep_whole(all: [Word], corrections: Map<Size, Correction>, edit marks: List<Kind?>) {
  if corrections.is_empty() { return }
  var guessed = Kind.note, kind = Kind.note
  for word in 0..all.size {
    if marks[word] is some(next) {
      was_joined = (guessed, next) is (:note | :task, :task) | (:task, :note)
      guessed = next
      if was_joined and kind is :question | :passage and stays_in(kind, rest_of_line(all[word..])) {
        marks[word] = none
      }
    }

    mark = if corrections.get(word) is some(correction) { correction.mark() } else { marks[word] }
    kind = mark else kind
  }
}

fn stays_in(kind: Kind, line: Str) -> Bool {
  is_heading =
    cues.begins_section(line) or cues.is_instruction(line) or read_label(line) is not none
  ends_passage = kind == :passage and read_instruction(line) is not none and ends_in_colon(line)
  not is_heading and not ends_passage
}

fn rest_of_line(all: [Word]) -> Text {
  words.join(all[..(all[1..].find_where(word => word.starts_line()) else all.size - 1) + 1])
}

// An earlier page read "النص الثاني:" as a line of the passage above it.
pub fn may_have_been_inside(pieces: [Piece], at: Int, words: [Word]) -> Bool {
  (some(above), some(piece)) = (pieces.get(at - 1), pieces.get(at)) else return false
  above.kind == :passage and piece.kind == :passage and has_ordinal_name(piece, words)
}
