// Keeps the text that stands between an instruction and its questions, which is first guessed to be
// left out.
import ../text/script { first_line, is_sign, terms }
import ../text/words { Word }
import ./cues
import ./guesses { Guesses }
import ./instructions { Instruction, ends_in_colon, read_instruction, read_request }
import ./passages { has_heading }
import ./pieces { Kind, Piece }
import ./tasks { pieces_under }

// Adds the boundaries that part such a text from what's still left out.
pub fn cut(words: [Word], edit marks: List<Kind?>, guesses: Guesses) {
  claim marks.size == old marks.size

  guessed = pieces.cut(marks)
  var last_of_task = -1
  for at, piece in guessed {
    if piece.kind == :task {
      cut_out_marks(at, guessed, words, edit marks)
      last_of_task = at + pieces_under(at, guessed, words).size
    }

    // Under a task, "Read the letter:" is one of that task's lines.
    if at > last_of_task and asks_to_read(piece, words, guesses: guesses) {
      begin_passage(at, guessed, words, edit marks)
    }
  }
}

fn cut_out_marks(task: Size, all: [Piece], words: [Word], edit marks: List<Kind?>) {
  claim marks.size == old marks.size

  for note in pieces_under(task, all, words).filter(it => it.kind == :note) {
    for line in note.lines(words) {
      if not cues.gives_only_marks(line.text(words)) { continue }
      marks[line.start] = :note
      if line.end < note.end { marks[line.end] = :note }
    }
  }
}

// Whether a piece that's left out begins as "Read and choose:" or "Read the letter:" does.
pub fn asks_to_read(piece: Piece, words: [Word], guesses: Guesses = Guesses {}) -> Bool {
  if piece.kind != :note { return false }
  line = first_line(piece.text(words))
  read_instruction(line)?.asks_to_read()
    else (guesses.requests_to_read and read_request(line) is not none)
}

// The lines under such an instruction are a passage, or the start of one that has no heading.
fn begin_passage(request: Size, all: [Piece], words: [Word], edit marks: List<Kind?>) {
  claim marks.size == old marks.size

  under = pieces_under(request, all, words)
  notes = all[request..=request + (under.find_where(it => it.kind != :note) else under.size)]
  lines = notes.flat_map(note => note.lines(words))
  texts = lines.map(line => line.text(words))
  is_wrapped = not ends_in_colon(texts[0])
    and texts.get(1) is some(next)
    and ends_in_colon(next)
    and is_about_options(next)
  is_under_passage = all[..request].last_where(it => it.kind != :note)?.kind == :passage
  skipped = if is_wrapped { 2 } else { 1 }
  first =
    skipped + (texts[skipped..].find_where(text => is_to_read(text, is_under_passage)) else return)
  for line in lines[first..] { marks[line.start] = none }
  marks[lines[first].start] = :passage
  if under.get(notes.size - 1)?.kind == :opening {
    marks[lines[first].start] = :opening
  } else if under.get(notes.size - 1) is some(next) and next.kind == :passage {
    if not has_heading(next, words) { marks[next.start] = none }
  } else if cues.gives_only_marks(texts[texts.size - 1]) {
    marks[lines[lines.size - 1].start] = :note
  }
}

// The end of "Read carefully and then choose the correct option from a, b, c or d:".
pub fn is_about_options(line: Str) -> Bool { not Instruction("Choose {line}").is_task() }

// Directions mustn't take the place of a passage that's just above them.
fn is_to_read(line: Str, is_under_passage: Bool) -> Bool {
  (not terms(line).is_empty() or line.char_list().any(is_sign))
    and not cues.gives_only_marks(line)
    and not (is_under_passage and cues.is_about_task(line))
}

// The first word of each piece that isn't left out after all, since it's under a task. `corrected`
// has the words at which the editor has corrected a boundary, and `left_out` those at which she has
// left out a question.
pub fn find_rest_of_tasks(
  words: [Word],
  all: [Piece],
  corrected: [Size],
  left_out: [Size],
) -> Set<Size> {
  claim every word in corrected { not result.has(word) }

  var starts = Set<Size>()
  for at, task in all {
    if task.kind != :task { continue }
    var may_follow_question = false
    for piece in pieces_under(at, all, words) {
      if left_out.has(piece.start) { break }
      if piece.kind != :note { continue }
      if corrected.has(piece.start) {
        may_follow_question = true
        continue
      }

      // A question that she left out may have an explanation.
      text = piece.text(words)
      is_left_out =
        cues.gives_only_marks(text) or (may_follow_question and cues.is_explanation(text))
      if not is_left_out { starts.add(piece.start) }
    }
  }

  starts
}
