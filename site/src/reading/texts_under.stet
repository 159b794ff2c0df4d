// Keeps the text that stands between an instruction and its questions, which is first guessed to be
// left out.
import ../text/words { Word, lines_of }
import ./cues
import ./pieces { Kind, Piece }
import ./tasks { pieces_under }

// Adds the boundaries that part such a text from what's still left out.
pub fn cut(words: [Word], edit marks: List<Kind?>) {
  claim marks.size == old marks.size

  guessed = pieces.cut(marks)
  for at, piece in guessed {
    if piece.kind != :task { continue }
    for note in pieces_under(at, guessed, words).filter(it => it.kind == :note) {
      for line in lines_in(note, words) {
        if not cues.gives_only_marks(line.text(words)) { continue }
        marks[line.start] = :note
        if line.end < note.end { marks[line.end] = :note }
      }
    }
  }
}

fn lines_in(piece: Piece, words: [Word]) -> List<Piece> {
  lines_of(words[piece.start..piece.end])
    .map(line => Piece { ..piece, start: piece.start + line.start, end: piece.start + line.end })
}

// The first word of each piece that isn't left out after all, since it's under a task. `corrected`
// has the words at which the editor has corrected a boundary.
pub fn find_rest_of_tasks(words: [Word], all: [Piece], corrected: [Size]) -> Set<Size> {
  claim every word in corrected { not result.has(word) }

  var starts = Set<Size>()
  for at, task in all {
    if task.kind != :task { continue }
    var may_follow_question = false
    for piece in pieces_under(at, all, words) {
      if piece.kind != :note { continue }
      if corrected.has(piece.start) {
        may_follow_question = true
        continue
      }

      // A question that she left out may have an explanation.
      text = piece.text(words)
      is_left_out =
        cues.gives_only_marks(text) or (may_follow_question and cues.is_explanation(text))
      if not is_left_out { starts.add(piece.start) }
    }
  }

  starts
}
