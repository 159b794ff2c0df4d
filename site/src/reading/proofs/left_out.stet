part of left_out

// No option or answer line is guessed between a left-out question and the next question.
spec fn are_kept_apart(corrections: Map<Size, Correction>, marks: [Kind?], end: Int) -> Bool {
  every part in 0..end {
    if is_part(marks[part]) and not corrections.has(part) {
      every start in 0..part {
        corrections.get(start) != :leaves_out or has_question(corrections, marks, start, part)
      }
    }
  }
}

spec fn has_question(
  corrections: Map<Size, Correction>,
  marks: [Kind?],
  after: Int,
  before: Int,
) -> Bool {
  any word in after + 1..before {
    (if corrections.get(word) is some(it) { it.mark() } else { marks[word] }) == :question
  }
}

// `marks` are those that were guessed, with the corrections made, and `pieces` are cut at them.
pub proof fn pieces_give_nothing(
  corrections: Map<Size, Correction>,
  guessed: [Kind?],
  marks: [Kind?],
  pieces: [Piece],
) {
  require marks.size == guessed.size and are_kept_apart(corrections, guessed, guessed.size)
  require every word, mark in marks {
    mark == if corrections.get(word) is some(it) { it.mark() } else { guessed[word] }
  }

  require every piece in pieces {
    marks.get(piece.start) is some(mark) and piece.kind == (mark else :note)
  }

  require every word, mark in marks {
    mark is none or any piece in pieces { piece.start == word }
  }

  claim gives_nothing(corrections, pieces)
}

// No piece has become a part, and a question is still one unless the editor marked one just below.
pub spec fn keeps_questions(
  corrections: Map<Size, Correction>,
  before: [Piece],
  after: [Piece],
) -> Bool {
  after.size == before.size and every at, piece in before {
    after[at].start == piece.start
      and (after[at].kind == piece.kind
        or not (corrections.has(piece.start) or is_part(after[at].kind)))
      and (piece.kind != :question
        or after[at].kind == :question
        or (before.get(at + 1) is some(next)
          and next.kind == :question
          and corrections.has(next.start)))
  }
}

pub proof fn still_gives_nothing(
  corrections: Map<Size, Correction>,
  before: [Piece],
  after: [Piece],
) {
  require are_in_order(before) and gives_nothing(corrections, before)
  require keeps_questions(corrections, before, after)
  claim gives_nothing(corrections, after)
}
