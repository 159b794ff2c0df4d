// Boundaries cut a worksheet into pieces. Everything else is worked out from those.
import json { Json }
import ../text/script { first_line }
import ../text/words { Word, join, lines_of }
import ./cues
import ./numbered_headings { is_numbered_heading }

pub table Kind | title: Str {
  question     | "Question"
  option       | "Option"
  rest         | "Rest of question"
  answer       | "Answer line"
  passage      | "Passage"
  key          | "Answer key"
  note         | "Left out"
  task         | "Task"
  rest_of_task | "Rest of task"
  opening      | "Opening of passage"
}

pub Kind is Json

// Whether a piece of this kind belongs to the last question above it.
pub fn is_part(kind: Kind?) -> Bool { kind is some(:option | :rest | :answer) }

pub data Piece { kind: Kind, key start: Size, end: Size }

pub fn Piece.text(self, words: [Word]) -> Text { join(words[@start..@end]) }

pub fn Piece.lines(self, words: [Word]) -> List<Piece> {
  lines_of(words[@start..@end])
    .map(line => Piece { ..self, start: @start + line.start, end: @start + line.end })
}

// An opening belongs to the next such piece, if that's a passage.
pub fn Piece.ends_opening(self) -> Bool { @kind is :question | :passage | :key }

// Such a piece may have a section's heading.
pub fn Piece.is_between_questions(self) -> Bool {
  @kind is :note | :passage | :task | :rest_of_task | :opening
}

pub fn Piece.opens_with_exam_heading(self, words: [Word]) -> Bool {
  line = first_line(@text(words))
  cues.is_exam_heading(line)
    or (@is_between_questions()
      and cues.after_numbered_name(line) is not none
      and is_numbered_heading(self, words))
}

// No piece is empty, and each comes after those before it.
pub spec fn are_in_order(pieces: [Piece]) -> Bool {
  every later, piece in pieces {
    piece.start < piece.end and every earlier in 0..later { pieces[earlier].end <= piece.start }
  }
}

// `marks` has an entry for each word, which is the kind of piece that begins there, if one does.
pub fn cut(marks: [Kind?]) -> List<Piece> {
  // Wherever the boundaries are, each word is in exactly one piece.
  claim if marks.is_empty() {
    result.is_empty()
  } else {
    result.size > 0 and result[0].start == 0 and result[result.size - 1].end == marks.size
  }

  claim every at in 1..result.size { result[at - 1].end == result[at].start }
  claim every piece in result { piece.start < piece.end }
  claim are_in_order(result)

  // A piece begins at each mark, and at no other word but the first.
  claim every piece in result {
    marks.get(piece.start) is some(mark)
      and (mark is not none or piece.start == 0)
      and piece.kind == (mark else :note)
  }

  claim every word, mark in marks {
    mark is none or any piece in result { piece.start == word }
  }

  var pieces = List<Piece>(), start = 0
  for last in 0..marks.size {
    invariant 0 <= start <= last and (last < marks.size or start == last)
    invariant start == (pieces.last()?.end else 0) and (pieces.first()?.start else 0) == 0
    invariant every word in 0..start {
      marks[word] is none or any piece in pieces { piece.start == word }
    }

    end = last + 1
    if end == marks.size or marks[end] is not none {
      pieces.push(Piece { kind: marks[start] else :note, start, end })
      start = end
    }
  }

  pieces
}

test "words before the first boundary are left out" {
  expect cut([none, :question, none, :option]) == [
    Piece { kind: :note, start: 0, end: 1 },
    Piece { kind: :question, start: 1, end: 3 },
    Piece { kind: :option, start: 3, end: 4 },
  ]
}
