// A question that the editor leaves out is saved by its first word alone. Its options and answer
// lines go with it, whichever it has by then.
import ../text/labels { is_closer, read_label }
import ../text/script { cut_while, is_digit, terms }
import ../text/words { Span, join, lines_of }
import ./carried_corrections { find_again }
import ./carried_rulings { questions_in }
import ./cues { is_number }
import ./edits { Change, Landmark, Trail }
import ./pieces { Kind, Piece, are_in_order, is_part }
import ./worksheet { Correction, Layout, Worksheet }

part proofs/left_out

// Each option, answer line or rest of a question that's below a left-out question has a question of
// its own in between, unless the editor marked it.
pub spec fn gives_nothing(corrections: Map<Size, Correction>, pieces: [Piece]) -> Bool {
  opaque

  every part in pieces {
    if is_part(part.kind) and not corrections.has(part.start) {
      every start in 0..part.start {
        corrections.get(start) != :leaves_out
          or any piece in pieces { piece.kind == :question and start < piece.start < part.start }
      }
    }
  }
}

// Takes away the boundaries of the parts that were guessed for each such question.
pub fn take_parts_along(corrections: Map<Size, Correction>, edit marks: List<Kind?>) {
  claim marks.size == old marks.size
  claim are_kept_apart(corrections, marks, marks.size)

  var is_out = false, is_adjoining = false
  for word in 0..marks.size {
    invariant is_out or every start in 0..word {
      corrections.get(start) != :leaves_out or has_question(corrections, marks, start, word)
    }

    correction = corrections.get(word)
    if is_out and correction is none and is_part(marks[word]) {
      marks[word] = if is_adjoining { none } else { :note }
    }

    kind = (if correction is some(it) { it.mark() } else { marks[word] }) else continue
    is_adjoining = correction == :leaves_out
    is_out = is_adjoining or (is_out and kind != :question)
  }
}

// The first word of each such question.
pub fn starts_in(corrections: Map<Size, Correction>) -> List<Size> {
  corrections.keys().filter(word => corrections[word] == :leaves_out)
}

// The worksheet with those questions put back in.
pub fn whole(sheet: Worksheet) -> Worksheet {
  var corrections = copy sheet.corrections
  for word in starts_in(sheet.corrections) { corrections[word] = :begins(:question) }
  Worksheet { ..sheet, corrections }
}

// The words of the question at `start`, and whatever comes before the next.
pub fn span_of(start: Size, layout: Layout) -> Span {
  next = layout.pieces.first_where(piece => piece.kind == :question and piece.start > start)
  Span { start, end: next?.start else layout.words.size }
}

// The corrections of `edited`, with each question left out that was in `sheet`.
pub fn carry(sheet: Worksheet, take edited: Worksheet, change: Change) -> Map<Size, Correction> {
  starts = starts_in(sheet.corrections)
  if starts.all(start => change.is_keystroke_clear_of(start)) {
    for start in starts {
      edited.corrections[change.follow(start) else continue] = :leaves_out
    }

    return edited.corrections
  }

  (before, after) = (Reading(whole(sheet).layout()), Reading(edited.layout()))
  origins = Trail(change.undone(), after.questions, before.questions)
  for was in before.questions.filter(question => starts.has(question.start)) {
    start = find_by_words(was, before, after)
      else find_as_ruled(was, after, origins)
      else find_unguessed(was.start, before.layout, after.layout, change)
      else continue
    edited.corrections[start] = :leaves_out

    // Options that she marked in another question may have been followed to the same words here.
    (then, now) = (span_of(was.start, before.layout), span_of(start, after.layout))
    if not sheet.corrections.any((word, it) => then.has(word) and is_part(it.mark())) {
      edited.corrections.retain((word, it) => not (now.has(word) and is_part(it.mark())))
    }
  }

  edited.corrections
}

// Each of the `lines` has its first word's position, and its text without a number.
data Reading { layout: Layout, questions: List<Landmark>, lines: List<Landmark> }

fn Reading.new(take layout: Layout) -> Reading {
  lines = lines_of(layout.words).map(line => {
    text = join(layout.words[line.start..line.end])
    unnumbered = read_label(text)?.rest
      else cut_while(text, char => is_digit(char) or is_closer(char) or char == ' ').1
    Landmark { start: line.start, text: unnumbered }
  })

  Reading { questions: questions_in(layout), lines, layout }
}

// One paste may move a question and add to it, or take its number away.
fn find_by_words(was: Landmark, before: Reading, after: Reading) -> Size? {
  only_match(was, before.questions, after.questions) else {
    only_match(try before.lines.first_where(it => it.start == was.start), before.lines, after.lines)
  }
}

fn only_match(was: Landmark, here: [Landmark], there: [Landmark]) -> Size? {
  if was.text.is_empty() or here.count(it => it.text == was.text) != 1 { return none }
  [only] = there.filter(it => it.text == was.text) else return none
  only.start
}

// A choice that strays holds its question back, but nothing would mark one that went out in
// another's place. So it has to have an option or a word left.
fn find_as_ruled(was: Landmark, after: Reading, origins: Trail) -> Size? {
  now = try after.questions.first_where(it => origins.follow(it.start) == was.start)
  words = terms(now.text)
  is_alike = now.reads_as(was)
    or was.options.any(option => now.options.has(option))
    or terms(was.text).any(term => words.has(term) and (term.char_count() > 2 or is_number(term)))
  if is_alike { now.start } else { none }
}

// A question that only she took for one is carried as her other boundaries are.
fn find_unguessed(start: Size, before: Layout, after: Layout, change: Change) -> Size? {
  last = before.pieces[try before.piece_at(start)].end - 1
  place = if last > start and change.follow(last) is not none and change.follow(start) is some(it) {
    it
  } else {
    try find_again(start, before.words, after.words)
  }

  if after.pieces.any(piece => piece.start == place and piece.kind == :question) {
    none
  } else {
    place
  }
}
