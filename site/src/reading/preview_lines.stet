// Lays a worksheet out for the preview, line by line as the tutor typed it. Each piece gets its own
// direction, so that an English option can't swap places with its neighbor on an Arabic line.
import ../text/labels { read_label }
import ../text/script {
  Direction, cut_while, direction_of, first_line, is_letter, last_char, line_direction, terms,
}
import ../text/words { Span, Word, join }
import ./key { find_entries }
import ./pieces { Kind, Piece }
import ./review { Review }
import ./sums { find_sums }
import ./worksheet

// A word has a `direction` of its own only if it's a sign.
pub data PlacedWord { key at: Size, text: Text, is_spaced: Bool, direction: Direction? }

// The part of a piece that's on one line. The `label` is laid out in the line's direction.
pub data Run {
  key start: Size,
  piece: Piece,
  direction: Direction,
  label: List<PlacedWord>,
  body: List<PlacedWord>,
}

const opening_words = 4

// The first few words, by which a screen reader tells one flag from another.
pub fn Run.opening(self) -> Text {
  (@label + @body).first_items(opening_words).map(word => word.text).join(" ")
}

pub data Line { key start: Size, direction: Direction, is_after_blank: Bool, runs: List<Run> = [] }

// `signs` has the direction of each word that's drawn as its question is.
pub fn preview_lines(review: Review, signs: Map<Size, Direction>) -> List<Line> {
  layout = review.layout
  var lines = List<Line>(), question_direction = Direction.ltr
  sums = find_sums(layout.words, layout.pieces)
  questions = Map.of(review.findings, finding => (finding.start, finding.draft.direction()))
  stems = stem_directions(review)
  for piece in layout.pieces {
    question_direction = questions.get(piece.start) else question_direction
    for column in columns_of(piece, layout.words) {
      // Past a question's own label, "A:" and "5 -" are only more of its words.
      has_label =
        not stems.has(column.start) or (questions.has(column.start) and not sums.has(column.start))
      var run = make_run(piece, layout.words, column, signs, has_label)
      run.direction = stems.get(run.start) else run.direction
      first = layout.words[run.start]

      // The words on each side of a list are one sentence, so their line runs that sentence's way.
      is_in_sentence = piece.kind == :rest and stems.has(run.start)
      direction = if is_part_of_question(piece.kind) and not is_in_sentence {
        question_direction
      } else {
        run.direction
      }

      if first.starts_line() {
        lines.push(Line { start: run.start, direction, is_after_blank: first.gap == :paragraph })
      }

      // A piece that begins on the line outranks one that spills onto it. Otherwise the line would
      // turn around under the editor as she moved a boundary along it.
      edit line = lines[lines.size - 1]
      if run.start == piece.start and (piece.kind != :answer or first.starts_line()) {
        line.direction = direction
      }

      if piece.kind != :key {
        line.runs.push(run)
        continue
      }

      for entry in entries_of(column, layout.words) {
        line.runs.push(with_entries_parted(make_run(piece, layout.words, entry, signs, true)))
      }
    }
  }

  lines
}

// The direction that a paper gives each line of a question's words, by the first word of each run.
fn stem_directions(review: Review) -> Map<Size, Direction> {
  words = review.layout.words
  drafts = Map.of(review.findings, finding => (finding.start, finding.draft))
  var directions = Map<Size, Direction>(), of_lines = List<Direction>(), line = 0
  for piece in review.layout.pieces {
    if drafts.get(piece.start) is some(draft) {
      whole = draft.direction()
      of_lines = draft.stem.lines().map(text => line_direction(text, whole)) + [whole]
      has_line_to_label = read_label(first_line(piece.text(words)))?.rest == ""
      if has_line_to_label { of_lines.insert(0, whole) }
      line = 0
    } else if piece.kind != :rest or terms(piece.text(words)).is_empty() {
      continue
    }

    for at, run in piece.lines(words) {
      if at > 0 { line += 1 }
      directions[run.start] = of_lines.get(line) else continue
    }
  }

  directions
}

fn is_part_of_question(kind: Kind) -> Bool { kind is :question | :option | :rest | :answer }

// A key is cut between its columns too, since its entries mix the scripts most of all.
fn columns_of(piece: Piece, words: [Word]) -> List<Span> {
  var columns = List<Span>(), start = piece.start
  for end in piece.start + 1..=piece.end {
    if end == piece.end
        or words[end].starts_line()
        or (piece.kind == :key and words[end].gap == :wide) {
      columns.push(Span { start, end })
      start = end
    }
  }

  columns
}

// Drawn as one run, "1-a 2-أ 3-b" would have "2-3" in the middle.
fn entries_of(column: Span, words: [Word]) -> List<Span> {
  offsets = find_entries(join(words[column.start..column.end]))
  var entries: List<Span> = [column], offset = words[column.start].text.size
  for at in column.start + 1..column.end {
    offset += words[at].gap.text.size
    opener = cut_while(words[at].text, char => char is '(' | '[' | 'Q' | 'q' | 'س').0
    start = if words[at - 1].text is "(" | "[" { at - 1 } else { at }
    if offsets.has(Size(offset + opener.size)) and start > entries[entries.size - 1].start {
      entries[entries.size - 1].end = start
      entries.push(Span { start, end: column.end })
    }

    offset += words[at].text.size
  }

  entries
}

table direction_mark(direction: Direction) -> Str {
  :ltr => "\u{200e}"
  :rtl => "\u{200f}"
}

// In "2-أ,3-b" an entry begins inside a word, where no run can. An unseen mark keeps its number
// from turning around with the letter before it.
fn with_entries_parted(take run: Run) -> Run {
  mark = direction_mark(run.direction)
  for edit word in run.body {
    for parting in [",", ";", "؛", "|"] {
      if word.text.cut_text(parting) is (before, some(after))
          and is_letter(last_char(before) else ' ')
          and not after.is_empty() {
        word.text = word.text.replace(parting, "{parting}{mark}")
      }
    }
  }

  run
}

fn make_run(
  piece: Piece,
  words: [Word],
  span: Span,
  signs: Map<Size, Direction>,
  has_label: Bool,
) -> Run {
  Span { start, end } = span
  placed = List.filled_by(end - start, offset => {
    at = start + offset
    is_spaced = offset > 0 and words[at].gap != :glued
    PlacedWord { at, text: words[at].text, is_spaced, direction: signs.get(at) }
  })

  size = if has_label { label_size(words[start..end]) } else { 0 }
  (label, body) = (placed[..size], placed[size..])
  of_sign = if piece.kind == :option {
    body.filter_map(word => word.direction).first()
  } else {
    none
  }

  direction = of_sign else direction_of(join(words[start + size..end]))
  Run { start, piece, direction, label, body }
}

// "Question ( 3 ) :" is as long as a label gets.
const max_label_words = 5

fn label_size(words: [Word]) -> Size {
  label = read_label(join(words)) else return 0
  for size in 1..=min(max_label_words, words.size) {
    if join(words[size..]) == label.rest { return size }
  }

  0
}

test "English options stay in order under an Arabic question" {
  sheet = worksheet.Worksheet("Q1. DNA يوجد في\n(a) the cell (b) -5")
  [asked, options] = preview_lines(Review(sheet), Map()) else panic("there are two lines")
  expect asked.direction == :rtl and options.direction == :rtl
  expect options.runs.map(run => run.direction) == [:ltr, :ltr]
  expect options.runs.map(run => (run.label.size, run.body.size)) == [(1, 2), (1, 2)]
}

test "a sum's first number isn't drawn as a label" {
  sheet = worksheet.Worksheet("٩ - 4 = ......\na) 5 b) 3")
  asked = preview_lines(Review(sheet), Map())[0]
  expect asked.runs[0].label.is_empty() and asked.direction == :rtl
}

test "each entry of a key is a run, with its number for a label" {
  key = each("1-a 2-أ 3-b", "(1) a (2) أ (3) b", "( 1 ) a ( 2 ) أ ( 3 ) b", "Q1: a Q2: أ Q3: b")
  line = preview_lines(Review(worksheet.Worksheet("Answers: {key}")), Map())[0]
  expect line.runs.map(run => run.body.map(word => copy word.text).join(" "))
    == ["Answers:", "a", "أ", "b"]
}

test "an entry that begins inside a word is set off from the answer before it" {
  line = preview_lines(Review(worksheet.Worksheet("Answers: 1-a,2-أ,3-b")), Map())[0]
  expect line.runs[1].body.map(word => copy word.text) == ["a,\u{200e}2-", "أ,\u{200e}3-", "b"]
}

test "a sentence around its options runs its own way, under a line in the other language" {
  lead = "اختر الكلمة المناسبة لإكمال الجملة الآتية:"
  sheet = worksheet.Worksheet(
    "١-{each(" ", "\n")}{lead}\nHe (go - goes) to school.{each("", " Answer: b")}"
  )
  line = preview_lines(Review(sheet), Map()).last() else panic("it has lines")
  expect line.direction == :ltr and line.runs.all(run => run.direction == :ltr)
}

test "a number that begins a later line of a question is one of that line's words" {
  sheet = worksheet.Worksheet("١- اختر العبارة الصحيحة مما يأتي:\n1) ice\n2) fire\nأ) 1 ب) 2")
  runs = preview_lines(Review(sheet), Map())[1].runs
  expect runs.map(run => (run.label.size, run.body.size, run.direction)) == [(0, 2, :ltr)]
}
