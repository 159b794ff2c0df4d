// Lays a worksheet out for the preview, line by line as the tutor typed it. Each piece gets its own
// direction, so that an English option can't swap places with its neighbor on an Arabic line.
import ../text/labels { read_label, without_label }
import ../text/script { Direction, cut_while, direction_of, is_letter, last_char }
import ../text/words { Span, Word, join, lines_of }
import ./key { find_entries }
import ./pieces { Kind, Piece }
import ./sums { find_sums }
import ./worksheet { Layout }

// A word has a `direction` of its own only if it's a sign.
pub data PlacedWord { key at: Size, text: Text, is_spaced: Bool, direction: Direction? }

// The part of a piece that's on one line. The `label` is laid out in the line's direction.
pub data Run {
  key start: Size,
  piece: Piece,
  direction: Direction,
  label: List<PlacedWord>,
  body: List<PlacedWord>,
}

const opening_words = 4

// The first few words, by which a screen reader tells one flag from another.
pub fn Run.opening(self) -> Text {
  (@label + @body).first_items(opening_words).map(word => word.text).join(" ")
}

pub data Line { key start: Size, direction: Direction, is_after_blank: Bool, runs: List<Run> = [] }

// `signs` has the direction of each word that's drawn as its question is.
pub fn preview_lines(layout: Layout, signs: Map<Size, Direction>) -> List<Line> {
  var lines = List<Line>(), question_direction = Direction.ltr
  sums = find_sums(layout.words, layout.pieces)
  for at, piece in layout.pieces {
    is_sum = sums.has(piece.start)
    if piece.kind == :question {
      question_direction = asking_direction(layout.pieces[at..], layout.words, is_sum)
    }

    for column in columns_of(piece, layout.words) {
      run = make_run(piece, layout.words, column, signs, is_sum)
      first = layout.words[run.start]
      direction = if is_part_of_question(piece.kind) { question_direction } else { run.direction }
      if first.starts_line() {
        lines.push(Line { start: run.start, direction, is_after_blank: first.gap == :paragraph })
      }

      // A piece that begins on the line outranks one that spills onto it. Otherwise the line would
      // turn around under the editor as she moved a boundary along it.
      edit line = lines[lines.size - 1]
      if run.start == piece.start { line.direction = direction }
      if piece.kind != :key {
        line.runs.push(run)
        continue
      }

      for entry in entries_of(column, layout.words) {
        line.runs.push(with_entries_parted(make_run(piece, layout.words, entry, signs, is_sum)))
      }
    }
  }

  lines
}

// The direction of the question that these pieces begin with.
fn asking_direction(pieces: [Piece], words: [Word], is_sum: Bool) -> Direction {
  text = pieces[0].text(words)
  end = pieces[1..].find_where(piece => piece.kind != :option) else pieces.size - 1
  stem = if is_sum { text } else { without_label(text) }
  if not stem.is_empty() { return direction_of(stem) }
  script.question_direction(stem, pieces[1..=end].map(option => without_label(option.text(words))))
}

fn is_part_of_question(kind: Kind) -> Bool { kind is :question | :option | :rest | :answer }

// A key is cut between its columns too, since its entries mix the scripts most of all.
fn columns_of(piece: Piece, words: [Word]) -> List<Span> {
  var columns = List<Span>(), start = piece.start
  for end in piece.start + 1..=piece.end {
    if end == piece.end
        or words[end].starts_line()
        or (piece.kind == :key and words[end].gap == :wide) {
      columns.push(Span { start, end })
      start = end
    }
  }

  columns
}

// Drawn as one run, "1-a 2-أ 3-b" would have "2-3" in the middle.
fn entries_of(column: Span, words: [Word]) -> List<Span> {
  offsets = find_entries(join(words[column.start..column.end]))
  var entries: List<Span> = [column], offset = words[column.start].text.size
  for at in column.start + 1..column.end {
    offset += words[at].gap.text.size
    opener = cut_while(words[at].text, char => char is '(' | '[' | 'Q' | 'q' | 'س').0
    start = if words[at - 1].text is "(" | "[" { at - 1 } else { at }
    if offsets.has(Size(offset + opener.size)) and start > entries[entries.size - 1].start {
      entries[entries.size - 1].end = start
      entries.push(Span { start, end: column.end })
    }

    offset += words[at].text.size
  }

  entries
}

table direction_mark(direction: Direction) -> Str {
  :ltr => "\u{200e}"
  :rtl => "\u{200f}"
}

// In "2-أ,3-b" an entry begins inside a word, where no run can. An unseen mark keeps its number
// from turning around with the letter before it.
fn with_entries_parted(take run: Run) -> Run {
  mark = direction_mark(run.direction)
  for edit word in run.body {
    for parting in [",", ";", "؛", "|"] {
      if word.text.cut_text(parting) is (before, some(after))
          and is_letter(last_char(before) else ' ')
          and not after.is_empty() {
        word.text = word.text.replace(parting, "{parting}{mark}")
      }
    }
  }

  run
}

fn make_run(
  piece: Piece,
  words: [Word],
  span: Span,
  signs: Map<Size, Direction>,
  is_sum: Bool,
) -> Run {
  Span { start, end } = span
  placed = List.filled_by(end - start, offset => {
    at = start + offset
    is_spaced = offset > 0 and words[at].gap != :glued
    PlacedWord { at, text: words[at].text, is_spaced, direction: signs.get(at) }
  })

  size = if is_sum { 0 } else { label_size(words[start..end]) }
  (label, body) = (placed[..size], placed[size..])
  of_sign = if piece.kind == :option {
    body.filter_map(word => word.direction).first()
  } else {
    none
  }

  direction = of_sign else direction_of(join(words[start + size..end]))
  Run { start, piece, direction, label, body }
}

// "Question ( 3 ) :" is as long as a label gets.
const max_label_words = 5

fn label_size(words: [Word]) -> Size {
  label = read_label(join(words)) else return 0
  for size in 1..=min(max_label_words, words.size) {
    if join(words[size..]) == label.rest { return size }
  }

  0
}

test "English options stay in order under an Arabic question" {
  sheet = worksheet.Worksheet("Q1. DNA يوجد في\n(a) the cell (b) -5")
  [asked, options] = preview_lines(sheet.layout(), Map()) else panic("there are two lines")
  expect asked.direction == :rtl and options.direction == :rtl
  expect options.runs.map(run => run.direction) == [:ltr, :ltr]
  expect options.runs.map(run => (run.label.size, run.body.size)) == [(1, 2), (1, 2)]
}

test "a sum's first number isn't drawn as a label" {
  sheet = worksheet.Worksheet("٩ - 4 = ......\na) 5 b) 3")
  asked = preview_lines(sheet.layout(), Map())[0]
  expect asked.runs[0].label.is_empty() and asked.direction == :rtl
}

test "each entry of a key is a run, with its number for a label" {
  key = each("1-a 2-أ 3-b", "(1) a (2) أ (3) b", "( 1 ) a ( 2 ) أ ( 3 ) b", "Q1: a Q2: أ Q3: b")
  line = preview_lines(worksheet.Worksheet("Answers: {key}").layout(), Map())[0]
  expect line.runs.map(run => run.body.map(word => copy word.text).join(" "))
    == ["Answers:", "a", "أ", "b"]
}

test "an entry that begins inside a word is set off from the answer before it" {
  line = preview_lines(worksheet.Worksheet("Answers: 1-a,2-أ,3-b").layout(), Map())[0]
  expect line.runs[1].body.map(word => copy word.text) == ["a,\u{200e}2-", "أ,\u{200e}3-", "b"]
}
