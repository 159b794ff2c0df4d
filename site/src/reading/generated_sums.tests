// Writes questions that begin with a number and a sign, which may or may not be their label.
import ../text/script { Direction, write_number }
import ./review { Review }
import ./worksheet { Worksheet }

table Sign | text: Str {
  minus    | "-"
  slash    | "/"
}

table Words | text: Str {
  digit     | "3 = ......"
  letter    | "Why?"
  blank     | "...... is even"
}

type Small = Int where 1 <= it <= 4

data Line { number: Small, sign: Sign, is_spaced: Bool, words: Words }

fn Line.text(self) -> Text {
  "{@number}{if @is_spaced { " " } else { "" }}{@sign.text} {@words.text}"
}

// Tries every stretch of questions that has this one.
fn is_in_numbered_run(lines: [Line], at: Size) -> Bool {
  for from in 0..=at {
    for to in max(at, from + 1)..lines.size {
      run = lines[from..=to]
      counted = List.filled_by(run.size, offset => (run[0].number + offset, run[0].sign))
      is_run = run.map(line => (Int(line.number), line.sign)) == counted
      if is_run and (run[0].number == 1 or run.any(line => line.words == :letter)) { return true }
    }
  }

  false
}

fn check_lines(lines: [Line]) {
  text = lines.map(line => "{line.text()}\na) x ✓ b) y\n").join("")
  expected = List.filled_by(lines.size, at => {
    line = lines[at]
    is_sum = line.is_spaced and line.words == :digit and not is_in_numbered_run(lines, at)
    if is_sum { (Text(""), line.text()) } else { ("{line.number}", Text(line.words.text)) }
  })

  found = Review(Worksheet(text)).findings
  expect (text, found.map(it => (copy it.draft.label, copy it.draft.stem))) == (text, expected)
}

test "a number before a spaced sign and a digit is a label only in a numbered run" (
  lines: List<Line>,
) {
  check_lines(lines)
}

test "one question that begins with a letter makes labels of its whole run" {
  first = each(1, 2)
  kinds = [each(Words.digit, Words.letter, Words.blank), :digit, each(Words.digit, Words.letter)]
  check_lines(List.filled_by(3, at => {
    Line { number: first + at, sign: :minus, is_spaced: true, words: kinds[at] }
  }))
}

test "a sum is whole in any script and layout, and takes no entry from the key" {
  script = each(Direction.ltr, Direction.rtl)
  sign = each("-", "–", "—", "ـ", "/", ":")
  sum = "{write_number(8, script)} {sign} {write_number(2, script)} = ......"
  for options in ["\na) x ✓ b) y", " a) x ✓ b) y", "\n(1) x ✓\n(2) y", " (x ✓ - y)"] {
    for above in ["", "Key: 8-b\n", "7. Why? a) x b) y\n"] {
      for typed in [sum, "*{sum}*", sum.replace(" {sign} ", "  {sign}\t")] {
        if typed.starts_with("*") and not options.starts_with("\na)") { continue }
        text = "{above}{typed}{options}\nAnswers: 8-b"
        ready = Review(Worksheet(text)).ready()
        expect (text, ready.map(it => (copy it.stem, it.answer))) == (text, [(sum, 0)])
      }
    }
  }
}

test "a question that the editor leaves out doesn't make sums of the rest of its run" {
  var sheet = Worksheet([1, 2, 3].map(number => "{number} - 9 - 4\na) 5 ✓ b) 6\n").join(""))
  sheet.begin(Review(sheet).findings[each(0..3)].start, :note)
  expect Review(sheet).ready().map(question => copy question.stem) == ["9 - 4", "9 - 4"]
}

test "a numbered instruction is no question of a run" {
  sheet = Worksheet("1 - Choose the correct answer:\n2 - 1 = ......\na) 1 ✓ b) 3")
  expect Review(sheet).ready().map(question => copy question.stem) == ["2 - 1 = ......"]
}
