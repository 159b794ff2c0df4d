// Writes worksheets whose questions have only numbers and signs, and imports them.
import ../bank/question { Hold }
import ../text/labels { Lettering }
import ../text/script { Direction, write_number }
import ./review { Review }
import ./worksheet { Worksheet }

// The numbers go at # and %. They're small, so that they're other questions' numbers too.
table Stem   | pattern: Str {
  dots       | "# ...... %"
  underlined | "# ___ %"
  box        | "# ☐ %"
  decimals   | "0.# … 0.%"
  fractions  | "#/4 ...... %/4"
  equation   | "# ...... % = 6"
  sums       | "(# + 4) - 1 □ % - 1"
  halves     | "½ ☐ ¼"
  root       | "√# ☐ ℕ"
  set        | "# ...... \{1, 2, %}"
}

table Signs   | options: Str {
  comparisons | "< > ="
  or_equal    | "≤ ≥ ≠ ≈"
  operations  | "+ - × ÷"
  typed       | "- / * :"
  sets        | "∈ ∉ ⊂ ⊄"
  lines       | "// ⊥"
  verdicts    | "✓ ✗"
  in_brackets | "(√) (×)"
  shapes      | "△ ○ ◇"
  constants   | "π ½ ℕ"
}

table Punctuation | pattern: Str {
  bracket         | "#) "
  brackets        | "(#) "
  dot             | "#. "
  dash            | "#- "
}

// `own_key` is a key directly under the question, and the others are at the worksheet's end.
type Keying = omitted | answer_line | own_key | by_letter | by_sign
type Small = Int where 1 <= it <= 4

data Plan {
  stem: Stem,
  left: Small,
  right: Small,
  signs: Signs,
  script: Direction,
  is_numbered: Bool,
  style: Punctuation,
  options_a_line: Small,
  are_options_beside: Bool,
  answer: u8,
  keying: Keying,
}

fn Plan.stem_text(self) -> Text {
  @stem.pattern
    .replace("#", write_number(@left, @script))
    .replace("%", write_number(@right, @script))
}

fn Plan.options(self) -> List<Text> { @signs.options.words().list().map(sign => Text(sign)) }

fn Plan.letter(self, position: Size) -> Text {
  (if @script == :rtl { Lettering.abjad } else { Lettering.lower }).symbol(position)
}

fn Plan.position(self) -> Size { Int(@answer) % @options().size }

fn Plan.question_text(self, number: Int) -> Text {
  label = @style.pattern.replace("#", write_number(number, @script))
  var text = "{if @is_numbered { label } else { "" }}{@stem_text()}"
  for at, option in @options() {
    begins_line = if at == 0 { not @are_options_beside } else { at % @options_a_line == 0 }
    text.add(if begins_line { "\n" } else { " " })
    text.add("{@style.pattern.replace("#", @letter(at))}{option}")
  }

  "{text}\n"
}

fn check_worksheet(plans: [Plan]) {
  var text = "", key = "", answers = List<Size?>(), holds = List<Hold?>()
  for at, plan in plans {
    (number, letter) = (at + 1, plan.letter(plan.position()))
    keying = if plan.is_numbered or plan.keying == :answer_line { plan.keying } else { :omitted }
    text.add(plan.question_text(number))
    match keying {
      :omitted => {}
      :answer_line => text.add("Answer: {letter}\n")
      :own_key => text.add("Key: {number}-{letter}\n")
      :by_letter => key.add("{number}-{letter} ")
      :by_sign => key.add("\n{number}) {plan.options()[plan.position()]}\n")
    }

    is_above_other_letters = plan.is_numbered
      and keying is not :answer_line | :own_key
      and plans.get(at + 1) is some(next)
      and not next.is_numbered
      and (next.script, next.style) != (plan.script, plan.style)
    hold: Hold? = if is_above_other_letters {
      :broken_lettering
    } else if keying == :omitted {
      :missing_answer
    } else {
      none
    }

    holds.push(hold)
    answers.push(if hold is none { plan.position() } else { none })
  }

  review = Review(Worksheet("{text}Answers\n{key}"))
  expect review.findings.map(found => (copy found.draft.stem, copy found.draft.options))
    == plans.map(plan => (plan.stem_text(), plan.options()))
  expect review.findings.map(found => found.question()?.answer) == answers
  expect review.findings.map(found => found.hold()) == holds and review.strays.is_empty()
}

test "each question of numbers and signs is found, with just the answer that the tutor gave it" (
  plans: List<Plan>,
) {
  check_worksheet(plans)
}

test "no stem and signs are lost, or taken for a key, before a key or after one" {
  plan = Plan {
    stem: Stem.all[each(0..Stem.all.size)],
    left: 2,
    right: 3,
    signs: Signs.all[each(0..Signs.all.size)],
    script: :ltr,
    is_numbered: true,
    style: :bracket,
    options_a_line: 2,
    are_options_beside: each(false, true),
    answer: 1,
    keying: :own_key,
  }

  unanswered = Plan { ..plan, keying: :omitted }
  check_worksheet([plan, unanswered, unanswered, Plan { ..plan, is_numbered: false }])
}

test "an answer that gives a letter and a sign counts only if they're the same option" (
  drawn: Plan,
  said: u8,
) {
  plan = Plan { ..drawn, is_numbered: true }
  sign = plan.options()[Int(said) % plan.options().size]
  answer = "{plan.style.pattern.replace("#", plan.letter(plan.position()))}{sign}"
  [found] = Review(Worksheet("{plan.question_text(1)}Answer: {answer}")).findings
    else panic("there's one question")
  if sign == plan.options()[plan.position()] {
    expect found.question()?.answer_text() == sign
  } else {
    expect found.hold() == :conflicting
  }
}

test "a list in brackets has just its own signs, whichever comes first and whatever parts them" {
  signs = Signs.all[each(0..Signs.all.size)].options.words().list().map(sign => Text(sign))
  between = each(" ، ", "، ", " - ", " – ", " / ")
  padding = each("", " ")

  // Brackets inside brackets are left to the editor, and so is one comma that's joined to a word.
  if signs[0].starts_with("(") or (signs.size == 2 and between == "، ") { return }
  for first in 0..signs.size {
    options = signs[first..] + signs[..first]
    text = "1. 5 ...... 3 ({padding}{options.join(between)}{padding})"
    expect Review(Worksheet(text)).findings.map(found => copy found.draft.options) == [options]
  }
}

// The cells go at #.
table Row | pattern: Str | cell: Str | between: Str {
  spaces  | "#"          | "#"       | " "
  tabs    | "#"          | "#"       | "\t"
  bars    | "| # |"      | "#"       | " | "
  drawn   | "│ # │"      | "#"       | " │ "
  dashes  | "#"          | "#"       | " - "
  long    | "#"          | "#"       | " — "
  slashes | "#"          | "#"       | " / "
  stars   | "#"          | "#"       | " * "
  bold    | "*#*"        | "(#)"     | " - "
  starred | "★ # ★"      | "#"       | " ★ "
  round   | "#"          | "(#)"     | " "
  square  | "#"          | "[#]"     | " "
  closed  | "#"          | "#)"      | " / "
  commas  | "#."         | "(#)"     | "، "
  stops   | "#"          | "#."      | " "
  dotted  | "#"          | "(#)"     | " ... "
}

fn Row.write(self, cells: [Text]) -> Text {
  @pattern.replace("#", cells.map(cell => @cell.replace("#", cell)).join(@between))
}

test "a key's table is read whatever parts its cells" {
  row = Row.all[each(0..Row.all.size)]
  (heading, top, bottom) = each(("", "", ""), ("Answers\n", "", ""), ("", "Q = ", "Ans = "))
  for count in 2..=4 {
    for first in 0..2 {
      answers = List.filled_by(count, at => Size((first + at) % 3))
      numbers = List.filled_by(count, at => "{at + 1}")
      questions = numbers.map(number => "{number}. Why? a) < b) > c) =\n").join("")
      letters = answers.map(answer => Lettering.lower.symbol(answer))
      text = "{questions}\n{heading}{top}{row.write(numbers)}\n{bottom}{row.write(letters)}"
      expect Review(Worksheet(text)).findings.map(found => found.question()?.answer)
        == answers.map(answer => some(answer))
    }
  }
}
