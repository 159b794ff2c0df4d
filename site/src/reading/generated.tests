// Writes worksheets whose answers are known, in a jumble of styles, and imports them.
import ../text/labels { Lettering }
import ../text/script { Direction, write_number }
import ./review { Review }
import ./worksheet { Worksheet }

table Punctuation | pattern: Str {
  bracket         | "#) "
  brackets        | "(#) "
  dot             | "#. "
  dash            | "#- "
  spaced          | "( # ) "
}

table Spacing | text: Str {
  space       | " "
  tab         | "\t"
  line        | "\n"
}

type Keying = by_letter | by_other_script | by_words | omitted | contradicted
type Position = Int where 0 <= it < 4

data Plan {
  language: Direction,
  digits: Direction,
  is_lettered_in_arabic: Bool,
  number_style: Punctuation,
  letter_style: Punctuation,
  spacing: Spacing,
  answer: Position,
  keying: Keying,
  begins_passage: Bool,
}

fn lettering(is_arabic: Bool) -> Lettering {
  if is_arabic { :abjad } else { :lower }
}

fn Plan.options(self) -> List<Text> {
  if @language == :rtl {
    ["نهر النيل", "١٩٥٢", "أسوان", "CO2"]
  } else {
    ["a cat", "-5", "3.14", "طنطا"]
  }
}

fn Plan.question_text(self, number: Int) -> Text {
  var text = if @begins_passage { "\nRead the passage:\nIt rained {number} times.\n" } else { "" }
  text.add(@number_style.pattern.replace("#", write_number(number, @digits)))
  text.add(if @language == :rtl { "ما معنى river؟" } else { "What is نهر?" })
  for position, option in @options() {
    letter = lettering(@is_lettered_in_arabic).symbol(position)
    text.add("{@spacing.text}{@letter_style.pattern.replace("#", letter)}{option}")
  }

  text
}

fn Plan.key_answers(self) -> List<Text> {
  own = lettering(@is_lettered_in_arabic)
  match @keying {
    :by_letter => [own.symbol(@answer)]
    :by_other_script => [lettering(not @is_lettered_in_arabic).symbol(@answer)]
    :by_words => [@options()[@answer]]
    :omitted => []
    :contradicted => [own.symbol(@answer), own.symbol((@answer + 1) % 4)]
  }
}

test "each question gets its own answer and passage, or is held back" (
  plans: List<Plan>,
  key_spacing: Spacing,
  key_digits: Direction,
) {
  var text = "Quiz\n", key = "الإجابات\n"
  for at, plan in plans {
    text.add("{plan.question_text(at + 1)}\n")
    label = plan.letter_style.pattern.replace("#", write_number(at + 1, key_digits))
    for answer in plan.key_answers() { key.add("{label}{answer}{key_spacing.text}") }
  }

  findings = Review(Worksheet(text + key)).findings
  expect findings.size == plans.size
  var passage: Text? = none
  for at, plan in plans {
    if plan.begins_passage { passage = "It rained {at + 1} times." }
    found = findings[at]
    expect found.draft.options == plan.options()
    match plan.keying {
      :omitted => { expect found.hold() == :missing_answer }
      :contradicted => { expect found.hold() == :conflicting }
      else => {
        expect found.question()?.answer == plan.answer and found.question()?.passage == passage
      }
    }
  }
}
