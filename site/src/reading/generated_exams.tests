// Writes school exams whose sections and passages are known, and imports them.
import ../text/script { Direction, write_number }
import ./review { Review }
import ./worksheet { Worksheet }

const english = ["One", "Two", "Three", "Four", "Five", "Six", "Seven", "Eight", "Nine", "Ten"]

const arabic = [
  "الأوّل", "الثانى", "الثالث", "الرابع", "الخامس", "السادس", "السابع", "الثامن", "التاسع", "العاشر",
]

// The section's name goes at #, and what it asks at %.
table HeadingStyle | pattern: Str {
  colon            | "#: %"
  dash             | "# - %"
  colon_and_dash   | "# :- %"
  unpunctuated     | "# %"
  own_line         | "#:\n%"
  bold             | "*#: %*"
  marks_before     | "# (5 marks): %"
  marks_after      | "#: % (٥ درجات)"
}

table Opening       | english: Str                     | arabic: Str {
  bare              | ""                               | ""
  title             | "Grammar"                        | "النحو"
  instruction       | "Choose the correct answer:"     | "اختر الإجابة الصحيحة:"
  other_instruction | "Complete the sentences:"        | "أكمل ما يأتي:"
  passage           | "Read the passage, then answer:" | "اقرأ القطعة التالية ثم أجب:"
}

table OptionStyle | text: Str {
  inline          | " a) x b) y ✓"
  lines           | "\nأ) x\nب) y ✓"
  numbered        | "\n(1) x\n(2) y ✓"
  bracketed       | " (x - y ✓)"
}

type QuestionCount = Int where 0 <= it <= 3

data Section {
  language: Direction,
  style: HeadingStyle,
  opening: Opening,
  questions: QuestionCount,
  options: OptionStyle,
  starts_again: Bool,
}

type Sections = List<Section> where it.size <= 10

fn Section.heading(self, at: Int) -> Text {
  (name, asks) = match @language {
    :ltr => ("Question {english[at]}", @opening.english)
    :rtl => ("السؤال {arabic[at]}", @opening.arabic)
  }

  @style.pattern.replace("#", name).replace("%", asks)
}

fn check_exam(sections: [Section], gap: Str, first: Int = 0) {
  var lines = List<Text>(), expected = List<(Text, Text?)>(), number = 0
  for at, section in sections {
    lines.push(section.heading(first + at))
    passage: Text? = if section.opening == :passage { "It rained {at} times." } else { none }
    if passage is some(text) { lines.push(text) }
    if section.starts_again { number = 0 }
    for _ in 0..section.questions {
      number += 1
      stem = if number % 2 == 0 { "Why {at}?" } else { "السبب {at} هو" }
      lines.push("{write_number(number, section.language)}- {stem}{section.options.text}")
      expected.push((stem, passage))
    }
  }

  review = Review(Worksheet(lines.join(gap)))
  expect review.ready().map(question => (copy question.stem, copy question.passage)) == expected
  expect review.ready().all(question => question.options == ["x", "y"] and question.answer == 1)
  expect review.held().is_empty()
}

test "each question has its own section's passage, and no other" (
  sections: Sections,
  is_spaced: Bool,
) {
  check_exam(sections, if is_spaced { "\n\n" } else { "\n" })
}

test "every heading from first to tenth begins a passage and ends one" {
  reading = Section {
    language: each(Direction.ltr, Direction.rtl),
    style: HeadingStyle.all[each(0..HeadingStyle.all.size)],
    opening: :passage,
    questions: 2,
    options: OptionStyle.all[each(0..OptionStyle.all.size)],
    starts_again: true,
  }

  for first in 0..9 {
    for opening in Opening.all {
      check_exam([reading, Section { ..reading, opening }], "\n", first: first)
    }
  }
}
