// Draws lettered options that have dots and bracketed lists, and expects each as it was written.
import ./helpers { in_full }
import ./worksheet { Choice, Worksheet }

// The dots go at ~. A number goes at #, so that no two options are the same.
table Written | pattern: Str {
  sequence    | "(# ، ٤ ، ٨ ، ~)"
  spaced      | "( # ، 5 ، 7 ، ~ )"
  finite      | "(# ، ٢ ، ~ ، ٩٩)"
  dashes      | "(red - blue# - ~)"
  letters     | "(x# - c - d - e - ~)"
  examples    | "وقود # (الفحم ، البترول ، ~)"
  sentence    | "Fuel # (coal / oil / ~)."
  list        | "state # (solid - liquid - gas)"
  gap         | "either ~ or #"
  trailing    | "# ، ٦ ، ٩ ، ~"
  plain       | "only #"
}

table Dots | text: Str {
  three    | "..."
  many     | "......"
  ellipsis | "…"
}

table Letters | labels: Str {
  lower       | "a) b) c) d) e)"
  upper       | "A. B. C. D. E."
  bracketed   | "(a) (b) (c) (d) (e)"
  abjad       | "أ) ب) ج) د) هـ)"
  dashed      | "أ- ب- ج- د- هـ-"
  enclosed    | "(أ) (ب) (ج) (د) (هـ)"
}

table Parting | text: Str {
  line        | "\n"
  space       | " "
  tab         | "\t"
}

type Keying = key | answer_line | tick

data Style { dots: Dots, letters: Letters, parting: Parting, keying: Keying, answer: u8 }

// A question as the tutor types it, and as `in_full` should give it.
fn write(number: Int, written: [Written], style: Style) -> (Text, Text) {
  options = List.filled_by(written.size, at => {
    written[at].pattern.replace("#", "{1000 + at}").replace("~", style.dots.text)
  })

  (labels, answer) = (style.letters.labels.words().list(), style.answer % options.size)
  stem = "Which fits case {number}?"
  var text = "{number}. {stem}"
  for at, option in options {
    text.add("{style.parting.text}{labels[at]} {option}")
    if at == answer and style.keying == :tick { text.add(" ✓") }
  }

  text.add(match style.keying {
    :key => "\nAnswers: {number}-{["a", "b", "c", "d", "e"][answer]}\n"
    :answer_line => "\nAnswer: {labels[answer]}\n"
    :tick => "\n"
  })

  (text, "{stem} [{options.join("|")}] = {options[answer]}")
}

type More = List<Written> where it.size <= 2

data Planned { first: Written, more: More, next: Written, last: Written, style: Style }

type Plans = List<Planned> where it.size <= 3

test "three or more options are each whole, whatever dots and lists they have" (plans: Plans) {
  questions = List.filled_by(plans.size, at => {
    plan = plans[at]
    write(at + 1, [plan.first] + plan.more + [plan.next, plan.last], plan.style)
  })

  expect in_full(Worksheet(questions.map(it => it.0).join(""))) == questions.map(it => it.1)
}

test "two are whole too, but wait for a choice if a list follows their dots" (plan: Planned) {
  (text, whole) = write(1, [plan.first, plan.last], plan.style)
  var sheet = Worksheet(text)
  is_unsettled = plan.first.pattern.has('~') and plan.last.pattern.has('(')
  expect in_full(sheet) == [if is_unsettled { "broken_lettering" } else { whole }]

  draft = sheet.layout().drafts()[0]
  sheet.rule(0, it => it.choice = Choice(draft, draft.options[plan.style.answer % 2]))
  expect in_full(sheet) == [whole]
}
