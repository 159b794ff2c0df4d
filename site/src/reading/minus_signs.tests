// A dash in front of an answer's first digit may be its sign, or may only set it off.
import ./review { Review }
import ./worksheet { Worksheet }

// Each question's answer, or why it's held back.
fn verdicts(text: Str) -> Text {
  found = Review(Worksheet(text)).findings.map(finding => match finding.verdict {
    :ready(it) => Text(it.answer_text())
    :held(hold) => Text(hold.name)
  })

  found.join(" ")
}

test "a dash after a space is read both ways, and any other as it was" {
  (options, last_line, verdict) = each(
    ("4 -4 0", "The answer is -4", "conflicting"),
    ("4 -4 0", "Answer -4", "conflicting"),
    ("5 -4 0", "The answer is -4", "-4"),
    ("4 -4 0", "Answer: -4", "-4"),
    ("4 -4 0", "Answers: 1- -4", "-4"),
    ("4 -4 0", "Answer - 4", "4"),
    ("4 -4 0", "Answers: 1-4", "4"),
    ("4 5 0", "Answers: 1 -4", "4"),
  )
  [a, b, c] = options.words().list() else panic("there are three")
  expect verdicts("1. Solve x + 4 = 0\na) {a}\nb) {b}\nc) {c}\n{last_line}") == verdict
}

test "so is one in Arabic, and one after a tab in a key" {
  expect verdicts("١- ٢ - ٩ = ...... (٧ ، -٧ ، ١١)\nالإجابة هي -٧") == "conflicting"
  expect verdicts("""
    1. Solve x + 2 = 0 a) 2 b) -2 c) 0
    2. Solve x + 3 = 0 a) 3 b) -3 c) 0
    Answers:
    1\t-2
    2\t-3
    """)
    == "conflicting conflicting"
}
