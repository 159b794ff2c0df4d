// A dash in front of an answer's first digit may be its sign, or may only set it off.
import ./helpers { outcomes }
import ./worksheet { Worksheet }

test "a dash after a space is read both ways, and any other as it was" {
  (options, last_line, verdict) = each(
    ("4 -4 0", "The answer is -4", "conflicting"),
    ("4 -4 0", "Answer -4", "conflicting"),
    ("5 -4 0", "The answer is -4", "-4"),
    ("4 -4 0", "Answer: -4", "-4"),
    ("4 -4 0", "Answers: 1- -4", "-4"),
    ("4 -4 0", "Answer - 4", "4"),
    ("4 -4 0", "Answers: 1-4", "4"),
    ("4 5 0", "Answers: 1 -4", "4"),
  )
  [a, b, c] = options.words().list() else panic("there are three")
  expect outcomes(Worksheet("1. Solve x + 4 = 0\na) {a}\nb) {b}\nc) {c}\n{last_line}")) == [verdict]
}

test "so is one in Arabic, and one after a tab in a key" {
  expect outcomes(Worksheet("١- ٢ - ٩ = ...... (٧ ، -٧ ، ١١)\nالإجابة هي -٧")) == ["conflicting"]
  expect outcomes(Worksheet("""
    1. Solve x + 2 = 0 a) 2 b) -2 c) 0
    2. Solve x + 3 = 0 a) 3 b) -3 c) 0
    Answers:
    1\t-2
    2\t-3
    """))
    == ["conflicting", "conflicting"]
}

// The answer goes at #, and the question's options come first.
table Wording | pattern: Str {
  sentence    | "\nThe answer is #"
  bare        | "\nAnswer #"
  tabbed      | "\nAns\t#"
  inline      | " Answer #"
  bracketed   | " (Answer #)"
  arabic      | "\nالإجابة الصحيحة هي #"
  row         | "\nAnswers: 1 #"
  longer_row  | "\nAnswers: 1 #, 2 -9"
  column      | "\nAnswers:\n1\t#"
  named       | "\nالإجابات\nس١ #"
}

table Dash | text: Str {
  hyphen   | "-"
  en_dash  | "–"
  minus    | "−"
}

table Amount | text: Str {
  whole      | "4"
  arabic     | "٧"
  decimal    | "2.5"
  fraction   | "3/4"
  measured   | "12 cm"
}

test "a number with a dash is ready as the one option that it may be, and never as one of two" (
  wording: Wording,
  amount: Amount,
  in_option: Dash,
  is_long_dash: Bool,
  has_positive: Bool,
  has_negative: Bool,
) {
  (positive, negative) = (Text(amount.text), "{in_option.text}{amount.text}")
  options = "a) {if has_positive { positive } else { "8" }} b) 0"
    + " c) {if has_negative { negative } else { "9" }}"
  answer = wording.pattern.replace("#", "{if is_long_dash { "–" } else { "-" }}{amount.text}")
  expected = match (has_positive, has_negative) {
    (true, true) => "conflicting"
    (true, false) => positive
    (false, true) => negative
    (false, false) => "unknown_answer"
  }

  expect outcomes(Worksheet("1. Solve it {options}{answer}")) == [expected]
}
