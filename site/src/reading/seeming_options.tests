// A question's own words may have letters that look like its options'.
import ./fixtures { lettered }
import ./helpers { in_full }
import ./review { Review }
import ./worksheet { Choice, Worksheet }

test "a list after a blank is the options, whatever letters come before it" {
  ratio = "إذا كان أ : ب = ٢ : ٣ ، ب : ج = ٣ : ٥ فإن أ : ج = ......"
  expect in_full(Worksheet("""
    ١- {ratio} (٢ : ٥ ، ٥ : ٢ ، ٣ : ٥)
    2. Vitamin (A) and vitamin (B) are found in ...... (milk - salt - water)
    3. Complete the dialogue:
    A: How are you?
    B: ......
    (Fine, thanks - Good night - At home)
    Answers: 1-a 2-a 3-a
    """))
    == [
      "{ratio} [٢ : ٥|٥ : ٢|٣ : ٥] = ٢ : ٥",
      "Vitamin (A) and vitamin (B) are found in ...... [milk|salt|water] = milk",
      "Complete the dialogue:\nA: How are you?\nB: ...... [Fine, thanks|Good night|At home] = Fine, thanks",
    ]
}

test "lettered options may have a list or a blank of their own" {
  expect in_full(Worksheet(lettered)) == [
    "Water is found as [a solid only|three states (solid - liquid - gas)] = three states (solid - liquid - gas)",
    "A factor of x² - 2x is [(x + 2)|(x - 2)] = (x - 2)",
    "He is ...... tall ...... short. [either ... nor|neither ... nor] = neither ... nor",
  ]
}

const statements = """
  1. Read the statements:
  A. Whales are mammals.
  B. Sharks are mammals.
  Which of them is true?
  a) B only
  b) A only
  c) both
  Answers: 1-b
  """

test "lettered statements over their question are held back until the editor settles it" {
  var sheet = Worksheet(statements)
  expect in_full(sheet) == ["broken_lettering", "missing_answer"]
  for word in [4, 8, 12] { sheet.remove_boundary(word) }
  expect Review(sheet).ready().map(it => Text(it.answer_text())) == ["A only"]
}

// The blank goes at #.
table Words | pattern: Str {
  vitamins  | "Vitamin (A) and vitamin (B) are in #"
  points    | "From point a. to point b. is # long"
  ratio     | "إذا كان أ : ب = ٢ : ٣ ، ب : ج = ٣ : ٥ فإن أ : ج = #"
  towns     | "من المدينة (أ) إلى # ثم المدينة (ب) نسير"
  dialogue  | "Complete the dialogue:\nA: How are you?\nB: #"
  longer    | "أكمل الحوار:\nأ: #؟\nب: بخير\nأ: الحمد لله"
}

table Blank | text: Str {
  dots      | "......"
  ellipsis  | "…"
  line      | "____"
  strokes   | "ـــــ"
}

table Listed | text: Str           | options: Str {
  dashes     | "(x - y - z)"       | "x|y|z"
  spaced     | "( one / two )"     | "one|two"
  commas     | "(٢ : ٥ ، ٥ ، ٣)"   | "٢ : ٥|٥|٣"
  asking     | "(Who? - How? - z)" | "Who?|How?|z"
}

table Parting | text: Str {
  space       | " "
  line        | "\n"
  paragraph   | "\n\n"
}

table Keying | pattern: Str {
  key        | "\nAnswers: #-b"
  line       | "\nAnswer: b"
  inline     | " Answer: b"
  stop       | ".\nAnswer: b"
}

data Planned { words: Words, blank: Blank, parting: Parting, listed: Listed, keying: Keying }

type Plans = List<Planned> where it.size <= 3

test "a question with a blank and a list has all the rest as its words" (plans: Plans) {
  var text = "", expected = List<Text>()
  for at, plan in plans {
    stem = plan.words.pattern.replace("#", plan.blank.text)
    text.add("{at + 1}. {stem}{plan.parting.text}{plan.listed.text}")
    text.add("{plan.keying.pattern.replace("#", "{at + 1}")}\n")
    whole = "{stem} [{plan.listed.options}] = {plan.listed.options.split('|').list()[1]}"

    // Its blank is before its last letter, so only a line of the list's own can settle it.
    is_unsettled = plan.words == :towns and plan.parting == :space
    expected.push(if is_unsettled { "broken_lettering" } else { whole })
  }

  expect in_full(Worksheet(text)) == expected
}

const letters = ["a) b)", "A. B.", "A) B)", "(a) (b)", "أ- ب-", "أ) ب)"]

test "a numbered question is held back just where an unnumbered one has other letters under it" {
  (above, below) = (letters[each(0..letters.size)], letters[each(0..letters.size)])
  (label, between) = each(("", ""), ("2. ", ""), ("", "Answer: a\n"), ("", "Section B\n"))
  [first, second] =
    [above, below].map(it => "{it.replace(" ", " x ✓\n")} y") else panic("there are two")
  var sheet = Worksheet("1. Read these:\n{first}\n{between}{label}Which is true?\n{second}")
  is_doubtful = above != below and label == "" and between == ""
  expect Review(sheet).findings.map(it => it.hold() == :broken_lettering) == [is_doubtful, false]
  sheet.rule(0, ruling => ruling.choice = Choice { stem: "Read these:", answer: "y" })
  expect Review(sheet).held().is_empty()
}

test "a ratio with strokes for its blank is no more of the key above it" {
  ratio = "إذا كان أ : ب = ٢ : ٣ ، ب : ج = ٣ : ٥ فإن أ : ج = ـــــ"
  expect in_full(Worksheet("1. Why? a) x b) y\nAnswers: 1-b\n2. {ratio} (p - q)\nAnswer: q"))[1]
    == "{ratio} [p|q] = q"
}

test "a box is a blank before a list" {
  stem = "Vitamin (A) and vitamin (B) are found in □"
  expect in_full(Worksheet("1. {stem} (milk - salt - water)\nAnswers: 1-a"))
    == ["{stem} [milk|salt|water] = milk"]
}
