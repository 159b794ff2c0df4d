// A question's own words may have letters that look like its options'.
import ./review { Review }
import ./worksheet { Choice, Worksheet }

// Each question in full with its answer, or why it's held back.
pub fn in_full(sheet: Worksheet) -> List<Text> {
  Review(sheet).findings.map(finding => match finding.verdict {
    :ready(it) => "{it.stem} [{it.options.join("|")}] = {it.answer_text()}"
    :held(hold) => Text(hold.name)
  })
}

test "a list after a blank is the options, whatever letters come before it" {
  ratio = "إذا كان أ : ب = ٢ : ٣ ، ب : ج = ٣ : ٥ فإن أ : ج = ......"
  expect in_full(Worksheet("""
    ١- {ratio} (٢ : ٥ ، ٥ : ٢ ، ٣ : ٥)
    2. Vitamin (A) and vitamin (B) are found in ...... (milk - salt - water)
    3. Complete the dialogue:
    A: How are you?
    B: ......
    (Fine, thanks - Good night - At home)
    Answers: 1-a 2-a 3-a
    """))
    == [
      "{ratio} [٢ : ٥|٥ : ٢|٣ : ٥] = ٢ : ٥",
      "Vitamin (A) and vitamin (B) are found in ...... [milk|salt|water] = milk",
      "Complete the dialogue:\nA: How are you?\nB: ...... [Fine, thanks|Good night|At home] = Fine, thanks",
    ]
}

pub const lettered = """
  1. Water is found as
  a) a solid only
  b) three states (solid - liquid - gas)
  2. A factor of x² - 2x is a) (x + 2) b) (x - 2)
  3. He is ...... tall ...... short.
  a) either ... nor
  b) neither ... nor
  Answers: 1-b 2-b 3-b
  """

test "lettered options may have a list or a blank of their own" {
  expect in_full(Worksheet(lettered)) == [
    "Water is found as [a solid only|three states (solid - liquid - gas)] = three states (solid - liquid - gas)",
    "A factor of x² - 2x is [(x + 2)|(x - 2)] = (x - 2)",
    "He is ...... tall ...... short. [either ... nor|neither ... nor] = neither ... nor",
  ]
}

const statements = """
  1. Read the statements:
  A. Whales are mammals.
  B. Sharks are mammals.
  Which of them is true?
  a) B only
  b) A only
  c) both
  Answers: 1-b
  """

test "lettered statements over their question are held back until the editor settles it" {
  var sheet = Worksheet(statements)
  expect in_full(sheet) == ["broken_lettering", "missing_answer"]
  for word in [4, 8, 12] { sheet.remove_boundary(word) }
  expect Review(sheet).ready().map(it => Text(it.answer_text())) == ["A only"]
}
