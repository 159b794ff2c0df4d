import ./helpers { holds, imported, in_full }
import ./review { Review }
import ./worksheet { Worksheet }

const true_or_false = """
  ١- القمر نجم.
  أ) صح (√) ب) خطأ (×)
  2. The sun is a planet.
  a) True ✓ b) False ✗
  3. Ice is hot.
  a) True b) False (✓)
  """

test "a tick and a cross that label true and false give no answer" {
  expect holds(true_or_false) == [:missing_answer, :missing_answer, none]
  expect imported(true_or_false) == ["Ice is hot. True|False = False"]
}

test "a tick and a cross that label true and false stay as written, and leave it to the key" {
  expect imported("{true_or_false}\nAnswers: 1-b 2-b 3-b") == [
    "القمر نجم. صح (√)|خطأ (×) = خطأ (×)",
    "The sun is a planet. True ✓|False ✗ = False ✗",
    "Ice is hot. True|False = False",
  ]
}

test "the marks on صحيح and خطأ are labels" {
  [found] = Review(Worksheet("٢- الشمس تدور حول الأرض\nأ) صحيح (√) ب) خطأ (×)")).findings
    else panic("it has one question")
  expect found.hold() == :missing_answer and found.draft.options == ["صحيح (√)", "خطأ (×)"]
}

test "a tick and a cross are labels on any two words that a statement's key may use" {
  yes = each("true", "صح", "صحيح", "صحيحة", "صواب")
  no = each("false", "خطأ", "خاطئ", "خاطئة", "غلط")
  asked = "1. Ice is cold\na) {yes} (√) b) {no} (×)"
  expect in_full(Worksheet(asked)) == ["missing_answer"]
  expect in_full(Worksheet("{asked}\nAnswers: 1- {no}"))
    == ["Ice is cold [{yes} (√)|{no} (×)] = {no} (×)"]
}
