import ./review { Review }
import ./worksheet { Worksheet }

// Each question's words and answer, or why it's held back.
fn outcomes(text: Str) -> List<Text> {
  Review(Worksheet(text)).findings.map(finding => match finding.verdict {
    :ready(it) => "{it.stem} = {it.answer_text()}"
    :held(hold) => Text(hold.name)
  })
}

const task = "Mark true or false:"

test "a task asks for true or false in words, or by a tick and a cross" {
  asked = each(
    "Write T or F",
    "Say whether each is True or False.",
    "Put (√) or (x)",
    "Put (✓ / ✗)",
    "Choose ✔ or ✘:",
    "Read the following and mark true or false:",
    "أجب بصح أو خطأ:",
    "ضع (صواب - خطأ):",
  )
  name = each("", "Part A: ", "Question Two: ", "Question 2: ", "Question 2:\n")
  above = each("", "9. Why? a) x ✓ b) y\n", "9. Why? a) x b) y\nKey: 9-a\n")
  expect outcomes("{above}{name}{asked}\n1) Ice is hot. (F)\n2) Ice is cold. (T)").last_items(2)
    == ["Ice is hot. = False", "Ice is cold. = True"]
}

test "no other task does" {
  asked = each("Simplify √x:", "Find x and t:", "ضع خطًا تحت الكلمة الصحيحة:", "Tick (✓) each verb:")
  expect outcomes("{asked}\n1. Ice is hot. (F)") == ["too_few_options"]
}

test "a statement's answer is a word, a letter or a mark, wherever it's given" {
  (said, answer) = each(
    ("True", "True"),
    ("t", "True"),
    ("✓", "True"),
    ("√", "True"),
    ("✔️", "True"),
    ("صح", "True"),
    ("FALSE", "False"),
    ("F", "False"),
    ("×", "False"),
    ("x", "False"),
    ("✖", "False"),
    ("خطأ", "False"),
  )
  ending = each(
    ". (#)",
    " (#).",
    ". ( # )",
    ".[#]",
    ".\n(#)",
    ". ( ) (#)",
    ". (Answer: #)",
    ".\nAnswer: #",
    ". (....)\nKey: 1-#",
    ". (T/F)\nKey\n1) (#)",
    ". (#)\nGood luck",
  )
  expect outcomes("{task}\n1. Ice is so{ending.replace("#", said)}") == ["Ice is so. = {answer}"]
}

test "a statement with a missing, conflicting or unknown answer is held back" {
  (ending, hold) = each(
    (" ( )", "missing_answer"),
    ("", "missing_answer"),
    (" (T) (✗)", "conflicting"),
    (" (✓)\nKey: 1-F", "conflicting"),
    (" (✓)\nAnswer: false", "conflicting"),
    ("\nKey: 1- not true", "conflicting"),
    ("\nKey: 1-a", "unknown_answer"),
  )
  expect outcomes("{task}\n1. Ice is hot.{ending}") == [hold]
}

test "a mark that's anywhere else holds its statement back, whatever the key says" {
  statement = each(
    "(✗) Ice is hot.",
    "Ice is hot. (F) It is cold.",
    "Ice is hot. F",
    "Ice is hot ×",
    "Ice is hot - false. It is cold.",
    "Ice is hot. Answer: False",
  )
  expect outcomes("{task}\n1. {statement}\nKey: 1-F") == ["shows_answer"]
}

test "a statement keeps its own brackets, letters and signs" {
  statement = each(
    "The slope of F(x) is f(x)",
    "√4 × 2 = 5 - x",
    "J. F. Kennedy (a president) was Greek.",
    "Ice is hot.\nSo is snow.",
  )
  expect outcomes("{task}\n1. {statement} (F)") == ["{statement} = False"]
}

test "a question with its own options, no number or no words gets no true and false" {
  expect outcomes("{task}\n1. Why? a) x ✓ b) y\n2. (✓)\n3. ( )")
    == ["Why? = x", "too_few_options", "too_few_options"]
}

test "statements under a passage aren't part of it" {
  text = "Read the passage:\nRain.\n{task.trim_suffix(each("", ":"))}\n1. It rains. (T)\n2. It snows. (F)"
  expect Review(Worksheet(text)).ready().map(it => copy it.passage) == ["Rain.", "Rain."]
}
