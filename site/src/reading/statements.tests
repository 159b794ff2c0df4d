import ./helpers { stems_and_answers }
import ./review { Review }
import ./worksheet { Worksheet }

const task = "Mark true or false:"

test "a task asks for true or false in words, or by a tick and a cross" {
  asked = each(
    "Write T or F",
    "Say whether each is True or False.",
    "Put (√) or (x)",
    "Put (✓ / ✗)",
    "Choose ✔ or ✘:",
    "Read the following and mark true or false:",
    "أجب بصح أو خطأ:",
    "ضع (صواب - خطأ):",
  )
  name = each("", "Part A: ", "Question Two: ", "Question 2: ", "Question 2:\n")
  above = each("", "9. Why? a) x ✓ b) y\n", "9. Why? a) x b) y\nKey: 9-a\n")
  expect stems_and_answers("{above}{name}{asked}\n1) Ice is hot. (F)\n2) Ice is cold. (T)")
      .last_items(2)
    == ["Ice is hot. = False", "Ice is cold. = True"]
}

test "no other task does" {
  asked = each("Simplify √x:", "Find x and t:", "ضع خطًا تحت الكلمة الصحيحة:", "Tick (✓) each verb:")
  expect stems_and_answers("{asked}\n1. Ice is hot. (F)") == ["too_few_options"]
}

test "a statement's answer is a word, a letter or a mark, wherever it's given" {
  (said, answer) = each(
    ("True", "True"),
    ("t", "True"),
    ("✓", "True"),
    ("√", "True"),
    ("✔️", "True"),
    ("صح", "True"),
    ("FALSE", "False"),
    ("F", "False"),
    ("×", "False"),
    ("x", "False"),
    ("✖", "False"),
    ("خطأ", "False"),
  )
  ending = each(
    ". (#)",
    " (#).",
    ". ( # )",
    ".[#]",
    ".\n(#)",
    ". ( ) (#)",
    ". (Answer: #)",
    ".\nAnswer: #",
    ". (....)\nKey: 1-#",
    ". (T/F)\nKey\n1) (#)",
    ". (#)\nGood luck",
  )
  expect stems_and_answers("{task}\n1. Ice is so{ending.replace("#", said)}")
    == ["Ice is so. = {answer}"]
}

test "a statement with a missing, conflicting or unknown answer is held back" {
  (ending, hold) = each(
    (" ( )", "missing_answer"),
    ("", "missing_answer"),
    (" (T) (✗)", "conflicting"),
    (" (✓)\nKey: 1-F", "conflicting"),
    (" (✓)\nAnswer: false", "conflicting"),
    ("\nKey: 1- not true", "conflicting"),
    ("\nKey: 1-a", "unknown_answer"),
  )
  expect stems_and_answers("{task}\n1. Ice is hot.{ending}") == [hold]
}

test "a mark that's anywhere else holds its statement back, whatever the key says" {
  statement = each(
    "(✗) Ice is hot.",
    "Ice is hot. (F) It is cold.",
    "Ice is hot. F",
    "Ice is hot ×",
    "Ice is hot - false. It is cold.",
    "Ice is hot. Answer: False",
  )
  expect stems_and_answers("{task}\n1. {statement}\nKey: 1-F") == ["shows_answer"]
}

test "a statement keeps its own brackets, letters and signs" {
  statement = each(
    "The slope of F(x) is f(x)",
    "√4 × 2 = 5 - x",
    "x = 3",
    "Its area is (x²)",
    "Its inverse is (-x)",
    "a > 2",
    "½ < ¼",
    "J. F. Kennedy (a president) was Greek.",
    "Ice is hot.\nSo is snow.",
  )
  expect stems_and_answers("{task}\n1. {statement} (F)") == ["{statement} = False"]
}

test "a question with its own options, or no words, gets no true and false" {
  expect stems_and_answers("{task}\n1. Why? a) x ✓ b) y\n2. ( )") == ["Why? = x", "too_few_options"]
}

test "statements under a passage aren't part of it" {
  text = "Read the passage:\nRain.\n{task.trim_suffix(each("", ":"))}\n1. It rains. (T)\n2. It snows. (F)"
  expect Review(Worksheet(text)).ready().map(it => copy it.passage) == ["Rain.", "Rain."]
}

const three = "{task}\n1. Ice is cold.\n2. Ice is hot.\n3. Why? a) x b) y"

test "a key of true and false may be a list, a row or a table, and needs no heading" {
  (yes, no) = each(("T", "F"), ("True", "False"), ("✓", "✗"), ("صح", "خطأ"), ("√", "x"))
  key = each(
    "1-Y 2-N 3-b",
    "1 Y 2 N 3 b",
    "(1) Y, (2) N, (3) b",
    "1) Y\n2) N\n3) b",
    "1\t2\t3\nY\tN\tb",
    "| Question | 1 | 2 | 3 |\n| Answer | Y | N | b |",
  )
  heading = each("", "Answers\n", "Answers\n{task}\n")
  expect stems_and_answers("{three}\n{heading}{key.replace("Y", yes).replace("N", no)}")
    == ["Ice is cold. = True", "Ice is hot. = False", "Why? = y"]
}

test "a key that's backward, or has a cell missing, gives no statement its neighbor's answer" {
  key = each("✓ 1- ✗ 2- b 3-", "صح 1- خطأ 2- صح 3-", "1 2 3\n✗ b", "Q 1 2 3\nA F b")
  expect stems_and_answers("{three}\nAnswers\n{key}").all(outcome => not outcome.has('='))
}

test "a question that compares numbers isn't a table of true and false" {
  expect stems_and_answers("{task}\n1. Ice is hot. (F)\n2. 3 ...... 4\na) < ✓ b) >")
    == ["Ice is hot. = False", "3 ...... 4 = <"]
}

test "statements are paired with their section of the key, in either script" {
  text = """
    س١: ضع علامة (✓) أو (✗):
    ١- الشمس كوكب.
    ٢- القمر تابع.
    س٢: اختر الإجابة الصحيحة:
    ١- لم؟ أ) س ب) ص
    {each("الإجابات", "الإجابات:")}
    س١:{each(" ", "\n", " ضع علامة (✓) أو (✗):\n")}١- F{each(" ", "\n")}٢- T
    س٢: ١- ب
    """
  expect stems_and_answers(text) == ["الشمس كوكب. = خطأ", "القمر تابع. = صح", "لم؟ = ص"]
}

test "true and false that the tutor numbered as options aren't a key" {
  expect stems_and_answers(
    "{task}\n7. Ice is hot.\n1) True{each(" ", "\n")}2) False ✓\n8. So is snow. (F)"
  ) == ["Ice is hot. = False", "So is snow. = False"]
  expect stems_and_answers("{task}\n7. Ice is hot.\n1) True{each(" ", "\n")}2) False\nKey: 7-b")
    == ["Ice is hot. = False"]
}

test "a mark isn't printed on a statement that has its own two options, or in a passage" {
  expect stems_and_answers("{task}\n1. Ice is cold. (✓)\na) True b) False\nKey: 1-a")
    == ["shows_answer"]
  text = "Read the passage, and mark true or false:\nRain.\n1. It snows. (F)\n2. Why? a) x ✓ b) y"
  expect Review(Worksheet(text)).findings.map(it => it.question()?.passage) == [none, "Rain."]
}

test "two statements on one line are held back" {
  expect stems_and_answers("{task}\n1. Cats fly. 2. Dogs bark. (T)") == ["broken_lettering"]
  expect stems_and_answers("{task}\n1. One and one is 2. (T)") == ["One and one is 2. = True"]
}
