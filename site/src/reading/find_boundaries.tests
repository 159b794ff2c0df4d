import ../text/words { split_words }
import ./helpers { imported }

// Each piece's kind, by its initial.
fn kinds(text: Str) -> Text {
  found = pieces.cut(find_boundaries(split_words(text)))
  found.map(piece => piece.kind.name.first_chars(1).upper_ascii()).join("")
}

const prose = """
  The Nile flows north through eleven countries before it reaches the sea. For thousands
  of years its summer flood left black mud on the fields of Egypt.
  """

test "a title, questions in both scripts, and a key" {
  expect kinds("Quiz\n1. Why?\na) x\nb) y\n٢- لم؟ أ) س ب) ص\nالإجابات\n1- a\n٢- ص") == "NQOOQOOK"
}

test "a key needs no heading" {
  expect kinds("1. Why? a) x b) y\n1-(a) 2-(b)\n3-c") == "QOOK"
  expect kinds("1. Why? a) x b) y\n\n1 | 2\nb | a\n\nGood luck") == "QOOKN"
}

test "questions go on after an answer or a key" {
  expect kinds("1. Why? a) x b) y\nAnswer: a\n2. Explain.") == "QOOAQ"
  expect kinds("1. Why? a) x b) y\nKey\n1. x\n2. How?\na) x\nb) y") == "QOOKQOO"
}

test "a passage is found by its heading or its length" {
  expect kinds("اقرأ ثم أجب:\nجاء الربيع.\n١- متى؟ أ) س ب) ص") == "PQOO"
  expect kinds("1. Why? a) x b) y\n\n{prose}\n\n{prose}\n2. How? a) x b) y") == "QOOPQOO"
  expect kinds("Read the text\n(1) It rained.\n(2) We ran.\n1. Why? a) x b) y") == "PQOO"
}

test "a question and its options may run over several lines" {
  expect kinds("1. Look:\n\n{prose}\nWhy?\na) for a\nReason\nb) for no\nreason") == "QOO"
}

test "a lettered heading isn't an option" {
  expect kinds("1. Why?\na) x\nb) y\nC) Read the following:\n{prose}") == "QOOP"
  expect kinds("السؤال الأول: اختر الإجابة الصحيحة\n١- هو (ذهب - جاء - نام)") == "NQOOO"
}

test "options may be numbered, and questions may not be" {
  expect kinds("1. Why?\n(1) x\n(2) y\n2. How?\n(1) x (2) y") == "QOOQOO"
  expect kinds("Why?\na) x\nb) y\nHow?\na) x\nb) y") == "QOOQOO"
}

test "a long essay under a number is read in good time" {
  expect kinds("1. History\n{"{prose}\n".repeat(500)}") == "QP"
}

test "any text can be read" (text: Text) {
  all = split_words(text)
  expect find_boundaries(all).size == all.size
}

test "a key goes on through lines that look a little like questions" {
  rest = each(
    "1- a) <\n2- b) >",
    "1- a) + 2- b) ×",
    "1- a) Why? 2- b) How?",
    "1. a) < b) >",
    "Part A: 1- a) < 2- b) >",
    "1 = a) 5, 2 = b) 6",
    "1. Giza\nA) Grammar\n2. went",
    "1- 4 2- 5\n1) Giza\n2) Suez",
    "1 - 2 - 3\na - b - c",
  )
  expect kinds("1. Why? a) x b) y\nAnswers\n{rest}") == "QOOK"
}

test "a sign, a tick or a cross after a letter rules out a table, even if it's the only one" {
  sign = each("<", "=", "≥", "+", "×", "∈", "⊥", "✓", "√", "✗", "❌", "x")
  rows = each("1 2 3\na {sign} b c", "| 1 | 2 |\n| أ | ب {sign} |")
  expect not kinds(rows).has('K') and read_key(rows).is_empty()
}

test "a question may be bold, begin with an instruction, or list statements" {
  expect imported("*1. Why?*\na) x\nb) y\n*Answers*\n1-a") == ["Why? x|y = x"]
  expect imported("1. Choose the correct answer: He (go - goes)\n1-b").size == 1
  expect imported("1. Which?\n1) ice\n2) fire\na) 1 only\nb) 2 only\n1-a")
    == ["Which?\n1) ice\n2) fire 1 only|2 only = 1 only"]
}
