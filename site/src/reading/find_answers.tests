import ./helpers { holds, imported, ready_answers }

test "nothing that gives the answer away is left on an option" {
  ending = each(" Answer: b", " (الإجابة الصحيحة: ب)", " (correct)", "\n1-b", "\nAnswers 1-b")
  expect imported("1. Why? a) x b) y{ending}") == ["Why? x|y = y"]
}

test "an answer isn't left in a question's words, or in its last option" {
  question = each(
    "1. Capital? (Answer: b)\na) Giza\nb) Cairo",
    "1. Capital? a) Giza b) Cairo The correct answer is: b",
    "1. Capital? a) Giza b) Cairo Answer: b Explanation: it is",
  )
  expect imported(question) == ["Capital? Giza|Cairo = Cairo"]
}

test "a space for the student's answer doesn't conflict with the key" {
  expect imported("1. Why? a) x b) y\nAnswer: ......\nKey: 1-a") == ["Why? x|y = x"]
}

test "an answer line conflicts with the key even if it has no colon" {
  line = each("Answer (b)", "Ans. b", "The correct answer is b", "الإجابة (ب)", "Answer:\nb")
  expect holds("1. Capital?\na) Giza\nb) Cairo\n{line}\nKey: 1-a") == [:conflicting]
}

test "a question with no number and no blank keeps its own answer line" {
  expect holds("1. Capital? a) Giza b) Cairo\n\nThe longest river is a) Nile b) Congo\nAnswer: a")
    == [:missing_answer, none]
}

test "an answer such as “2a” isn't the key's entry for question 2" {
  (question, answer) = each(
    ("1. Simplify a + a\na) 2a b) 3a\nAnswer: 2a", "2a"),
    ("١- ما الثمن؟\nأ) ٢ ج ب) ٥ ج\nالإجابة: ٢ ج", "٢ ج"),
  )
  text = "{question}\n2. Capital? a) Giza b) Cairo c) Qena"
  expect ready_answers(text) == [answer] and holds(text) == [none, :missing_answer]
}

test "an answer such as “2a” isn't question 2's even if it's none of the options" {
  expect holds("1. Simplify a + a\na) 4a b) 3a\nAnswer: 2a\n2. How? a) x b) y\nAnswer: 2b")
    == [:unknown_answer, none]
}

test "a question's own words may look like an answer line, or like another option" {
  question = each(
    "Which? a) x b) a mixture: sand c) a solution: sugar d) a gas: air",
    "Points (a) and (b) are near. Choose the correct answer:\na) x\nb) y",
    "Which?\n(a) x\n(b) the point (b) only",
  )
  expect ready_answers("1. {question}\nKey: 1-a") == ["x"]
}
