// Worksheets that were once misread, from the text to the bank.
import ./review { Review }
import ./worksheet { Worksheet }

// Each ready question in full, with its answer after "=".
fn imported(text: Str) -> List<Text> {
  Review(Worksheet(text)).ready().map(question => {
    passage = if question.passage is some(it) { "<{it}> " } else { "" }
    "{passage}{question.stem} {question.options.join("|")} = {question.answer_text()}"
  })
}

test "nothing that gives the answer away is left on an option" {
  ending = each(" Answer: b", " (الإجابة الصحيحة: ب)", " (correct)", "\n1-b", "\nAnswers 1-b")
  expect imported("1. Why? a) x b) y{ending}") == ["Why? x|y = y"]
}

test "a farewell isn't part of the last option" {
  expect imported("1. Which of these two is it? a) x* b) y\nGood luck")[0].ends_with("x|y = x")
}

test "a space for the student's answer doesn't conflict with the key" {
  expect imported("1. Why? a) x b) y\nAnswer: ......\nKey: 1-a") == ["Why? x|y = x"]
}

test "a key that was copied backward gives no answers" {
  expect imported("1. Why? a) x b) y\n2. How? a) x b) y\nالإجابات\nأ 1- ب 2- أ 3-").is_empty()
}

test "a question may be bold, begin with an instruction, or list statements" {
  expect imported("*1. Why?*\na) x\nb) y\n*Answers*\n1-a") == ["Why? x|y = x"]
  expect imported("1. Choose the correct answer: He (go - goes)\n1-b").size == 1
  expect imported("1. Which?\n1) ice\n2) fire\na) 1 only\nb) 2 only\n1-a")
    == ["Which?\n1) ice\n2) fire 1 only|2 only = 1 only"]
}

test "an explanation isn't the next question's passage" {
  text = "1. Why? a) x* b) y\nExplanation: {"it is so ".repeat(12)}\n2. How? a) x* b) y"
  expect imported(text)[1] == "How? x|y = x"
}

test "a passage is whole, and has none of its heading" {
  heading = each(
    "Read the text about Mr. Ali and answer question 1:",
    "Read the text.\nAnswer questions 1 and 2.",
    "قال الشاعر:",
  )
  expect imported("{heading}\nHe ran\nPart of him was tired\nHe slept\n1. Why? a) x* b) y")
    == ["<He ran\nPart of him was tired\nHe slept> Why? x|y = x"]
}

test "a row of the key isn't a question with numbered options" {
  expect imported("1. Why? a) x b) y\n2. How? a) x b) y\nKey\n(1) a (1) b (2) y")
    == ["How? x|y = y"]
}
