// Worksheets that were once misread, from the text to the bank.
import ../bank/question { Hold }
import ./review { Review }
import ./worksheet { Worksheet }

// Each ready question in full, with its answer after "=".
fn imported(text: Str) -> List<Text> {
  Review(Worksheet(text)).ready().map(question => {
    passage = if question.passage is some(it) { "<{it}> " } else { "" }
    "{passage}{question.stem} {question.options.join("|")} = {question.answer_text()}"
  })
}

test "nothing that gives the answer away is left on an option" {
  ending = each(" Answer: b", " (الإجابة الصحيحة: ب)", " (correct)", "\n1-b", "\nAnswers 1-b")
  expect imported("1. Why? a) x b) y{ending}") == ["Why? x|y = y"]
}

test "a farewell isn't part of the last option" {
  expect imported("1. Which of these two is it? a) x* b) y\nGood luck")[0].ends_with("x|y = x")
}

test "a space for the student's answer doesn't conflict with the key" {
  expect imported("1. Why? a) x b) y\nAnswer: ......\nKey: 1-a") == ["Why? x|y = x"]
}

test "a key that was copied backward gives no answers" {
  expect imported("1. Why? a) x b) y\n2. How? a) x b) y\nالإجابات\nأ 1- ب 2- أ 3-").is_empty()
}

test "a question may be bold, begin with an instruction, or list statements" {
  expect imported("*1. Why?*\na) x\nb) y\n*Answers*\n1-a") == ["Why? x|y = x"]
  expect imported("1. Choose the correct answer: He (go - goes)\n1-b").size == 1
  expect imported("1. Which?\n1) ice\n2) fire\na) 1 only\nb) 2 only\n1-a")
    == ["Which?\n1) ice\n2) fire 1 only|2 only = 1 only"]
}

test "an explanation isn't the next question's passage" {
  text = "1. Why? a) x* b) y\nExplanation: {"it is so ".repeat(12)}\n2. How? a) x* b) y"
  expect imported(text)[1] == "How? x|y = x"
}

test "a passage is whole, and has none of its heading" {
  heading = each(
    "Read the text about Mr. Ali and answer question 1:",
    "Read the text.\nAnswer questions 1 and 2.",
    "قال الشاعر:",
  )
  expect imported("{heading}\nHe ran\nPart of him was tired\nHe slept\n1. Why? a) x* b) y")
    == ["<He ran\nPart of him was tired\nHe slept> Why? x|y = x"]
}

test "a row of the key isn't a question with numbered options" {
  expect imported("1. Why? a) x b) y\n2. How? a) x b) y\nKey\n(1) a (1) b (2) y")
    == ["How? x|y = y"]
}

fn holds(text: Str) -> List<Hold?> { Review(Worksheet(text)).findings.map(found => found.hold()) }

const ticked_capitals = """
  1. Capital of Sudan?
  a) Juba
  b) Khartoum (✓)
  c) Cairo
  2. Capital of Libya?
  a) Tripoli √
  b) Tunis
  c) Cairo
  """

test "a tick in brackets, or a last √, conflicts with a key that says otherwise" {
  expect holds("{ticked_capitals}\nAnswers: 1-a 2-b") == [:conflicting, :conflicting]
}

test "a tick that the key agrees with is taken off" {
  expect imported("{ticked_capitals}\nAnswers: 1-b 2-a") == [
    "Capital of Sudan? Juba|Khartoum|Cairo = Khartoum",
    "Capital of Libya? Tripoli|Tunis|Cairo = Tripoli",
  ]
}

test "a tick in brackets is an answer where there's no key" {
  text = """
    ١- عاصمة السودان؟
    أ) جوبا   ب) الخرطوم ( √ )   ج) القاهرة
    ٢- عاصمة ليبيا؟
    أ) طرابلس [✔]   ب) تونس   ج) القاهرة
    """
  expect imported(text) == [
    "عاصمة السودان؟ جوبا|الخرطوم|القاهرة = الخرطوم",
    "عاصمة ليبيا؟ طرابلس|تونس|القاهرة = طرابلس",
  ]
}

test "a square root isn't a tick, and nor is a mark that's the whole option" {
  text = """
    1. The side of a square of area 4 is
    a) √2 b) 2√2 c) √ 3 d) 2
    2. The moon is a star.
    a) (√) b) (×)
    Answers: 1-d 2-b
    """
  expect imported(text)
    == ["The side of a square of area 4 is √2|2√2|√ 3|2 = 2", "The moon is a star. (√)|(×) = (×)"]
}
