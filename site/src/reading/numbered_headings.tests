import ./helpers { describe }
import ./review { Review }
import ./worksheet { Worksheet }

fn in_context(sheet: Worksheet) -> List<Text> {
  describe(sheet, it => "{it.passage else "-"} | {it.task else "-"} | {it.answer_text()}")
}

test "an exam reads the same whether its headings have words or digits" {
  first = each(
    " Read the passage:\nRain.",
    "\nRead the passage:\nRain.",
    " Read the text. Then answer the questions.\nRain.",
    " Read and choose the correct answer:",
    " Choose the correct answer from (a), (b) or (c):",
  )
  second = each(
    " Choose the opposite:",
    "\nChoose the opposite:",
    " Put (> ، < ، =):",
    " Choose the correct answer:",
    " Read the text:\nSun.",
  )
  options = each(" a) x b) y", " (x - y)", "\n(1) x\n(2) y")
  (between, key) = each(
    ("", "Answers\nONE 1- x 2- y\nTWO 1- y"),
    ("", "Answers:\nONE\n1. x\n2. y\nTWO Vocabulary\n1. y"),
    ("Answers: 1- x 2- y\n", "Answers: 1- y"),
  )
  exam =
    "ONE{first}\n1. Why?{options}\n2. How?{options}\n{between}TWO{second}\n1. hot{options}\n{key}"
  (one, two) = each(("Question 1:", "Question 2:"), ("س١:", "س٢:"), ("Q1 (5 marks):", "Q.2 -"))
  found = in_context(Worksheet(exam.replace("ONE", one).replace("TWO", two)))
  expect found.map(it => Text(it.last_bytes(1))) == ["x", "y", "y"]
  expect found
    == in_context(Worksheet(exam.replace("ONE", "Question One:").replace("TWO", "Question Two:")))
}

const two_sections = """
  Question 1: Choose the opposite:
  1. hot a) x b) y
  Question 2: Choose the synonym:
  1. hot a) x b) y
  Answers
  """

test "a key's “Q2” means that section, in any of its spellings" {
  sheet = if each(true, false) {
    Text(two_sections)
  } else {
    two_sections.replace("n 1:", "n One:").replace("n 2:", "n Two:")
  }

  (one, two) = each(("Question 1:", "Question 2:"), ("Q1)", "Q2)"), ("س١:", "س٢:"))
  expect in_context(Worksheet("{sheet}\n{one} 1-a\n{two} 1-b"))
    == ["- | Choose the opposite: | x", "- | Choose the synonym: | y"]
  expect in_context(Worksheet("{sheet}\n{two} 1-b\n{one} 1-a"))
    == ["shared_number", "shared_number"]
}

test "a key's “Q2: b” is still the entry for question 2" {
  sheet = two_sections.replace("synonym:\n1.", "synonym:\n2.")
  key = each("Q1: a\nQ2: b", "Q1: x Q2: y", "Question 1: x\nQuestion 2: y", "Q1: a\n2. b")
  expect in_context(Worksheet("{sheet}\n{key}"))
    == ["- | Choose the opposite: | x", "- | Choose the synonym: | y"]
}

test "a question that's labeled like the headings is outside the section above" {
  sheet = "س١: قرب الأعداد:\n١) ٤٧ أ) ٤٠ ب) ٥٠ ✓\nس٢: أين السد؟ أ) أسوان ✓ ب) قنا"
  expect in_context(Worksheet(sheet)) == ["- | قرب الأعداد: | ٥٠", "- | - | أسوان"]
}

test "a question among others that are labeled like it heads nothing, even if it's left out" {
  var sheet = Worksheet("""
    Read the text:
    Rain.
    Question 1: Why? a) x ✓ b) y
    Question 2: Find the area.{each("", "\na) x b) y", "\n1) x\n2) y")}
    Question 3: How? a) x ✓ b) y
    """)
  expect in_context(sheet).size == 3 and in_context(sheet)[2] == "Rain. | - | x"
  sheet.begin(Review(sheet).findings[1].start, :note)
  expect in_context(sheet) == ["Rain. | - | x", "Rain. | - | x"]
}

test "a question that follows a key keeps its numbered options, whatever sections there are" {
  sheet = "{two_sections}\nQ1: 1-a\nQ2: 1-b\nQuestion 2: Choose the larger:\n1) 5\n2) 7"
  expect Review(Worksheet(sheet)).findings.last()?.draft.options == some(["5", "7"])
}
