fn task_on(line: Str) -> Text? {
  said = try read_instruction(line)
  if said.is_task() { said.text } else { none }
}

test "a line that begins with a command is a task, whatever name is in front of it" {
  task = each(
    "Choose the opposite of each word:",
    "Circle the odd one out",
    "Round each number to the nearest ten.",
    "Find the area",
    "Mark the stressed syllable: (5 marks)",
    "Complete:",
    "Choose the correct word",
    "Choose the correct answer to show the opposite:",
    "Put >, < or =",
    "Choose a or an",
    "Read and match:",
    "اختر مضاد الكلمات الآتية",
    "ضَعِي العلامة المناسبة:",
    "قرّب لأقرب عشرة",
    "أعرب ما تحته خط:",
  )
  line = each(
    "#",
    "*#*",
    "Part A: #",
    "Section Two - #",
    "Part (B) #",
    "*Exercise 3:* #",
    "Part A: Vocabulary - #",
    "Question One (5 marks): #",
    "Question 2 :- #",
    "س٢: (أ) #",
    "ثانيًا: #",
    "II. #",
    "B) #",
  )
  expect task_on(line.replace("#", task)) == task
}

test "an instruction only to choose the correct answer, or to answer the questions, is no task" {
  line = each(
    "Choose the correct answer from a, b, c or d:",
    "Part A: Circle the right option (5 marks)",
    "Tick (✓) the best answer for each of the following questions.",
    "Read each question carefully and choose the best answer.",
    "Choose:",
    "Answer all the questions.",
    "Answer questions 1-3:",
    "س١: اختر الإجابة الصحيحة مما بين القوسين:",
    "ثانيًا: اختر التكملة المناسبة:",
    "ضع دائرة حول رمز الإجابة الصحيحة",
    "ضع خطًا تحت الإجابة الصحيحة:",
    "أجيبي عن الأسئلة الآتية:",
  )
  expect read_instruction(line)?.is_task() == false
}

test "a title, a sentence or a line for the student's name is no instruction" {
  line = each(
    "Words and their opposites",
    "Round 2:",
    "Mark Twain quiz",
    "Mark has an idea.",
    "Order of operations",
    "Name: ........ Class:",
    "Write your name here:",
    "Read carefully.",
    "For Mona",
    "Part A",
    "اكتب اسمك:",
  )
  expect read_instruction(line) is none
}

test "a task drops the numbers of the questions that it names" {
  (line, text) = each(
    ("For questions 1-3, choose the opposite.", "choose the opposite."),
    ("For questions 1-3: Mark the verb", "Mark the verb"),
    ("Questions 1 to 3: Choose the opposite", "Choose the opposite"),
    ("Choose the opposite in questions 1, 2 and 3:", "Choose the opposite:"),
    ("Choose the opposite (questions 1–3):", "Choose the opposite:"),
    ("Choose the opposite for questions (1-3) (5 marks)", "Choose the opposite (5 marks)"),
    ("Round questions 1-3 to the nearest 10", "Round to the nearest 10"),
    ("في الأسئلة من ١ إلى ٣، اختر المضاد:", "اختر المضاد:"),
    ("للأسئلة (١-٣): قرب لأقرب عشرة", "قرب لأقرب عشرة"),
  )
  expect read_instruction(line) == Instruction { text, numbers: [1, 2, 3] }
}

test "other numbers in a task are its own" {
  line = each("Round to 2 places, each question 2 marks:", "Use the answer to question 1 to add:")
  expect read_instruction(line) == Instruction { text: line, numbers: [] }
}

test "any words can be a task if the editor says so" (written: Text) {
  _ = read_instruction(written)
  expect written.is_empty() or not Instruction(written).text.is_empty()
  expect Instruction("Part A: Words and their opposites").text == "Words and their opposites"
}
