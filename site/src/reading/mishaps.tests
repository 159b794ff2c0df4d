// Worksheets that were once misread, from the text to the bank.
import ./helpers { holds, imported, ready_answers }

test "a question may be bold, begin with an instruction, or list statements" {
  expect imported("*1. Why?*\na) x\nb) y\n*Answers*\n1-a") == ["Why? x|y = x"]
  expect imported("1. Choose the correct answer: He (go - goes)\n1-b").size == 1
  expect imported("1. Which?\n1) ice\n2) fire\na) 1 only\nb) 2 only\n1-a")
    == ["Which?\n1) ice\n2) fire 1 only|2 only = 1 only"]
}

test "an explanation isn't the next question's passage" {
  text = "1. Why? a) x* b) y\nExplanation: {"it is so ".repeat(12)}\n2. How? a) x* b) y"
  expect imported(text)[1] == "How? x|y = x"
}

test "a passage is whole, and has none of its heading" {
  heading = each(
    "Read the text about Mr. Ali and answer question 1:",
    "Read the text.\nAnswer questions 1 and 2.",
    "قال الشاعر:",
  )
  expect imported("{heading}\nHe ran\nPart of him was tired\nHe slept\n1. Why? a) x* b) y")
    == ["<He ran\nPart of him was tired\nHe slept> Why? x|y = x"]
}

test "an exam's heading that asks for a passage to be read is that passage's heading" {
  text = """
    Question One: Read the passage, then answer:
    Mona is twelve. She lives in Aswan with her family.
    1. How old is Mona? a) 10 b) 11 c) 12
    Question Two: Choose the correct answer:
    2. I have lived here ...... 2010. a) for b) since c) ago
    Answers: 1-c 2-b
    """
  expect imported(text) == [
    "<Mona is twelve. She lives in Aswan with her family.> How old is Mona? 10|11|12 = 12",
    "I have lived here ...... 2010. for|since|ago = since",
  ]
  expect holds(text) == [none, none]
}

test "a passage stops at an exam's next heading" {
  text = """
    السؤال الأول: اقرأ القطعة التالية ثم أجب:
    النيل شريان الحياة في مصر، وعلى ضفافه قامت أقدم الحضارات.
    ١- أين قامت الحضارات؟
    أ) في الصحراء ب) على ضفافه ج) في الجبال
    السؤال الثاني: اختر الإجابة الصحيحة:
    ٢- الفاعل دائمًا ......
    أ) مرفوع ب) منصوب ج) مجرور
    الإجابات: ١-ب ٢-أ
    """
  passage = "النيل شريان الحياة في مصر، وعلى ضفافه قامت أقدم الحضارات."
  expect imported(text) == [
    "<{passage}> أين قامت الحضارات؟ في الصحراء|على ضفافه|في الجبال = على ضفافه",
    "الفاعل دائمًا ...... مرفوع|منصوب|مجرور = مرفوع",
  ]
  expect holds(text) == [none, none]
}

test "an exam's heading that has its own options is a question" {
  text = """
    السؤال الأول: ما عاصمة مصر؟
    أ) الجيزة ب) القاهرة ✓ ج) قنا
    السؤال الثاني: ما عاصمة ليبيا؟
    أ) طرابلس ✓ ب) تونس ج) قنا
    """
  expect imported(text)
    == ["ما عاصمة مصر؟ الجيزة|القاهرة|قنا = القاهرة", "ما عاصمة ليبيا؟ طرابلس|تونس|قنا = طرابلس"]
}

test "a question that's numbered in words is matched with the key, however it's laid out" {
  heading = each("Question One:", "السؤال الأول:")
  question = each(
    " It is a) x b) y",
    " It is\na) x\nb) y",
    "\nIt is\na) x\nb) y",
    " It\nis\na) x b) y",
    " It is\n(1) x\n(2) y",
    " It is\n(1) x (2) y",
    " It is\n(x - y)",
  )
  expect imported("{heading}{question}\n1-b").map(it => it.replace("\n", " ")) == ["It is x|y = y"]
}

test "a question that's numbered in words may mention reading" {
  expect imported("Question One: He read a story (x - y ✓)") == ["He read a story x|y = y"]
}

test "letters that an exam's heading only names aren't its options" {
  letters = each("(a), (b) or (c)", "(أ - ب - ج)")
  text = """
    Question One: Read the passage, then choose {letters}:
    Rain.
    1. Why? a) x b) y
    Question Two: Choose the correct answer from {letters}:
    2. How? a) x b) y
    Answers: 1-a 2-b
    """
  expect imported(text) == ["<Rain.> Why? x|y = x", "How? x|y = y"]
}

test "a section that says to read and choose needs no passage, unless it names one" {
  question = "1. Why? a) x ✓ b) y"
  heading = "Question Two: Read and choose the correct answer:"
  expect imported("{heading}\n{question}") == ["Why? x|y = x"]
  expect imported("{heading}\nRain.\n{question}") == ["<Rain.> Why? x|y = x"]
  expect holds("Question Two: Read the text and choose:\n{question}") == [:missing_passage]
}

test "a section's number isn't given to the first of its unnumbered questions" {
  expect holds("Question Two: Complete:\nWhy?\na) x b) y\nHow?\na) x b) y\nKey: 1-a 2-b")
    == [:missing_answer, :missing_answer]
}

const mona = "Mona is twelve. She lives in Aswan with her family."

test "a heading doesn't part a passage from its first question" {
  (first, second) = each(
    ("Part A: Choose the correct answer", "\nPart B: Grammar"),
    ("Question One: Choose the correct answer:", "Question Two: Choose the correct word:"),
  )
  spaced = """
    Read the following passage, then answer the questions:
    {mona}

    {first}
    1. How old is Mona? a) 10 b) 11 c) 12
    {second}
    2. I have lived here ...... 2010. a) for b) since c) ago
    Answers: 1-c 2-b
    """
  text = spaced.replace("\n\n", each("\n\n", "\n"))
  expect imported(text) == [
    "<{mona}> How old is Mona? 10|11|12 = 12",
    "I have lived here ...... 2010. for|since|ago = since",
  ]
  expect holds(text) == [none, none]
}

test "a passage under an exam's heading lasts through its subheadings" {
  passage = "خرج سامي مع أبيه إلى السوق صباح الجمعة، ثم عاد إلى البيت."
  spaced = """
    السؤال الأول: اقرأ القطعة التالية ثم أجب:
    {passage}

    أولًا: اختر الإجابة الصحيحة:
    ١- متى خرج سامي؟
    أ) الخميس ب) الجمعة ج) السبت

    ثانيًا: اختر التكملة المناسبة:
    ٢- عاد سامي إلى ......
    أ) المدرسة ب) النادي ج) البيت

    السؤال الثاني: اختر الإجابة الصحيحة:
    ٣- الفاعل دائمًا ......
    أ) مرفوع ب) منصوب ج) مجرور
    الإجابات: ١-ب ٢-ج ٣-أ
    """
  text = spaced.replace("\n\n", each("\n\n", "\n"))
  expect imported(text) == [
    "<{passage}> متى خرج سامي؟ الخميس|الجمعة|السبت = الجمعة",
    "<{passage}> عاد سامي إلى ...... المدرسة|النادي|البيت = البيت",
    "الفاعل دائمًا ...... مرفوع|منصوب|مجرور = مرفوع",
  ]
  expect holds(text) == [none, none, none]
}

test "a passage ends at the exam's next heading, or at a subheading after its questions" {
  text = """
    Question One: Read the passage, then summarize it:
    Sami went to the market with his father on Friday.

    Question Two: Choose the correct answer:
    1. She ...... to school every day. a) go b) goes c) going

    Question Three: Read the passage, then answer:
    {mona}
    2. How old is Mona? a) 10 b) 11 c) 12

    Section B: Grammar
    3. I have lived here ...... 2010. a) for b) since c) ago
    Answers: 1-b 2-c 3-b
    """
  expect imported(text) == [
    "She ...... to school every day. go|goes|going = goes",
    "<{mona}> How old is Mona? 10|11|12 = 12",
    "I have lived here ...... 2010. for|since|ago = since",
  ]
  expect holds(text) == [none, none, none]
}

test "a question that compares numbers is found among the others" {
  text = """
    Math Quiz - Primary 4
    Choose the correct answer:
    1. 5 + 3 = ......
    a) 8 b) 7 c) 6
    2. 354 ...... 345
    a) < b) > c) =
    3. 6 × 7 = ......
    a) 42 b) 48 c) 36
    4. 0.5 ...... 0.75
    a) < b) > c) =
    5. 1 m = ...... cm
    a) 10 b) 100 c) 1000

    Answers: 1-a 2-b 3-a 4-a 5-b
    """
  expect ready_answers(text) == ["8", ">", "42", "<", "100"]
}

test "a question that compares numbers gives no answers to the others" {
  text = """
    1. 2 ...... 3
    a) < b) > c) =
    2. What is 6 × 7?
    a) 42 b) 48 c) 36
    3. What is 5 + 3?
    a) 8 b) 7 c) 6
    """
  expect holds(text) == [:missing_answer, :missing_answer, :missing_answer]
  expect ready_answers("{text}\nKey: 1-a 2-a 3-a") == ["<", "42", "8"]
}

test "a question's options may be operations, or the signs of sets" {
  text = """
    1. 5 ...... 3 = 15
    a) + b) - c) × d) ÷
    2. 354 ...... 345
    (a) < (b) > ✓ (c) =
    3. 3 ...... \{1, 2, 3}
    a) ∈ b) ∉
    c) ⊂ d) ⊄

    Key: 1-c 3-a
    """
  expect ready_answers(text) == ["×", ">", "∈"]
}

test "a key's table is told from a question that compares numbers" {
  questions = """
    1. 2 ...... 3
    a) < b) > c) =
    2. What is 6 × 7?
    a) 48 b) 42 c) 36
    3. What is 9 - 3?
    a) 8 b) 7 c) 6
    """
  rows = each("| 1 | 2 | 3 |\n| a | b | c |", "1 - 2 - 3\na - b - c", "(1) (2) (3)\n(a) (b) (c)")
  expect ready_answers("{questions}\n\n{rows}") == ["<", "42", "6"]
}

test "a sum that follows a key isn't more of that key" {
  (sum, answer) = each(
    ("5 - 3 = ......\na) 2 ✓ b) 3", "2"),
    ("5 - 3 = ......\n(1) 2 ✓\n(2) 3", "2"),
    ("5 - 3 = ...... a) 2 ✓ b) 3", "2"),
    ("10 - 4 ☐ 8 - 2\na) < b) > c) = ✓", "="),
    ("10 - 4 ☐ 8 - 2 a) < b) > c) = ✓", "="),
  )
  expect ready_answers("1. Why? a) x b) y\nKey: 1-b\n2. {sum}\n8. How? a) 1 ✓ b) 2")
    == ["y", answer, "1"]
}

test "a minus in a bracketed list is an option" {
  options = each("(+ ، - ، × ، ÷)", "(+، -، ×، ÷)", "( + - - - × - ÷ )")
  expect imported("١- ٥ ...... ٣ = ١٥ {options}\nالإجابات: ١- ج") == ["٥ ...... ٣ = ١٥ +|-|×|÷ = ×"]
}

test "a passage that follows its section's questions belongs to the next section" {
  text = """
    Question One: Choose the correct answer:
    1. She ...... to school every day. a) go b) goes c) going

    Read the following passage, then answer the questions:
    {mona}

    Question Two: Choose the correct answer:
    2. How old is Mona? a) 10 b) 11 c) 12

    Question Three: Choose the correct answer:
    3. I have lived here ...... 2010. a) for b) since c) ago
    Answers: 1-b 2-c 3-b
    """
  expect imported(text) == [
    "She ...... to school every day. go|goes|going = goes",
    "<{mona}> How old is Mona? 10|11|12 = 12",
    "I have lived here ...... 2010. for|since|ago = since",
  ]
}

test "a section's name between a passage and a question is a subheading" {
  text = """
    Question One: Read the passage, then answer:
    {mona}
    Part A
    1. How old is Mona? a) 10 b) 11 c) 12
    Part B
    2. Where does she live? a) Aswan b) Luxor c) Qena
    Answers: 1-c 2-a
    """
  expect imported(text) == [
    "<{mona}> How old is Mona? 10|11|12 = 12",
    "<{mona}> Where does she live? Aswan|Luxor|Qena = Aswan",
  ]
}

test "a question with one number and one option on its line isn't a row of a key" {
  question = each("1. ½ ☐ ¼ a) <\nb) >", "√2 ☐ ℕ a) ∈\nb) ∉")
  expect holds("{question}\n2. Why? a) x b) y") == [:missing_answer, :missing_answer]
}

test "“Answer the questions” under a passage doesn't part it from them" {
  line = each("Answer the questions:", "حل الأسئلة:", "Answer:")
  expect imported("Read the passage:\n{mona}\n{line}\n1. How old is Mona? a) 11 b) 12 ✓")
    == ["<{mona}> How old is Mona? 11|12 = 12"]
}

test "a passage keeps a verse that it quotes, a line about a solution, and a time of day" {
  (heading, passage) = each(
    ("اقرأ القطعة ثم أجب:\n", "العلم نور.\nقال الشاعر:\nالعلم يرفع بيتا لا عماد له"),
    ("Read the passage:\n", "The Nile floods.\nSolution: a dam was built.\nIt opened in 1970."),
    ("Read the passage. ", "Ali woke at 7:30 and ran."),
  )
  expect imported("{heading}{passage}\n1. Why? a) x ✓ b) y") == ["<{passage}> Why? x|y = x"]
}

test "a heading's marks aren't questions' numbers, and a range has all of its questions" {
  named = each("the questions (2.5 marks)", "the questions (3 pts)", "questions 1-3 and 4")
  questions = [1, 2, 3, 4].map(number => "{number}. Why? a) x ✓ b) y").join("\n")
  expect imported("Read the passage and answer {named}:\nRain.\n{questions}")
    == List.filled(4, Text("<Rain.> Why? x|y = x"))
}

test "a section's name isn't the text of a passage that's missing" {
  expect holds("Read the passage:\nPart A\n1. Who ran? a) x ✓ b) y") == [:missing_passage]
}

test "a question of algebra isn't a row of a key" {
  expect holds("1. a × 2b =\na) 2ab b) 3ab\n2. Capital? a) Cairo b) Giza")
    == [:missing_answer, :missing_answer]
}

test "a sum with no blank is a question, even directly after a key" {
  expect holds("1. Why? a) x b) y\nKey: 1-a\n2. 5 + 3 = a) 8 b) 7\n3. How? a) x b) y")
    == [none, :missing_answer, :missing_answer]
}

test "a section that says to read and choose needs no passage above its subheading either" {
  heading = "Question One: Read and choose the correct answer:{each("\n", "\n\n")}Part A"
  expect imported("{heading}\n1. Why? a) x ✓ b) y") == ["Why? x|y = x"]
}

test "a sum with no number in front keeps its own first number" {
  text = """
    5 - 3 = ......
    a) 2 ✓ b) 3 c) 8
    6 - 2 = ......
    a) 3 b) 4 ✓ c) 8
    8 / 2 = ......
    a) 4 ✓ b) 2 c) 6
    ٩ - ٤ = ......
    أ) ٥ ✓ ب) ٣ ج) ٨
    """
  expect imported(text) == [
    "5 - 3 = ...... 2|3|8 = 2",
    "6 - 2 = ...... 3|4|8 = 4",
    "8 / 2 = ...... 4|2|6 = 4",
    "٩ - ٤ = ...... ٥|٣|٨ = ٥",
  ]
}

test "questions that are numbered with a spaced dash may begin with a digit" {
  sums = "1 - 3 + 4 = ......\na) 7 b) 6\n2 - 9 - 4 = ......\na) 5 b) 6\nAnswers: 1-a 2-a"
  expect imported(sums) == ["3 + 4 = ...... 7|6 = 7", "9 - 4 = ...... 5|6 = 5"]
  text = """
    11 - 25% of 80 is
    a) 20 b) 25
    12 - The capital of Egypt is
    a) Cairo b) Giza
    Answers: 11-a 12-a
    """
  expect imported(text) == ["25% of 80 is 20|25 = 20", "The capital of Egypt is Cairo|Giza = Cairo"]
}

test "two passages in a row both go with their questions, under their names" {
  first = "Passage 1:\nMona lives in Aswan. She walks to school every day."
  second = "Passage 2:\nOmar lives in Tanta. He takes the bus to school."
  (walks, lives) = ("Who walks to school?", "Who lives in Tanta?")
  questions = "1. {walks} a) Mona b) Omar\n2. {lives} a) Mona b) Omar\nAnswers: 1-a 2-b"
  expect imported("{first}\n\n{second}\n\n{questions}") == [
    "<{first}\n{second}> {walks} Mona|Omar = Mona",
    "<{first}\n{second}> {lives} Mona|Omar = Omar",
  ]
}

test "two passages in a row may be named in Arabic" {
  (first, second) = ("النص الأول:\nتعيش منى في أسوان.", "النص الثاني:\nيعيش عمر في طنطا.")
  expect imported("{first}\n\n{second}\n\n١- من يعيش في أسوان؟\nأ) منى ب) عمر\nالإجابات: ١-أ")
    == ["<{first}\n{second}> من يعيش في أسوان؟ منى|عمر = منى"]
}

test "a question that points at another is held back until it's reworded" {
  text = """
    1. A car travels 100 km in 2 hours. What is its speed?
    a) 50 km/h b) 100 km/h
    2. In the previous question, how far does it go in 3 hours?
    a) 100 km b) 150 km
    3. Using your answer to question 1, how long does 200 km take?
    a) 2 h b) 4 h
    4. في السؤال السابق، ما وحدة الزمن؟
    أ) الساعة ب) الدقيقة
    5. Which question word asks about a place?
    a) Where b) When
    Answers: 1-a 2-b 3-b 4-أ 5-a
    """
  expect ready_answers(text) == ["50 km/h", "Where"]
  expect holds(text).filter_map(hold => hold?.name) == List.filled(3, "points_at_another")
  reworded = text.replace(
    "In the previous question, how far does it go in 3 hours?",
    "How far does a car go in 3 hours at 50 km/h?",
  )
  expect ready_answers(reworded) == ["50 km/h", "150 km", "Where"]
}
