// Worksheets that were once misread, from the text to the bank.
import ./helpers { holds, imported }

test "an explanation isn't the next question's passage" {
  text = "1. Why? a) x* b) y\nExplanation: {"it is so ".repeat(12)}\n2. How? a) x* b) y"
  expect imported(text)[1] == "How? x|y = x"
}

test "a passage is whole, and has none of its heading" {
  heading = each(
    "Read the text about Mr. Ali and answer question 1:",
    "Read the text.\nAnswer questions 1 and 2.",
    "قال الشاعر:",
  )
  expect imported("{heading}\nHe ran\nPart of him was tired\nHe slept\n1. Why? a) x* b) y")
    == ["<He ran\nPart of him was tired\nHe slept> Why? x|y = x"]
}

test "an exam's heading that asks for a passage to be read is that passage's heading" {
  text = """
    Question One: Read the passage, then answer:
    Mona is twelve. She lives in Aswan with her family.
    1. How old is Mona? a) 10 b) 11 c) 12
    Question Two: Choose the correct answer:
    2. I have lived here ...... 2010. a) for b) since c) ago
    Answers: 1-c 2-b
    """
  expect imported(text) == [
    "<Mona is twelve. She lives in Aswan with her family.> How old is Mona? 10|11|12 = 12",
    "I have lived here ...... 2010. for|since|ago = since",
  ]
  expect holds(text) == [none, none]
}

test "a passage stops at an exam's next heading" {
  text = """
    السؤال الأول: اقرأ القطعة التالية ثم أجب:
    النيل شريان الحياة في مصر، وعلى ضفافه قامت أقدم الحضارات.
    ١- أين قامت الحضارات؟
    أ) في الصحراء ب) على ضفافه ج) في الجبال
    السؤال الثاني: اختر الإجابة الصحيحة:
    ٢- الفاعل دائمًا ......
    أ) مرفوع ب) منصوب ج) مجرور
    الإجابات: ١-ب ٢-أ
    """
  passage = "النيل شريان الحياة في مصر، وعلى ضفافه قامت أقدم الحضارات."
  expect imported(text) == [
    "<{passage}> أين قامت الحضارات؟ في الصحراء|على ضفافه|في الجبال = على ضفافه",
    "الفاعل دائمًا ...... مرفوع|منصوب|مجرور = مرفوع",
  ]
  expect holds(text) == [none, none]
}

test "an exam's heading that has its own options is a question" {
  text = """
    السؤال الأول: ما عاصمة مصر؟
    أ) الجيزة ب) القاهرة ✓ ج) قنا
    السؤال الثاني: ما عاصمة ليبيا؟
    أ) طرابلس ✓ ب) تونس ج) قنا
    """
  expect imported(text)
    == ["ما عاصمة مصر؟ الجيزة|القاهرة|قنا = القاهرة", "ما عاصمة ليبيا؟ طرابلس|تونس|قنا = طرابلس"]
}

test "a question that's numbered in words is matched with the key, however it's laid out" {
  heading = each("Question One:", "السؤال الأول:")
  question = each(
    " It is a) x b) y",
    " It is\na) x\nb) y",
    "\nIt is\na) x\nb) y",
    " It\nis\na) x b) y",
    " It is\n(1) x\n(2) y",
    " It is\n(1) x (2) y",
    " It is\n(x - y)",
  )
  expect imported("{heading}{question}\n1-b").map(it => it.replace("\n", " ")) == ["It is x|y = y"]
}

test "a question that's numbered in words may mention reading" {
  expect imported("Question One: He read a story (x - y ✓)") == ["He read a story x|y = y"]
}

test "letters that an exam's heading only names aren't its options" {
  letters = each("(a), (b) or (c)", "(أ - ب - ج)")
  text = """
    Question One: Read the passage, then choose {letters}:
    Rain.
    1. Why? a) x b) y
    Question Two: Choose the correct answer from {letters}:
    2. How? a) x b) y
    Answers: 1-a 2-b
    """
  expect imported(text) == ["<Rain.> Why? x|y = x", "How? x|y = y"]
}

test "a section that says to read and choose needs no passage, unless it names one" {
  question = "1. Why? a) x ✓ b) y"
  heading = "Question Two: Read and choose the correct answer:"
  expect imported("{heading}\n{question}") == ["Why? x|y = x"]
  expect imported("{heading}\nRain.\n{question}") == ["<Rain.> Why? x|y = x"]
  expect holds("Question Two: Read the text and choose:\n{question}") == [:missing_passage]
}

test "a section's number isn't given to the first of its unnumbered questions" {
  expect holds("Question Two: Complete:\nWhy?\na) x b) y\nHow?\na) x b) y\nKey: 1-a 2-b")
    == [:missing_answer, :missing_answer]
}

const mona = "Mona is twelve. She lives in Aswan with her family."

test "a heading doesn't part a passage from its first question" {
  (first, second) = each(
    ("Part A: Choose the correct answer", "\nPart B: Grammar"),
    ("Question One: Choose the correct answer:", "Question Two: Choose the correct word:"),
  )
  spaced = """
    Read the following passage, then answer the questions:
    {mona}

    {first}
    1. How old is Mona? a) 10 b) 11 c) 12
    {second}
    2. I have lived here ...... 2010. a) for b) since c) ago
    Answers: 1-c 2-b
    """
  text = spaced.replace("\n\n", each("\n\n", "\n"))
  expect imported(text) == [
    "<{mona}> How old is Mona? 10|11|12 = 12",
    "I have lived here ...... 2010. for|since|ago = since",
  ]
  expect holds(text) == [none, none]
}

test "a passage under an exam's heading lasts through its subheadings" {
  passage = "خرج سامي مع أبيه إلى السوق صباح الجمعة، ثم عاد إلى البيت."
  spaced = """
    السؤال الأول: اقرأ القطعة التالية ثم أجب:
    {passage}

    أولًا: اختر الإجابة الصحيحة:
    ١- متى خرج سامي؟
    أ) الخميس ب) الجمعة ج) السبت

    ثانيًا: اختر التكملة المناسبة:
    ٢- عاد سامي إلى ......
    أ) المدرسة ب) النادي ج) البيت

    السؤال الثاني: اختر الإجابة الصحيحة:
    ٣- الفاعل دائمًا ......
    أ) مرفوع ب) منصوب ج) مجرور
    الإجابات: ١-ب ٢-ج ٣-أ
    """
  text = spaced.replace("\n\n", each("\n\n", "\n"))
  expect imported(text) == [
    "<{passage}> متى خرج سامي؟ الخميس|الجمعة|السبت = الجمعة",
    "<{passage}> عاد سامي إلى ...... المدرسة|النادي|البيت = البيت",
    "الفاعل دائمًا ...... مرفوع|منصوب|مجرور = مرفوع",
  ]
  expect holds(text) == [none, none, none]
}

test "a passage ends at the exam's next heading, or at a subheading after its questions" {
  text = """
    Question One: Read the passage, then summarize it:
    Sami went to the market with his father on Friday.

    Question Two: Choose the correct answer:
    1. She ...... to school every day. a) go b) goes c) going

    Question Three: Read the passage, then answer:
    {mona}
    2. How old is Mona? a) 10 b) 11 c) 12

    Section B: Grammar
    3. I have lived here ...... 2010. a) for b) since c) ago
    Answers: 1-b 2-c 3-b
    """
  expect imported(text) == [
    "She ...... to school every day. go|goes|going = goes",
    "<{mona}> How old is Mona? 10|11|12 = 12",
    "I have lived here ...... 2010. for|since|ago = since",
  ]
  expect holds(text) == [none, none, none]
}

test "a passage that follows its section's questions belongs to the next section" {
  text = """
    Question One: Choose the correct answer:
    1. She ...... to school every day. a) go b) goes c) going

    Read the following passage, then answer the questions:
    {mona}

    Question Two: Choose the correct answer:
    2. How old is Mona? a) 10 b) 11 c) 12

    Question Three: Choose the correct answer:
    3. I have lived here ...... 2010. a) for b) since c) ago
    Answers: 1-b 2-c 3-b
    """
  expect imported(text) == [
    "She ...... to school every day. go|goes|going = goes",
    "<{mona}> How old is Mona? 10|11|12 = 12",
    "I have lived here ...... 2010. for|since|ago = since",
  ]
}

test "a section's name between a passage and a question is a subheading" {
  text = """
    Question One: Read the passage, then answer:
    {mona}
    Part A
    1. How old is Mona? a) 10 b) 11 c) 12
    Part B
    2. Where does she live? a) Aswan b) Luxor c) Qena
    Answers: 1-c 2-a
    """
  expect imported(text) == [
    "<{mona}> How old is Mona? 10|11|12 = 12",
    "<{mona}> Where does she live? Aswan|Luxor|Qena = Aswan",
  ]
}

test "“Answer the questions” under a passage doesn't part it from them" {
  line = each("Answer the questions:", "حل الأسئلة:", "Answer:")
  expect imported("Read the passage:\n{mona}\n{line}\n1. How old is Mona? a) 11 b) 12 ✓")
    == ["<{mona}> How old is Mona? 11|12 = 12"]
}

test "a passage keeps a verse that it quotes, a line about a solution, and a time of day" {
  (heading, passage) = each(
    ("اقرأ القطعة ثم أجب:\n", "العلم نور.\nقال الشاعر:\nالعلم يرفع بيتا لا عماد له"),
    ("Read the passage:\n", "The Nile floods.\nSolution: a dam was built.\nIt opened in 1970."),
    ("Read the passage. ", "Ali woke at 7:30 and ran."),
  )
  expect imported("{heading}{passage}\n1. Why? a) x ✓ b) y") == ["<{passage}> Why? x|y = x"]
}

test "a heading's marks aren't questions' numbers, and a range has all of its questions" {
  named = each("the questions (2.5 marks)", "the questions (3 pts)", "questions 1-3 and 4")
  questions = [1, 2, 3, 4].map(number => "{number}. Why? a) x ✓ b) y").join("\n")
  expect imported("Read the passage and answer {named}:\nRain.\n{questions}")
    == List.filled(4, Text("<Rain.> Why? x|y = x"))
}

test "a section's name isn't the text of a passage that's missing" {
  expect holds("Read the passage:\nPart A\n1. Who ran? a) x ✓ b) y") == [:missing_passage]
}

test "a section that says to read and choose needs no passage above its subheading either" {
  heading = "Question One: Read and choose the correct answer:{each("\n", "\n\n")}Part A"
  expect imported("{heading}\n1. Why? a) x ✓ b) y") == ["Why? x|y = x"]
}

test "two passages in a row both go with their questions, under their names" {
  first = "Passage 1:\nMona lives in Aswan. She walks to school every day."
  second = "Passage 2:\nOmar lives in Tanta. He takes the bus to school."
  (walks, lives) = ("Who walks to school?", "Who lives in Tanta?")
  questions = "1. {walks} a) Mona b) Omar\n2. {lives} a) Mona b) Omar\nAnswers: 1-a 2-b"
  expect imported("{first}\n\n{second}\n\n{questions}") == [
    "<{first}\n{second}> {walks} Mona|Omar = Mona",
    "<{first}\n{second}> {lives} Mona|Omar = Omar",
  ]
}

test "two passages in a row may be named in Arabic" {
  (first, second) = ("النص الأول:\nتعيش منى في أسوان.", "النص الثاني:\nيعيش عمر في طنطا.")
  expect imported("{first}\n\n{second}\n\n١- من يعيش في أسوان؟\nأ) منى ب) عمر\nالإجابات: ١-أ")
    == ["<{first}\n{second}> من يعيش في أسوان؟ منى|عمر = منى"]
}
