// Which headings end a passage, and which it lasts through.
import ./fixtures { mona }
import ./helpers { holds, imported }

test "a passage stops at an exam's next heading" {
  text = """
    السؤال الأول: اقرأ القطعة التالية ثم أجب:
    النيل شريان الحياة في مصر، وعلى ضفافه قامت أقدم الحضارات.
    ١- أين قامت الحضارات؟
    أ) في الصحراء ب) على ضفافه ج) في الجبال
    السؤال الثاني: اختر الإجابة الصحيحة:
    ٢- الفاعل دائمًا ......
    أ) مرفوع ب) منصوب ج) مجرور
    الإجابات: ١-ب ٢-أ
    """
  passage = "النيل شريان الحياة في مصر، وعلى ضفافه قامت أقدم الحضارات."
  expect imported(text) == [
    "<{passage}> أين قامت الحضارات؟ في الصحراء|على ضفافه|في الجبال = على ضفافه",
    "الفاعل دائمًا ...... مرفوع|منصوب|مجرور = مرفوع",
  ]
  expect holds(text) == [none, none]
}

test "a heading doesn't part a passage from its first question" {
  (first, second) = each(
    ("Part A: Choose the correct answer", "\nPart B: Grammar"),
    ("Question One: Choose the correct answer:", "Question Two: Choose the correct word:"),
  )
  spaced = """
    Read the following passage, then answer the questions:
    {mona}

    {first}
    1. How old is Mona? a) 10 b) 11 c) 12
    {second}
    2. I have lived here ...... 2010. a) for b) since c) ago
    Answers: 1-c 2-b
    """
  text = spaced.replace("\n\n", each("\n\n", "\n"))
  expect imported(text) == [
    "<{mona}> How old is Mona? 10|11|12 = 12",
    "I have lived here ...... 2010. for|since|ago = since",
  ]
  expect holds(text) == [none, none]
}

test "a passage under an exam's heading lasts through its subheadings" {
  passage = "خرج سامي مع أبيه إلى السوق صباح الجمعة، ثم عاد إلى البيت."
  spaced = """
    السؤال الأول: اقرأ القطعة التالية ثم أجب:
    {passage}

    أولًا: اختر الإجابة الصحيحة:
    ١- متى خرج سامي؟
    أ) الخميس ب) الجمعة ج) السبت

    ثانيًا: اختر التكملة المناسبة:
    ٢- عاد سامي إلى ......
    أ) المدرسة ب) النادي ج) البيت

    السؤال الثاني: اختر الإجابة الصحيحة:
    ٣- الفاعل دائمًا ......
    أ) مرفوع ب) منصوب ج) مجرور
    الإجابات: ١-ب ٢-ج ٣-أ
    """
  text = spaced.replace("\n\n", each("\n\n", "\n"))
  expect imported(text) == [
    "<{passage}> متى خرج سامي؟ الخميس|الجمعة|السبت = الجمعة",
    "<{passage}> عاد سامي إلى ...... المدرسة|النادي|البيت = البيت",
    "الفاعل دائمًا ...... مرفوع|منصوب|مجرور = مرفوع",
  ]
  expect holds(text) == [none, none, none]
}

test "a passage ends at the exam's next heading, or at a subheading after its questions" {
  text = """
    Question One: Read the passage, then summarize it:
    Sami went to the market with his father on Friday.

    Question Two: Choose the correct answer:
    1. She ...... to school every day. a) go b) goes c) going

    Question Three: Read the passage, then answer:
    {mona}
    2. How old is Mona? a) 10 b) 11 c) 12

    Section B: Grammar
    3. I have lived here ...... 2010. a) for b) since c) ago
    Answers: 1-b 2-c 3-b
    """
  expect imported(text) == [
    "She ...... to school every day. go|goes|going = goes",
    "<{mona}> How old is Mona? 10|11|12 = 12",
    "I have lived here ...... 2010. for|since|ago = since",
  ]
  expect holds(text) == [none, none, none]
}

test "a passage that follows its section's questions belongs to the next section" {
  text = """
    Question One: Choose the correct answer:
    1. She ...... to school every day. a) go b) goes c) going

    Read the following passage, then answer the questions:
    {mona}

    Question Two: Choose the correct answer:
    2. How old is Mona? a) 10 b) 11 c) 12

    Question Three: Choose the correct answer:
    3. I have lived here ...... 2010. a) for b) since c) ago
    Answers: 1-b 2-c 3-b
    """
  expect imported(text) == [
    "She ...... to school every day. go|goes|going = goes",
    "<{mona}> How old is Mona? 10|11|12 = 12",
    "I have lived here ...... 2010. for|since|ago = since",
  ]
}

test "a section's name between a passage and a question is a subheading" {
  text = """
    Question One: Read the passage, then answer:
    {mona}
    Part A
    1. How old is Mona? a) 10 b) 11 c) 12
    Part B
    2. Where does she live? a) Aswan b) Luxor c) Qena
    Answers: 1-c 2-a
    """
  expect imported(text) == [
    "<{mona}> How old is Mona? 10|11|12 = 12",
    "<{mona}> Where does she live? Aswan|Luxor|Qena = Aswan",
  ]
}

test "“Answer the questions” under a passage doesn't part it from them" {
  line = each("Answer the questions:", "حل الأسئلة:", "Answer:")
  expect imported("Read the passage:\n{mona}\n{line}\n1. How old is Mona? a) 11 b) 12 ✓")
    == ["<{mona}> How old is Mona? 11|12 = 12"]
}
