// "Question One:" may head a section, a passage or a single question.
import ./helpers { holds, imported }

test "an exam's heading that asks for a passage to be read is that passage's heading" {
  text = """
    Question One: Read the passage, then answer:
    Mona is twelve. She lives in Aswan with her family.
    1. How old is Mona? a) 10 b) 11 c) 12
    Question Two: Choose the correct answer:
    2. I have lived here ...... 2010. a) for b) since c) ago
    Answers: 1-c 2-b
    """
  expect imported(text) == [
    "<Mona is twelve. She lives in Aswan with her family.> How old is Mona? 10|11|12 = 12",
    "I have lived here ...... 2010. for|since|ago = since",
  ]
  expect holds(text) == [none, none]
}

test "an exam's heading that has its own options is a question" {
  text = """
    السؤال الأول: ما عاصمة مصر؟
    أ) الجيزة ب) القاهرة ✓ ج) قنا
    السؤال الثاني: ما عاصمة ليبيا؟
    أ) طرابلس ✓ ب) تونس ج) قنا
    """
  expect imported(text)
    == ["ما عاصمة مصر؟ الجيزة|القاهرة|قنا = القاهرة", "ما عاصمة ليبيا؟ طرابلس|تونس|قنا = طرابلس"]
}

test "a question that's numbered in words is matched with the key, however it's laid out" {
  heading = each("Question One:", "السؤال الأول:")
  question = each(
    " It is a) x b) y",
    " It is\na) x\nb) y",
    "\nIt is\na) x\nb) y",
    " It\nis\na) x b) y",
    " It is\n(1) x\n(2) y",
    " It is\n(1) x (2) y",
    " It is\n(x - y)",
  )
  expect imported("{heading}{question}\n1-b").map(it => it.replace("\n", " ")) == ["It is x|y = y"]
}

test "a question that's numbered in words may mention reading" {
  expect imported("Question One: He read a story (x - y ✓)") == ["He read a story x|y = y"]
}

test "letters that an exam's heading only names aren't its options" {
  letters = each("(a), (b) or (c)", "(أ - ب - ج)")
  text = """
    Question One: Read the passage, then choose {letters}:
    Rain.
    1. Why? a) x b) y
    Question Two: Choose the correct answer from {letters}:
    2. How? a) x b) y
    Answers: 1-a 2-b
    """
  expect imported(text) == ["<Rain.> Why? x|y = x", "How? x|y = y"]
}

test "a section that says to read and choose needs no passage, unless it names one" {
  question = "1. Why? a) x ✓ b) y"
  heading = "Question Two: Read and choose the correct answer:"
  expect imported("{heading}\n{question}") == ["Why? x|y = x"]
  expect imported("{heading}\nRain.\n{question}") == ["<Rain.> Why? x|y = x"]
  expect holds("Question Two: Read the text and choose:\n{question}") == [:missing_passage]
}

test "a section that says to read and choose needs no passage above its subheading either" {
  heading = "Question One: Read and choose the correct answer:{each("\n", "\n\n")}Part A"
  expect imported("{heading}\n1. Why? a) x ✓ b) y") == ["Why? x|y = x"]
}

test "a section's number isn't given to the first of its unnumbered questions" {
  expect holds("Question Two: Complete:\nWhy?\na) x b) y\nHow?\na) x b) y\nKey: 1-a 2-b")
    == [:missing_answer, :missing_answer]
}
