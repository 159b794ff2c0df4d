// A text that's too short to be taken for a passage, under a line that says what it's for.
import ./fixtures { car, letter, omar, speed }
import ./helpers { shared, sheet_of }
import ./review { Review }
import ./worksheet { Worksheet }

test "the text under a line that says to read it is the passage, and none is needed without one" {
  request = each("Read the letter:", "Read the notice:", "اقرأ الرسالة:", "اقرأ البيتين:")
  expect shared(Worksheet("{request}\n{letter}\n{omar}")) == ["<{letter}> -"]
  expect shared(Worksheet("{request}\n{omar}")) == ["-"]
}

test "a line that asks for only the questions or the instructions to be read keeps no text" {
  request = each(
    "Read each question carefully:",
    "Read the instructions:",
    "Read the following instructions before you begin:",
    "اقرأ التعليمات التالية:",
    "اقرأ الأسئلة جيدًا:",
  )
  expect shared(Worksheet("{request}\n{each("No calculators.\n", "")}{omar}")) == ["-"]
}

test "a text is the passage of the questions that are said to refer to it" {
  expect shared(Worksheet("Questions 1 and 2 refer to the following:\n{car}\n{speed}"))
    == ["<{car}> -", "<{car}> -", "-"]
}

test "a story may be called The Key" {
  story = "The Key\nMona lost her key on her way home. Her brother found it."
  [ready] = Review(Worksheet("""
    Read the passage, then answer the questions:
    {story}
    1. Who found it? a) her brother b) her mother
    Answers: 1-a
    """))
      .ready()
    else panic("one is ready")
  expect ready.passage == story and ready.answer_text() == "her brother"
}

// The question's number goes at #.
table Request | pattern: Str {
  letter      | "Read the letter:"
  advert      | "*Read this advert carefully:*"
  marked      | "Read the e-mail: (4 marks)"
  both        | "Read the instructions and the label:"
  arabic      | "اقرأ البيتين:"
  in_section  | "Part B: Read the notice:"
  in_exam     | "السؤال الأول: اقرأ الإعلان:"
  choosing    | "Read and choose:"
  referring   | "Questions # and 99 refer to the following:"
  heading     | "Read the passage:"
}

table Short | text: Str {
  letter    | "Dear Ali,\nI will come on Sunday."
  verse     | "العلم يرفع بيتًا لا عماد له\nوالجهل يهدم بيت العز والكرم"
  data      | "Marks\n3 - 5 - 7"
  key       | "The Key\nMona was 10. She lost it."
  answer    | "The Answer\nShe knew it"
  solutions | "The air is dirty.\nSolutions:\nUse bikes"
  arabic    | "الحل\nبنى الناس سدًا"
}

// What's above a request. The last option of `wrapped` is long enough to run on.
table Above | text: Str {
  nothing   | ""
  title     | "My quiz\n"
  choose    | "Choose the correct answer:\n"
  wrapped   | "50. Why? a) x ✓ b) it is as long as a line may be\n"
  keyed     | "50. Why? a) x b) y\nAnswers: 50-a\n"
}

type Texts = List<(Request, Short)> where 1 <= it.size <= 3

test "each question has the whole text that it was told to read" (above: Above, texts: Texts) {
  var written = Text(above.text)
  for at, (request, short) in texts {
    written.add("{request.pattern.replace("#", "{at + 51}")}\n{short.text}\n")
    written.add("{at + 51}. Who? a) Ali ✓ b) Mona\n")
  }

  found = shared(Worksheet(written))
  expect found.last_items(texts.size) == texts.map(((_, short)) => "<{short.text}> -")
  expect found[..found.size - texts.size].all(it => it == "-")
}

test "a key with entries is still one, between a passage and its question" {
  key = each(
    "Key\n1-b",
    "The Key\n1. y",
    "Answers\nModel A\n1- y",
    "Answers\n1 2\nb a",
    "Key: 1- y",
  )
  [found] = Review(Worksheet("Read the passage:\nIt rained.\n{key}\n1. Why? a) x b) y")).findings
    else panic("it has one question")
  expect found.question()?.answer_text() == "y" and found.question()?.passage is none
}

test "a request to read is one of the lines under a task, and a question's own words stay its own" {
  task = "Choose the opposite of each word:"
  expect shared(sheet_of([task, "Read the letter:", letter, "1"]))
    == ["{task}\nRead the letter:\n{letter}"]
  asked = "Read the sentence:\nHe runs.\nThe verb is"
  expect Review(Worksheet("1. {asked}\na) He b) runs ✓\n2. Why? a) x ✓ b) y"))
      .ready()
      .map(it => (copy it.stem, copy it.passage))
    == [(asked, none), ("Why?", none)]
}

test "a key that can't be read isn't printed as a passage's text, or a task's" {
  key = "Answers\n{each("a 1- b 2-", "b\na")}"
  expect not shared(sheet_of(["Read the passage:", "It rained.", key, "1"]))[0].contains("Answers")
  expect shared(sheet_of(["Use the data:", "Answers\nSee the book", "1"])) == ["-"]
}
