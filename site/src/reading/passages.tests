import ../text/words { split_words }
import ./find_boundaries { find_boundaries }
import ./helpers { holds, imported }

// Each question's passage, or "-". A line that's just a number stands for a whole question.
fn attached(lines: [Str]) -> List<Text> {
  text =
    lines.map(line => if line.to_int() is none { Text(line) } else { "{line}. Why? a) x b) y" })
  all = split_words(text.join("\n\n"))
  cut = pieces.cut(find_boundaries(all))
  questions = drafts.gather(all, cut)
  found = gather(all, cut, questions)
  questions.map(draft => {
    found.first_where(passage => passage.start == passage_for(found, draft.start))?.text else "-"
  })
}

test "a passage has the questions after it, up to the next section" {
  expect attached([
    "1",
    "Read the text:\nRain.",
    "Choose the correct answer",
    "2",
    "3",
    "Section B",
    "4",
  ]) == ["-", "Rain.", "Rain.", "-"]
}

test "a page's footer doesn't part a question from its passage" {
  expect attached(["Passage: Rain.", "1", "Page 1 of 2", "2"]) == ["Rain.", "Rain."]
}

test "a heading that names its questions gets just those, wherever they are" {
  expect attached(["1", "2", "Read the text for questions 2-3. Rain.", "3", "4"])
    == ["-", "Rain.", "Rain.", "-"]
  expect attached(["1", "2", "3", "اقرأ النص ثم أجب عن السؤالين ١ و٣:\nمطر."])
    == ["مطر.", "-", "مطر."]
}

test "where numbers start again, a heading means its own section's" {
  expect attached(["1", "2", "Read the text for questions 1-2: Rain.", "1", "2"])
    == ["-", "-", "Rain.", "Rain."]
}

test "a heading whose numbers were copied from a book still has the questions after it" {
  expect attached(["Read the text for questions 31-32: Rain.", "1"]) == ["Rain."]
}

test "the numbers in a heading" {
  expect named_numbers(each("questions 4 to 6 (3 marks)", "الأسئلة من ٤ إلى ٦", "الأسئلة (٦-٤)"))
    == [4, 5, 6]
  expect named_numbers("answer the questions (5 marks)").is_empty()
}

test "a first sentence that mentions reading isn't cut off as a heading" {
  expect cut_heading("Children read the story every night. They love it.").0 == ""
}

test "a heading ends a passage only after its first question" {
  heading = each("Section B", "ثانيًا: النحو", "Question Two:", "السؤال الثاني: اختر الإجابة")
  expect attached(["Read the text:\nRain.", heading, "1", "2", heading, "3"])
    == ["Rain.", "Rain.", "-"]
}

test "a passage under an exam's heading stops at the next even if it has no questions yet" {
  above = each("Question One: ", "Question One:\n", "السؤال الأول:\nأولًا: ")
  between = each("", "Part A")
  expect attached(["{above}Read the text:\nRain.", between, "Question Two:", "Part A", "1"])
    == ["-"]
}

test "a passage that lasts through subheadings stops at an exam's heading, a passage or a key" {
  (end, next) =
    each(("Question Two:", "-"), ("Passage: Sun.\nWind.", "Sun.\nWind."), ("Answers: 1-a 2-b", "-"))
  expect attached(["Question One: Read the text:\nRain.", "Part A", "1", "Part B", "2", end, "3"])
    == ["Rain.", "Rain.", next]
}

test "a heading that names its questions outranks the subheadings" {
  heading = "{each("", "Question One: ")}Read the text for questions 2-3:"
  expect attached(["{heading}\nRain.", "Part A", "1", "2", "Part B", "3", "4"])
    == ["-", "Rain.", "Rain.", "-"]
}

test "a heading between a passage and its first question may ask for it to be read" {
  heading = each(
    "Part A: Read the text and choose:",
    "أولًا: اقرأ ثم أجب:",
    "Question One: Read the text above:",
    "Part A: Read the text. Then choose the correct answer.",
    "Part One: Read the passage again and choose:",
    "Part A: Read and answer: (5 marks)",
  )
  expect attached([each("Read the text:\nRain.", "Passage: Rain."), heading, "1"]) == ["Rain."]
}

test "a subheading's instruction isn't in a passage's text, wherever that begins" {
  subheading = each("Part A: Choose the correct word", "أولًا: اختر الإجابة الصحيحة.")
  heading = each("Read the text:", "Question One: Read the text:")
  passage = each("{heading} Rain.\n{subheading}", "{heading}\n{subheading}\nRain.")
  expect attached([passage, "1"]) == ["Rain."]
}

test "a title directly under a passage's text is part of it" {
  text = each("مطر.\nثانيًا: الصناعة", "أولًا: الزراعة\nمطر.\nثانيًا: الصناعة\nحديد.")
  below = each("", "\nأولًا: اختر الإجابة الصحيحة:", "\nاختر الإجابة الصحيحة:")
  expect attached(["اقرأ النص:\n{text}{below}", "1"]) == [text]
}

test "a passage's sentence may begin as an instruction does" {
  sentence = "Mark has an idea for the school's garden."
  expect attached(["Question One: Read the text: {sentence}", "1"]) == [sentence]
  expect attached(["Read the text:\nRain.", "Part Two\n{sentence}", "1"])
    == ["Rain.\nPart Two\n{sentence}"]
}

test "long directions under a subheading don't take the passage's place" {
  directions =
    "Each question has four options, {"and only one of them is right, ".repeat(3)}so take care."
  expect attached(["Read the text:\nRain.", "Part A: Choose the correct answer\n{directions}", "1"])
    == ["Rain."]
}

test "a subheading may stand over a question that has no number" {
  subheading = each("Part A", "Part A: Complete the sentence.")
  expect attached(["Read the text:\nRain.", "{subheading}\nWhy?\na) x b) y"]) == ["Rain."]
}

test "a question may begin as a subheading does" {
  expect attached(["اقرأ النص:\nمطر.", "أولًا: اختر مرادف كلمة مطر.\nأ) غيث ب) ريح"]) == ["مطر."]
}

test "a later subheading that asks for a passage to be read isn't given the one above" {
  expect attached([
    "Question One: Read the text:\nRain.",
    "Part A",
    "1",
    "Part B: Read the poem:",
    "2",
  ]) == ["Rain.", ""]
}

test "a request to read that has no text stops at any heading" {
  expect attached(["Read the following carefully:", "Question One:", "1"]) == ["-"]
}

test "a passage reaches past a section's heading to the questions that it names" {
  heading = each(
    "Question One: Read the text for questions 1-2:",
    "السؤال الأول: اقرأ النص ثم أجب عن السؤالين ١ و٢:",
  )
  expect attached(["{heading}\nRain.", "1", "Question Two:", "2", "3"]) == ["Rain.", "Rain.", "-"]
  expect attached(["1", "2", "{heading}\nRain.", "Section B", "1", "2"])
    == ["-", "-", "Rain.", "Rain."]
}

test "questions that are numbered in words share the passage above them" {
  questions = each(
    "Question One: Why? a) x b) y\nQuestion Two: How? a) x b) y",
    "السؤال الأول:\nلم؟\nأ) س ب) ص\nالسؤال الثاني:\nكيف؟\nأ) س ب) ص",
  )
  expect attached(["Read the text:\nRain.", questions]) == ["Rain.", "Rain."]
}

test "an exam's next section has no passage, however its question is written" {
  next = each(
    "Question Two: Why? a) x b) y",
    "Question Two:\nWhy?\na) x\nb) y",
    "Question Two: Choose the correct answer:\nWhy?\na) x\nb) y",
    "السؤال الثاني: ما رأيك؟",
  )
  expect attached(["Question One: Read the text:\nRain.", "1", next]) == ["Rain.", "-"]
}

test "a heading over a single question ends a passage that has no exam heading" {
  next = each("Question Two:", "Question Two: Grammar", "السؤال الثاني: أكمل:")
  expect attached(["Read the text:\nRain.", "1", "{next}\nWhy?\na) x b) y"]) == ["Rain.", "-"]
}

test "an exam's passage is found after the last section's key" {
  heading = each("Question Two: Read the text:", "السؤال الثاني: اقرأ النص:")
  expect attached(["1", "Answers: 1-a", "{heading}\nRain.", "2"]) == ["-", "Rain."]
}

test "a passage that follows a question joins the next section, however that begins" {
  above = each("Question One:\n1. Why? a) x b) y", "Part A\n1. Why? a) x b) y")
  next = each("Question Two:", "السؤال الثاني: اقرأ القطعة السابقة ثم أجب:")
  expect attached([
    above,
    "Passage: Rain.",
    next,
    "Part A",
    "2",
    "Part B",
    "3",
    "Question Three:",
    "4",
  ]) == ["-", "Rain.", "Rain.", "-"]
}

test "a passage that follows a question joins a section that's a single question" {
  (second, third) = ("Question Two: Why? a) x b) y", "Question Three: How? a) x b) y")
  expect attached(["Question One:", "1", "Passage: Rain.", second, third]) == ["-", "Rain.", "-"]
}

test "a passage doesn't join the next section if it has questions, or that has a passage" {
  expect attached(["Question One:", "1", "Passage: Rain.", "2", "Question Two:", "3"])
    == ["-", "Rain.", "-"]
  expect attached([
    "Question One:",
    "1",
    "Read the text for question 1: Rain.",
    "Question Two:",
    "2",
  ]) == ["Rain.", "-"]
  expect attached([
    "Question One:",
    "1",
    "Passage: Rain.",
    "Question Two: Read the text: Sun.",
    "2",
  ]) == ["-", "Sun."]
}

test "an earlier section's questions don't send a passage on to the next" {
  heading = each("Question Two:", "Answers: 1-a\nQuestion Two:")
  expect attached(["Question One:", "1", heading, "Read the text:\nRain.", "Question Three:", "2"])
    == ["-", "-"]
}

test "a section's name under a passage's text is a subheading if a question comes next" {
  name = each("Part A", "أولًا:", "Section 2", "Part III", "الجزء (ب)")
  question =
    each("1. Why? a) x b) y", "Why?\na) x b) y", "١- لم؟\n(١) س\n(٢) ص", "2 ...... 3\na) < b) >")
  expect attached(["{each("Read the text:\n", "Passage: ")}Rain.\n{name}\n{question}"]) == ["Rain."]
}

test "a line stays in its passage if it's more than a name, or no question comes next" {
  end = each(
    "Part of me",
    "Part 2: Go",
    "Part B: Grammar",
    "ثانيًا: الصناعة",
    "Part B\nSun.",
    "أولًا:\n١- الزراعة مهمة.",
  )
  expect attached(["Read the text:\nRain.\n{end}\n2. Why? a) x b) y"]) == ["Rain.\n{end}"]
}

test "a passage's paragraphs may each begin with a section's name" {
  text = "أولًا: الزراعة مهمة.\nثانيًا: الصناعة أهم."
  expect attached(["اقرأ النص:\n{text}", "1"]) == [text]
}

test "a request to read that has only a section's name under it means the passage above" {
  expect attached(["Read the text:\nRain.", "Part One: Read the text again:\nPart A", "1"])
    == ["Rain."]
}

test "a passage is whole, and has none of its heading" {
  heading = each(
    "Read the text about Mr. Ali and answer question 1:",
    "Read the text.\nAnswer questions 1 and 2.",
    "قال الشاعر:",
  )
  expect imported("{heading}\nHe ran\nPart of him was tired\nHe slept\n1. Why? a) x* b) y")
    == ["<He ran\nPart of him was tired\nHe slept> Why? x|y = x"]
}

test "a passage keeps a verse that it quotes, a line about a solution, and a time of day" {
  (heading, passage) = each(
    ("اقرأ القطعة ثم أجب:\n", "العلم نور.\nقال الشاعر:\nالعلم يرفع بيتا لا عماد له"),
    ("Read the passage:\n", "The Nile floods.\nSolution: a dam was built.\nIt opened in 1970."),
    ("Read the passage. ", "Ali woke at 7:30 and ran."),
  )
  expect imported("{heading}{passage}\n1. Why? a) x ✓ b) y") == ["<{passage}> Why? x|y = x"]
}

test "an explanation isn't the next question's passage" {
  text = "1. Why? a) x* b) y\nExplanation: {"it is so ".repeat(12)}\n2. How? a) x* b) y"
  expect imported(text)[1] == "How? x|y = x"
}

test "a heading's marks aren't questions' numbers, and a range has all of its questions" {
  named = each("the questions (2.5 marks)", "the questions (3 pts)", "questions 1-3 and 4")
  questions = [1, 2, 3, 4].map(number => "{number}. Why? a) x ✓ b) y").join("\n")
  expect imported("Read the passage and answer {named}:\nRain.\n{questions}")
    == List.filled(4, Text("<Rain.> Why? x|y = x"))
}

test "a section's name isn't the text of a passage that's missing" {
  expect holds("Read the passage:\nPart A\n1. Who ran? a) x ✓ b) y") == [:missing_passage]
}
