test "a key's heading" {
  expect is_key_heading(each("Answer Key", "** Model answers **", "نموذج الاجابة", "الحل: ١-أ ٢-ب"))
  expect not is_key_heading(each("Answer the following:", "Key words", "Answer: b", ""))
}

test "one question's answer" {
  expect is_answer_line(each("Answer: b", "Ans: Cairo", "الإجابة الصحيحة: (ج)"))
  expect not is_answer_line(
    each("Answer:", "Answers: 1) Cairo 2) Giza", "Answer the following: why?")
  )
}

test "a row of a key" {
  expect is_key_row(each("1-b 2-c", "١) أ ، ٢) جـ", "3.d"))
  expect not is_key_row(each("1. a cat", "1) a) 5 b) 6", "1. A ......", "a) 5 b) 6"))
  expect is_number_row("السؤال | ١ | ٢") and is_letter_row("Answer b c")
}

test "a passage's heading" {
  expect is_passage_heading(
    each(
      "B) Read the following:",
      "أولًا: اقرأ ثم أجب",
      "Passage 2",
      "Question Three: Comprehension - Carefully read the text:",
      "Questions 1-3 refer to the text",
    )
  )
  expect not is_passage_heading(
    each(
      "I read every day.",
      "The story",
      "2. In the passage, who ran?",
      "Question Two: Ali read the story",
    )
  )
}

test "a section's heading" {
  expect is_section_heading(each("Section B", "ثانيًا: النحو"))
  expect not is_section_heading("Part of the river is dry.")
}

test "a section's name with nothing else" {
  expect is_bare_name(each("Part A", "أولًا:", "Grammar", "Unit 3, Part II"))
  expect not is_bare_name(each("ثانيًا: النحو", "Part of me", "Question Two:", "A", ""))
}

test "a subheading's instruction" {
  name =
    each("Part A: ", "Part II ", "Part one ", "Vocabulary and Structure - ", "أولًا: في ضوء فهمك ")
  task = each(
    "Fill in the blanks",
    "Choose the best ending",
    "Rewrite the following",
    "choose a, b or c",
    "ضع علامة (√)",
    "اختر من بين البدائل:",
  )
  expect subheading_task("{name}{task}") == task
}

test "a title or a sentence gives no instruction" {
  line = each(
    "ثانيًا: الصناعة",
    "أولًا: اختر الصديق المناسب",
    "ثانيًا: حدد العلماء الأسباب التالية:",
    "Part 2: The Match",
    "Part 3: Mark Twain",
    "Section B: Complete metamorphosis",
    "Exercise helps us answer questions.",
    "Exercise is good. Choose one.",
  )
  expect subheading_task(line) is none
}

test "an exam's heading" {
  expect is_exam_heading(
    each(
      "QUESTION TEN",
      "**Question two:**",
      "السـؤال الاول",
      "السؤال الثاني اختر الإجابة الصحيحة.",
    )
  )
  expect not is_exam_heading(
    each(
      "Question 2:",
      "Question Eleven:",
      "السؤال الثاني عشر:",
      "question one might ask",
      "السؤال الأول الذي شغلهم هو الفيضان.",
    )
  )
}
