// Writes passages with the lines that tutors put in and around them, and imports them.
import ./review { Review }
import ./worksheet { Worksheet }

// Each question's passage, or "-".
fn passages_of(text: Str) -> List<Text> {
  review = Review(Worksheet(text))
  expect review.held().is_empty()
  review.ready().map(question => Text(question.passage else "-"))
}

fn asked(number: Int) -> Text { "{number}. Why? a) x b) y ✓" }

// Lines that speak of answers, and give none.
table Prompt       | text: Str {
  nothing          | ""
  the_questions    | "Answer the questions:"
  questions        | "Answer questions"
  with_marks       | "Answer the questions: (4 marks)"
  following        | "Answer the following questions:"
  space            | "Answer:"
  dotted_space     | "Answer:\n........"
  solution         | "*Solution*"
  solve_arabic     | "حل الأسئلة:"
  answer_arabic    | "أجب عن الأسئلة:"
  space_arabic     | "الإجابة:"
  right_one_arabic | "الإجابة الصحيحة هي:"
}

test "a line that gives no answer never parts a passage from a question" (
  prompts: List<(Prompt, Bool)>,
) {
  var text = "Read the passage:\nIt rained."
  for at, (prompt, is_spaced) in prompts {
    text.add("{if is_spaced { "\n" } else { "" }}\n{prompt.text}\n{asked(at + 1)}")
  }

  expect passages_of(text) == prompts.map(_ => Text("It rained."))
}

table Opening   | text: Str {
  own_line      | "Read the passage:\n"
  colon         | "Read the passage: "
  full_stop     | "Read the passage. "
  two_sentences | "Read the passage. Then answer the questions: "
  about_someone | "Read the text about Mr. Ali:\n"
  unpunctuated  | "Read the text about Dr. Mona\n"
  marks         | "Read the passage (2.5 marks)\n"
  exam          | "Question One: Read the passage. "
  arabic        | "اقرأ القطعة ثم أجب:\n"
  arabic_range  | "اقرأ القطعة ثم أجب عن الأسئلة (١ : ٢):\n"
  arabic_stop   | "اقرأ القطعة التالية. "
}

table FirstLine | text: Str {
  plain         | "It rained."
  time          | "Ali woke at 7:30 and ran."
  speech        | "Ali said: it is cold."
  before_speech | "قال المعلم:"
}

// Lines of a passage that could be taken for something else.
table Sentence    | text: Str {
  plain           | "The sun came out."
  poet            | "قال الشاعر:\nالعلم يرفع بيتا لا عماد له"
  scripture       | "قال تعالى: وقل رب زدني علما"
  solution        | "Solution: a dam was built."
  solution_arabic | "الحل: بناء السد العالي."
  solution_above  | "Solutions\nWe can save water."
  reason          | "Reason: the river floods."
}

type Sentences = List<(Sentence, Bool)> where it.size <= 4

test "a passage has all of its own words, and none of its heading's" (
  opening: Opening,
  first: FirstLine,
  sentences: Sentences,
) {
  var typed = Text(first.text)
  for (sentence, is_spaced) in sentences {
    typed.add("{if is_spaced { "\n" } else { "" }}\n{sentence.text}")
  }

  typed.add("\nThe end.")
  passage = typed.replace("\n\n", "\n")
  expect passages_of("{opening.text}{typed}\n{asked(1)}\n{asked(2)}") == [passage, passage]
}

// Ways to name some of five questions, and a 1 for each question that's meant.
table Naming      | text: Str                                | meant: Str {
  no_numbers      | "Read the text and answer the questions" | "11111"
  one             | "Read the text and answer question 2"    | "01000"
  two             | "Read the text for questions 2 and 4"    | "01010"
  ampersand       | "Read the text for questions 2 & 4"      | "01010"
  list            | "Read the text for questions 1, 3 and 5" | "10101"
  dash            | "Read the text for questions 2-4"        | "01110"
  bracketed       | "Read the text for questions (2 – 4)"    | "01110"
  till            | "Read the text for questions 1 till 3"   | "11100"
  range_then_one  | "Read the text for questions 1-3 and 5"  | "11101"
  one_then_range  | "Read the text for questions 1, 3 to 5"  | "10111"
  arabic          | "اقرأ النص ثم أجب عن الأسئلة"            | "11111"
  arabic_range    | "اقرأ النص ثم أجب عن الأسئلة من ٢ إلى ٤" | "01110"
  arabic_colon    | "اقرأ النص ثم أجب عن الأسئلة (١ : ٣)"    | "11100"
  arabic_and_more | "اقرأ النص ثم أجب عن الأسئلة ١ - ٣ و٥"   | "11101"
}

test "a heading's passage has the questions that it names, whatever else it says of them" {
  naming = Naming.all[each(0..Naming.all.size)]
  remark = each(
    "",
    " (4 marks)",
    " 4 marks",
    " (2.5 marks)",
    " [3 pts]",
    " (5 minutes)",
    " (5 × 1)",
    " (٤ درجات)",
    " (٢ درجتان)",
  )
  questions = [1, 2, 3, 4, 5].map(number => asked(number)).join("\n")
  found = passages_of("{naming.text}{remark}:\nRain.\n{questions}")
  expect found.map(passage => if passage == "Rain." { "1" } else { "0" }).join("") == naming.meant
}
