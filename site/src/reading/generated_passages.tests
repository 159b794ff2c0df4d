// Writes passages with the lines that tutors put in and around them, and imports them.
import ./review { Review }
import ./worksheet { Worksheet }

// Each question's passage, or "-".
fn passages_of(text: Str) -> List<Text> {
  review = Review(Worksheet(text))
  expect review.held().is_empty()
  review.ready().map(question => Text(question.passage else "-"))
}

fn asked(number: Int) -> Text { "{number}. Why? a) x b) y ✓" }

// Lines that speak of answers, and give none.
table Prompt       | text: Str {
  nothing          | ""
  the_questions    | "Answer the questions:"
  questions        | "Answer questions"
  with_marks       | "Answer the questions: (4 marks)"
  following        | "Answer the following questions:"
  space            | "Answer:"
  dotted_space     | "Answer:\n........"
  solution         | "*Solution*"
  solve_arabic     | "حل الأسئلة:"
  answer_arabic    | "أجب عن الأسئلة:"
  space_arabic     | "الإجابة:"
  right_one_arabic | "الإجابة الصحيحة هي:"
}

test "a line that gives no answer never parts a passage from a question" (
  prompts: List<(Prompt, Bool)>,
) {
  var text = "Read the passage:\nIt rained."
  for at, (prompt, is_spaced) in prompts {
    text.add("{if is_spaced { "\n" } else { "" }}\n{prompt.text}\n{asked(at + 1)}")
  }

  expect passages_of(text) == prompts.map(_ => Text("It rained."))
}
