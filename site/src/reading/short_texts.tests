// A text that's too short to be taken for a passage, under a line that says what it's for.
import ./review { Review }
import ./texts_under { shared, sheet_of }
import ./worksheet { Worksheet }

pub const letter = "Dear Ali, I will come on Sunday. Yours, Omar"
pub const omar = "1. Omar comes on a) Sunday b) Monday\nAnswers: 1-a"

test "the text under a line that says to read it is the passage, and none is needed without one" {
  request = each("Read the letter:", "Read the notice:", "اقرأ الرسالة:", "اقرأ البيتين:")
  expect shared(Worksheet("{request}\n{letter}\n{omar}")) == ["<{letter}> -"]
  expect shared(Worksheet("{request}\n{omar}")) == ["-"]
}

test "a line that asks for only the questions or the instructions to be read keeps no text" {
  request = each(
    "Read each question carefully:",
    "Read the instructions:",
    "Read the following instructions before you begin:",
    "اقرأ التعليمات التالية:",
    "اقرأ الأسئلة جيدًا:",
  )
  expect shared(Worksheet("{request}\n{each("No calculators.\n", "")}{omar}")) == ["-"]
}

pub const car = "A car travels 100 km in 2 hours."

pub const speed = """
  1. Its speed is a) 50 km/h b) 200 km/h
  2. In 4 hours it goes a) 100 km b) 200 km
  3. Ice is a) cold b) hot
  Answers: 1-a 2-b 3-a
  """

test "a text is the passage of the questions that are said to refer to it" {
  expect shared(Worksheet("Questions 1 and 2 refer to the following:\n{car}\n{speed}"))
    == ["<{car}> -", "<{car}> -", "-"]
}

test "a story may be called The Key" {
  story = "The Key\nMona lost her key on her way home. Her brother found it."
  [ready] = Review(Worksheet("""
    Read the passage, then answer the questions:
    {story}
    1. Who found it? a) her brother b) her mother
    Answers: 1-a
    """))
      .ready()
    else panic("one is ready")
  expect ready.passage == story and ready.answer_text() == "her brother"
}
