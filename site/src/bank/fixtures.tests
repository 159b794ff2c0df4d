import ./question { Candidate, Clue, Question, admit }

pub fn asked(
  stem: Str,
  take options: List<Text>,
  answer: Size,
  passage: Text? = none,
  task: Text? = none,
) -> Question {
  clues: List<Clue> = [Clue { source: :key, quote: "", option: answer }]
  var candidate = Candidate { stem, options, clues, passage, task }
  if stem.contains("؟") { candidate.lettering = :abjad }
  admit(candidate) catch hold { panic("a fixture was held back: {hold.title}") }
}

pub fn small_bank() -> List<Question> {
  [
    asked("Capital?", ["Giza", "Cairo", "Luxor", "Suez"], 1),
    asked("Who fished?", ["Mona", "Ali", "Omar"], 0, passage: "Mona fished at dawn."),
    asked("أيها مدينة؟", ["طنطا", "أسوان", "كل ما سبق"], 2),
    asked("When?", ["At noon", "At dusk", "At dawn"], 2, passage: "Mona fished at dawn."),
  ]
}
