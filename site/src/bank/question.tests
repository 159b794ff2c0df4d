fn capital(said: [Size?]) -> Candidate {
  Candidate {
    stem: "Which is the capital?",
    options: ["Giza", "Cairo", "Luxor"],
    clues: said.map(option => Clue { source: :key, quote: "", option }),
  }
}

test "a question is admitted when all that's said agrees" {
  question = admit(capital([1, 1]))
  expect question.answer_text() == "Cairo" and not question.keeps_order
}

test "a missing, conflicting or impossible answer is held back" {
  expect admit(capital([])) fails Hold.missing_answer
  expect admit(capital([1, 1, 2])) fails Hold.conflicting
  expect admit(capital([1, none])) fails Hold.conflicting
  expect admit(capital([none])) fails Hold.unknown_answer
  expect admit(capital([3])) fails Hold.unknown_answer
}

test "a question that a student couldn't answer is held back" {
  sound = capital([0])
  expect admit(Candidate { ..sound, stem: "" }) fails Hold.no_stem
  expect admit(Candidate { ..sound, options: ["Giza"] }) fails Hold.too_few_options
  expect admit(Candidate { ..sound, options: ["Giza", ""] }) fails Hold.blank_option
  expect admit(Candidate { ..sound, options: ["Giza", "Suez", "Giza"] }) fails Hold.twin_options
}

test "options keep their order if one refers to the others, or the editor says so" {
  expect admit(Candidate { ..capital([0]), options: ["Giza", "Suez", "Neither"] }).keeps_order
  expect admit(Candidate { ..capital([0]), is_pinned: true }).keeps_order
}

fn answered(stem: Str, take options: List<Text>, option: Size) -> Question {
  admit(Candidate { stem, options, clues: [Clue { source: :key, quote: "", option }] }) catch hold {
    panic("it was held back: {hold.title}")
  }
}

test "a copy may be typed in other characters, but not with other capitals or vowel marks" {
  usual = answered("كم 3؟", ["3", "كلب", "Co"], 0)
  retyped = answered("کم ٣؟", ["Co", "کلب", "٣"], 2)
  expect retyped.wording == usual.wording and not usual.disagrees_with(retyped)
  expect answered("كم 3؟", ["3", "كلب", "CO"], 0).wording != usual.wording
  expect answered("كم 3؟", ["3", "كلبٌ", "Co"], 0).wording != usual.wording
}

test "options that differ only in their digits' script are different answers" {
  expect answered("Which?", ["3", "٣"], 0).disagrees_with(answered("Which?", ["٣", "3"], 0))
}

test "a question needs no words if it has a task, and is no copy of one with another task" {
  clues: List<Clue> = [Clue { source: :key, quote: "", option: 0 }]
  bare = Candidate { stem: "", options: ["cold", "warm"], clues }
  expect admit(bare) fails Hold.no_stem
  wordings = ["Choose the opposite:", "Choose the synonym:"].map(task => {
    admit(Candidate { ..bare, task: Text(task) }).wording
  })

  expect wordings[0] != wordings[1]
}
