import crc
import ../reading/review { Review }
import ../reading/worksheet { Worksheet }
import ../samples/samples
import ../text/labels { Lettering }
import ./fixtures { asked, small_bank }
import ./paper { make_papers }
import ./question { Candidate, Clue, Question, admit }

fn essentials(questions: [Question]) -> List<(Text, Text, Text, Text)> {
  questions
    .map(it => {
      fixed_order = if it.keeps_order { it.options.join("|") } else { "" }
      (copy it.stem, Text(it.answer_text()), Text(it.passage else ""), fixed_order)
    })
    .sorted()
}

test "a paper and its key import as the questions that they were made from" {
  sheets = [samples.revision, samples.grammar, samples.science]
  bank = sheets.flat_map(text => Review(Worksheet(text)).ready())
  expect bank.size == 16
  for made in make_papers(bank, bank.size, 26, 7) {
    read_back = Review(Worksheet("{write_paper(made, "Practice")}\n{write_key(made)}"))
    expect essentials(read_back.ready()) == essentials(bank)
  }
}

// These figures are from before answers could be spread. If they change, papers that are already
// printed can't be marked.
test "papers, keys and codes that were printed come out the same again" {
  sheets = [samples.revision, samples.grammar, samples.science]
  bank = sheets.flat_map(text => Review(Worksheet(text)).ready())
  (length, seed, codes, checksum) = each(
    (16, 1, "9690 5793 2131", 1238830663),
    (9, 1, "7021 2174 3420", 89134334),
    (16, 2027, "8165 3501 4967", 1042042369),
  )
  papers = make_papers(bank, length, 26, seed)
  printed = papers.map(made => "{write_paper(made, "Quiz")}{write_key(made)}").join("")
  expect papers[..3].map(made => code(made)).join(" ") == codes
  expect Int(crc.crc32(0, printed)) == checksum
}

test "a paper and its key, in full" {
  made = make_papers(small_bank()[2..3], 1, 1, 0)[0]
  expect write_paper(made, "Quiz")
    == "Quiz\nPaper A, code {code(made)}\n\n١) أيها مدينة؟\nأ) طنطا\nب) أسوان\nج) كل ما سبق\n"
  expect write_key(made) == "Answer key (Paper A, code {code(made)})\n١- ج) كل ما سبق\n"
}

test "a key's letter is on one printed option, even past the last letter" (
  lettering: Lettering,
  seed: Int,
) {
  options = List.filled_by(12, at => "option {at}")
  clues: List<Clue> = [Clue { source: :key, quote: "", option: 10 }]
  made =
    make_papers([admit(Candidate { stem: "Which?", options, clues, lettering })], 1, 1, seed)[0]
  letter = write_key(made).lines()[1].trim_prefix("1- ").cut(')').0
  expect write_paper(made, "Quiz").lines()[4..].filter(line => line.starts_with("{letter}) "))
    == ["{letter}) option 10"]
}

test "another shuffle has another code" {
  expect code(make_papers(small_bank(), 4, 1, 0)[0]) != code(make_papers(small_bank(), 4, 1, 1)[0])
}

test "a paper's code changes with its answer or the order of its options" {
  codes = [(["x", "y", "none"], 0), (["x", "y", "none"], 1), (["y", "x", "none"], 0)].map(
    ((options, answer)) => {
      code(make_papers([asked("Which?", options.map(it => Text(it)), answer)], 1, 1, 0)[0])
    }
  )

  expect Set.of(codes).size == 3
}

test "everyday spellings of “all of the above” keep their place on every paper" {
  text = """
    ١- من فروع النيل:
    أ) رشيد ب) دمياط ج) جميع ماذكر
    ٢- من الكواكب:
    أ) الشمس ب) القمر ج) لاشيء مماسبق
    3. Which is a metal?
    a) iron b) copper c) All of the mentioned
    Answers: 1-c 2-c 3-c
    """
  bank = Review(Worksheet(text)).ready()
  expect bank.map(question => question.keeps_order) == [true, true, true]
  for made in make_papers(bank, bank.size, 26, 7) {
    expect made.items().map(item => item.options.join("|")).sorted()
      == ["iron|copper|All of the mentioned", "الشمس|القمر|لاشيء مماسبق", "رشيد|دمياط|جميع ماذكر"]
  }
}

test "two passages in a row are printed once above their questions, and import again as they were" {
  both = "Passage 1:\nMona walks.\nPassage 2:\nOmar rides."
  bank = Review(
    Worksheet("{both}\n1. Who walks? a) Mona ✓ b) Omar\n2. Who rides? a) Mona b) Omar ✓")
  ).ready()
  made = make_papers(bank, 2, 1, 0)[0]
  printed = write_paper(made, "Quiz")
  expect printed.contains("answer questions 1 and 2:\n{both}\n\n1) Who walks?")
  expect printed.count("Mona walks.") == 1
  expect essentials(Review(Worksheet("{printed}\n{write_key(made)}")).ready()) == essentials(bank)
}

test "under a passage, each run of questions has its task above it, with their numbers" {
  (meaning, opposite) = (Text("Choose the meaning:"), Text("اختر المضاد:"))
  tasks: List<Text?> = [meaning, meaning, none, opposite, opposite, opposite, meaning]
  bank = List.filled_by(tasks.size, at => {
    asked("w{at + 1}", ["x", "y"], 0, passage: "Rain.", task: tasks[at])
  })

  lines = write_paper(make_papers(bank, 7, 1, 0)[0], "Quiz").lines().map(line => Text(line))
  expect lines[5..].filter(line => not line.is_empty() and line.cut(')').0 is not "a" | "b") == [
    "For questions 1 and 2: {meaning}", "1) w1", "2) w2", "3) w3",
    "للأسئلة من ٤ إلى ٦: {opposite}", "4) w4", "5) w5", "6) w6",
    "For question 7: {meaning}", "7) w7",
  ]
}
