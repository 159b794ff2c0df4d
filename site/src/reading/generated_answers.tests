// Writes worksheets that give each answer several times over, which may or may not agree.
import ./helpers { outcomes }
import ./review { Review }
import ./worksheet { Worksheet }

table Letter | words: Str {
  a          | "red"
  b          | "green"
  c          | "blue"
}

type Letters = List<Letter> where it.size <= 2

// Everything that the tutor says of one question's answer.
data Said { ticks: Letters, answer_lines: Letters, first_key: Letter?, second_key: Letter? }

fn Said.question_text(self, number: Int) -> Text {
  options = Letter.all.map(it => "{it.name}) {it.words}{if @ticks.has(it) { " ✓" } else { "" }}\n")
  "{number}. Which?\n{options.join("")}{@answer_lines.map(it => "Answer: {it.name}\n").join("")}"
}

fn key_text(letters: [Letter?]) -> Text {
  var text = "Answer key\n"
  for at, letter in letters {
    if letter is some(it) { text.add("{at + 1}-{it.name}\n") }
  }

  text
}

test "a question is ready only if its ticks, answer lines and keys all agree" (all: List<Said>) {
  // One key comes before the questions, and the other after them.
  var text = key_text(all.map(said => said.first_key))
  for at, said in all { text.add(said.question_text(at + 1)) }
  findings = Review(Worksheet(text + key_text(all.map(said => said.second_key)))).findings
  expect findings.size == all.size
  for at, said in all {
    keyed = [said.first_key, said.second_key].filter_map(it => it)
    given = Set.of(said.ticks + said.answer_lines + keyed)
    match given.size {
      0 => { expect findings[at].hold() == :missing_answer }
      1 => {
        expect given.all(it => findings[at].question()?.answer_text() == it.words)
      }
      else => { expect findings[at].hold() == :conflicting }
    }
  }
}

test "sections that each start from one get their own section of the key" (
  sections: List<(Letter, Letter)>,
) {
  unanswered = Said { ticks: [], answer_lines: [], first_key: none, second_key: none }
  questions = "{unanswered.question_text(1)}{unanswered.question_text(2)}".repeat(sections.size)
  rows = sections.map(((one, two)) => "1-{one.name} 2-{two.name}\n")
  ready = Review(Worksheet("{questions}Answer key\n{rows.join("")}")).ready()
  expect ready.map(it => Text(it.answer_text()))
    == sections.flat_map(((one, two)) => [Text(one.words), Text(two.words)])
}

// Ways to write an answer line, with # for the answer.
table Wording   | pattern: Str                      | takes_words: Bool {
  colon         | "Answer: #"                       | true
  bracketed     | "(Answer: #)"                     | true
  sentence      | "The correct answer is: #"        | true
  explained     | "Answer: # Explanation: it is so" | true
  in_brackets   | "Answer (#)"                      | false
  dash          | "Answer - #"                      | true
  equals        | "Answer = #"                      | true
  short         | "Ans. #"                          | false
  bare_sentence | "The correct answer is #"         | false
  option        | "Correct option: #"               | false
  key           | "Key: #"                          | false
  arabic        | "الإجابة الصحيحة هي: #"           | true
  arabic_slash  | "الإجابة/ #"                      | true
  arabic_bare   | "الإجابة الصحيحة (#)"             | false
}

// Questions of either layout, with # where the answer line goes.
const answered_questions = [
  "Which?\na) red\nb) green\nc) blue\n#",
  "Which?\na) red b) green c) blue\n\n#",
  "Which? a) red b) green c) blue #",
  "Which?\na) red\nb) green\nc) blue #",
]

test "however an answer line is worded, it counts, and none of it is printed" {
  wording = Wording.all[each(0..Wording.all.size)]
  answer = if wording.takes_words { each("b", "ب", "b) green", "green") } else { each("b", "ب") }
  question = answered_questions[each(0..answered_questions.size)].replace(
    "#",
    wording.pattern.replace("#", answer),
  )
  found = Review(Worksheet("1. {question}\n2. {question}\nAnswers: 2-c")).findings
  expect found.map(it => it.hold()) == [none, :conflicting]
  expect found[0].question()?.answer_text() == "green"
  expect found.all(it => it.draft.stem == "Which?" and it.draft.options == ["red", "green", "blue"])
}

test "an answer in brackets after a question's words counts, and isn't printed" {
  line = each("(Answer: b)", "[Ans: green]", "(الإجابة: ب)", "(Answer b)")
  question = "Which? {line}{each(" ", "\n")}a) red b) green"
  found = Review(Worksheet("1. {question}\n2. {question}\nAnswers: 2-a")).findings
  expect found.map(it => it.hold()) == [none, :conflicting]
  expect found[0].question()?.answer_text() == "green" and found[0].draft.stem == "Which?"
}

test "an answer counts on the line under its heading" {
  answer = "{each("Answer:", "الإجابة الصحيحة:")}\n{each("b", "(ب)", "b) green")}"
  question = "Which?\na) red\nb) green\n{answer}"
  found = Review(Worksheet("1. {question}\n2. {question}\nAnswers: 2-a")).findings
  expect found.map(it => it.hold()) == [none, :conflicting]
  expect found[0].question()?.answer_text() == "green"
}

test "an answer on the options' line takes no word from the last of them" {
  last = each("is", "to", "of", "the", "right", "in the", "turn right", "هي", "الصحيح")
  line = each("Answer: c", "The correct answer is c", "الإجابة: ج")
  expect Review(Worksheet("1. Which? a) red b) green c) {last} {line}")).ready()[0].options
    == ["red", "green", last]
}

test "an answer follows an option that ends as a label does" {
  last = each("both (a) and (b)", "Vitamin C.", "12.")
  expect Review(Worksheet("1. Which? a) red b) green c) {last} Answer: c")).ready()[0].answer_text()
    == last
}

test "an option or a key's heading that names a letter is no answer line" {
  last = each("Answer a", "same as answer a", "الإجابة (أ)", "نفس الإجابة أ", "blue")
  heading = each("Answer key (A)", "Model answer (A)", "نموذج الإجابة (أ)", "Answer / الإجابة")
  ready = Review(Worksheet("1. Which? a) red b) green c) {last}\n{heading}\n1. green")).ready()
  expect ready.map(it => it.options.join("|")) == ["red|green|{last}"]
}

// Stems and answers that have the numbers and letters of a key's entries.
const stems = ["Which?", "Simplify it", "a × 2b =", "a ÷ 3b", "5 + 3 =", "9 - 3 ="]
const values = ["2a", "3 g", "3 A", "٣ ج", "2a - 3b", "3/a", "8"]

test "nothing in a question or its answer line gives another question an answer" {
  stem = stems[each(0..stems.size)]
  value = values[each(0..values.size)]
  options = "{each(" ", "\n")}a) 70 b) {value}"
  line = each("\nAnswer: ", "\nExplanation: it is so\nالإجابة: ", " Answer: ")
  above = "1. Why? a) red b) green{each(" ✓", "\nKey: 1-b")}"
  below = "2. Why? a) red b) green c) blue\n3. Why? a) red b) green c) blue"
  expect outcomes(Worksheet("{above}\n4. {stem}{options}{line}{value}\n{below}"))
    == ["green", Text(value), "missing_answer", "missing_answer"]
}

test "an answer line is its own question's, whether or not that has a number" {
  question = "{each("", "2. ")}{each("Which?", "It is")}{each(" ", "\n")}a) red b) green"
  found = Review(Worksheet("1. Why? a) x b) y{each("\n", "\n\n")}{question}\nAnswer: b")).findings
  expect found.map(it => it.hold()) == [:missing_answer, none]
}

const section_names = [
  ["Section A", "Section B", "Section C"],
  ["Part 1: Grammar", "Part 2: Grammar", "Part 3: Words"],
  ["أولًا: النحو", "ثانيًا: القراءة", "ثالثًا: النصوص"],
  ["Question One:", "Question Two:", "Question Three:"],
]

test "a key's named section never answers another, whatever order they're in" {
  names = section_names[each(0..section_names.size)]
  order = each([0, 1, 2], [0, 2, 1], [1, 0, 2], [1, 2, 0], [2, 1, 0])
  gap = each("\n", " ")
  questions = "1. Which? a) red b) green c) blue\n2. Which? a) red b) green c) blue"
  sheet = names.map(name => "{name}\n{questions}\n").join("")
  rows = order.map(at => "{names[at]}{gap}1-{Letter.all[at].name} 2-{Letter.all[at].name}\n")
  found = Review(Worksheet("{sheet}Answers\n{rows.join("")}")).findings
  expect found.size == 6
  for at, finding in found {
    expect finding.question()?.answer == at / 2 or finding.hold() is not none
    expect finding.hold() is none or order != [0, 1, 2] or gap == " "
  }
}

test "a section's second key is never the next section's first" {
  (question, key) = ("1. Which? a) red b) green\n", "Answers: 1-a\n")
  text = each("QKKQ", "QKKQQK", "QKQKKQ").replace("Q", "#").replace("K", key).replace("#", question)
  expect Review(Worksheet(text)).ready().is_empty()
}
