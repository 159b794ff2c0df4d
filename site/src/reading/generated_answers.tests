// Writes worksheets that give each answer several times over, which may or may not agree.
import ./review { Review }
import ./worksheet { Worksheet }

table Letter | words: Str {
  a          | "red"
  b          | "green"
  c          | "blue"
}

type Letters = List<Letter> where it.size <= 2

// Everything that the tutor says of one question's answer.
data Said { ticks: Letters, answer_lines: Letters, first_key: Letter?, second_key: Letter? }

fn Said.question_text(self, number: Int) -> Text {
  options = Letter.all.map(it => "{it.name}) {it.words}{if @ticks.has(it) { " ✓" } else { "" }}\n")
  "{number}. Which?\n{options.join("")}{@answer_lines.map(it => "Answer: {it.name}\n").join("")}"
}

fn key_text(letters: [Letter?]) -> Text {
  var text = "Answer key\n"
  for at, letter in letters {
    if letter is some(it) { text.add("{at + 1}-{it.name}\n") }
  }

  text
}

test "a question is ready only if its ticks, answer lines and keys all agree" (all: List<Said>) {
  // One key comes before the questions, and the other after them.
  var text = key_text(all.map(said => said.first_key))
  for at, said in all { text.add(said.question_text(at + 1)) }
  findings = Review(Worksheet(text + key_text(all.map(said => said.second_key)))).findings
  expect findings.size == all.size
  for at, said in all {
    keyed = [said.first_key, said.second_key].filter_map(it => it)
    given = Set.of(said.ticks + said.answer_lines + keyed)
    match given.size {
      0 => { expect findings[at].hold() == :missing_answer }
      1 => {
        expect given.all(it => findings[at].question()?.answer_text() == it.words)
      }
      else => { expect findings[at].hold() == :conflicting }
    }
  }
}

test "sections that each start from one get their own section of the key" (
  sections: List<(Letter, Letter)>,
) {
  unanswered = Said { ticks: [], answer_lines: [], first_key: none, second_key: none }
  questions = "{unanswered.question_text(1)}{unanswered.question_text(2)}".repeat(sections.size)
  rows = sections.map(((one, two)) => "1-{one.name} 2-{two.name}\n")
  ready = Review(Worksheet("{questions}Answer key\n{rows.join("")}")).ready()
  expect ready.map(it => Text(it.answer_text()))
    == sections.flat_map(((one, two)) => [Text(one.words), Text(two.words)])
}
