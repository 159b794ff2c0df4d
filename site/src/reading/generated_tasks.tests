// Writes worksheets whose tasks, passages and answers are known, imports them and prints papers.
import ../bank/paper { make_papers }
import ../bank/paper_text { write_key, write_paper }
import ../bank/question { Question }
import ./review { Review }
import ./worksheet { Worksheet }

// Each question has its own word at #, and its answer at %.
table Exercise     | instruction: Str                    | is_task: Bool | question: Str             | given: Str | answer: Str {
  opposite         | "Choose the opposite of each word:" | true          | "hot# a) warm b) cold%"   | " ✓"       | "cold"
  synonym          | "Choose the synonym of each word:"  | true          | "hot# (warm% - cold)"     | " ✓"       | "warm"
  odd_one          | "Circle the odd one out:"           | true          | "a) red b) dog% c) blue#" | " ✓"       | "dog"
  rounding         | "قرب لأقرب عشرة:"                   | true          | "٤٧#\nأ) ٤٠ ب) ٥٠%"       | " ✓"       | "٥٠"
  statement        | "Mark true or false:"               | true          | "Ice# is hot. (%)"        | "F"        | "False"
  arabic_statement | "ضع علامة (✓) أو (✗):"              | true          | "الشمس نجم#. (%)"         | "✓"        | "صح"
  sign             | "Put (> ، < ، =):"                  | true          | "0 ...... #\na) <% b) >"  | " ✓"       | "<"
  plain            | "Choose the correct answer:"        | false         | "Why#? a) x% b) y"        | " ✓"       | "x"
  arabic_plain     | "أجب عن الأسئلة الآتية:"            | false         | "لم#؟ أ) نعم ب) كلا%"     | " ✓"       | "كلا"
}

// Those that begin a section have its number at #.
table Name | pattern: Str {
  unnamed  | ""
  lettered | "A) "
  part     | "Part #: "
  exam     | "Question #: "
  arabic   | "س#: "
  own_line | "Question #:\n"
}

type Keying = marked | keyed | omitted
type Keyings = List<Keying> where 1 <= it.size <= 3

data Section {
  name: Name,
  exercise: Exercise,
  has_passage: Bool,
  questions: Keyings,
  is_spaced: Bool,
}

type Sections = List<Section> where it.size <= 4

data Expected { passage: Text?, task: Text?, answer: Text? }

fn write(sections: [Section]) -> (Text, List<Expected>) {
  var text = "Quiz\n", key = "Answers\n", expected = List<Expected>(), passage: Text? = none
  for at, section in sections {
    exercise = section.exercise
    var name = section.name.pattern.replace("#", "{at + 1}")
    if section.name is not :unnamed | :lettered { passage = none }
    if section.is_spaced { text.add("\n") }
    if section.has_passage {
      passage = "It rained {at} times."
      text.add(
        "{if section.name == :lettered { "" } else { name[..] }}Read the passage:\nIt rained {at} times.\n"
      )
      if section.name != :lettered { name = "" }
    }

    text.add("{name}{exercise.instruction}\n")
    for keying in section.questions {
      number = expected.size + 1
      written = exercise.question.replace("#", "{number}")
      text.add(
        "{number}. {written.replace("%", if keying == :marked { exercise.given } else { "" })}\n"
      )
      if keying == :keyed { key.add("{number}- {exercise.answer}\n") }
      expected.push(Expected {
        passage,
        task: if exercise.is_task { Text(exercise.instruction) } else { none },
        answer: if keying == :omitted { none } else { Text(exercise.answer) },
      })
    }
  }

  (text + key, expected)
}

test "each question has its own task, passage and answer, or is held back" (sections: Sections) {
  (text, expected) = write(sections)
  found = Review(Worksheet(text)).findings
  expect found.size == expected.size
  for at, due in expected {
    if due.answer is none {
      expect found[at].hold() == :missing_answer
    } else {
      ready = found[at].question() else panic("it was held back")
      expect Expected {
        passage: ready.passage,
        task: ready.task,
        answer: Text(ready.answer_text()),
      } == due
    }
  }
}

fn essentials(questions: [Question]) -> List<Text> {
  questions
    .map(it => "{it.passage else ""}|{it.task else ""}|{it.stem}|{it.answer_text()}")
    .sorted()
}

test "a paper of any length reads back with each question's own task, and shows no mark" (
  sections: Sections,
  length: u8,
  seed: Int,
) {
  bank = Review(Worksheet(write(sections).0)).ready()
  made = make_papers(bank, length % 13, 1, seed)[0]
  printed = write_paper(made, "Quiz")
  expect printed.lines()
    .all(line => line.ends_with(":") or not (line.contains("✓") or line.has('(')))

  // A passage's heading names its questions, and so does a task.
  read_back = Review(Worksheet("{printed}\n{write_key(made)}")).ready()
  expect essentials(read_back) == essentials(made.items().map(item => copy item.question))
}
