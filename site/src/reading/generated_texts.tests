// Writes worksheets that have a text between each instruction and its questions, and looks for that
// text in the bank and on the papers.
import ../bank/paper { make_papers }
import ../bank/paper_text { write_paper }
import ./review { Review }
import ./worksheet { Worksheet }

// Each question has its own word at #.
table Exercise | instruction: Str                                     | question: Str                 | answer: Str {
  meaning      | "Choose the meaning of each:"                        | "hot# a) warm ✓ b) cold"      | "warm"
  from_story   | "Find each word in the story:"                       | "hot# (warm ✓ - cold)"        | "warm"
  no_colon     | "Round to the nearest ten"                           | "4#\na) 40 ✓ b) 50"           | "40"
  parsing      | "استخرج من الفقرة الآتية:"                           | "الفاعل# أ) س ✓ ب) ص"         | "س"
  statement    | "Read and write (T) or (F):"                         | "Ice# is hot.\nAnswer: F"     | "False"
  marked       | "ضع علامة (✓) أو (✗):"                               | "الشمس نجم#. (✓)"             | "صح"
  long         | "Choose the meaning of each of the following words." | "hot# a) warm ✓ b) cold"      | "warm"
  wrapped      | "Choose the word that is closest in meaning to\nthe first one:" | "hot# a) x ✓ b) y" | "x"
  signs        | "Put (> ، < ، =):"                                   | "0 ...... #\na) < ✓ b) >"     | "<"
  listed       | "Put (✓ / ✗)"                                        | "Ice# is hot. (✗)"            | "False"
  no_stop      | "Find the meaning of each word in the story"         | "hot# a) x ✓ b) y"            | "x"
}

// Each is too short to begin a passage, and has its section's number at #.
table Line     | pattern: Str                                 | is_kept: Bool {
  sentence     | "Mona has # cats."                           | true
  lowercase    | "and # dogs"                                 | true
  arabic       | "ذهب الطالب # مرات."                         | true
  row          | "#, 5, 7, 7, 9"                              | true
  scores       | "Marks: #, 5, 7"                             | true
  caption      | "Table #:"                                   | true
  example      | "Example: big → # small"                     | true
  hint         | "Hint: see row #"                            | true
  worked       | "Example: # + 1\nAnswer: two"                | true
  solved       | "Floods came.\nSolution: # dams were built." | true
  dashes       | "1# - 15 - 17"                               | true
  bracketed    | "(# - 5 - 7)"                                | true
  marks        | "(# marks)"                                  | false
  arabic_marks | "(٤ درجات)"                                  | false
}

table Name | pattern: Str {
  unnamed  | ""
  part     | "Part #: "
  exam     | "Question #: "
  ordinal  | "Question Two: "
  own_line | "س#:\n"
}

const story =
  "Mona # lives in Aswan with her family. She walks to school every day with her brother "
    + "Ali. She likes science and maths, and she wants to be a doctor."

table Reading | heading: Str    | pattern: Str {
  unheaded    | ""              | story
  titled      | ""              | "Choose Your Friends\n{story}"
  named       | "Passage:\n"    | "It rained # times."
  verse       | "قال الشاعر:\n" | "العلم يرفع # بيوت"
}

type Lines = List<Line> where it.size <= 9

data Section {
  name: Name,
  exercise: Exercise,
  lines: Lines,
  reading: Reading?,
  has_two_questions: Bool,
  is_spaced: Bool,
}

type Sections = List<Section> where 1 <= it.size <= 3

data Expected { passage: Text?, task: Text?, answer: Text }

fn write(sections: [Section]) -> (Text, List<Expected>) {
  var text = "Quiz\n", expected = List<Expected>(), number = 0, passage: Text? = none
  for at, section in sections {
    (exercise, place) = (section.exercise, "{at + 1}")
    gap = if section.is_spaced { "\n\n" } else { "\n" }
    var task = Text(exercise.instruction), opening = ""
    text.add("{section.name.pattern.replace("#", place)}{task}{gap}")
    for above, line in section.lines {
      // "11 - 15 - 17" over a list in brackets is a sum with its options.
      if line == :bracketed and section.lines[..above].has(:dashes) { continue }

      // These would be the end of a wrapped instruction, and no story.
      if exercise == :no_stop and line is :lowercase | :caption { continue }
      written = line.pattern.replace("#", place)
      text.add("{written}{gap}")
      if not line.is_kept { continue }

      // An instruction with no colon runs on over lines that begin with a small letter.
      runs_on = exercise == :no_colon
        and not section.is_spaced
        and section.lines[..=above].all(it => it == :lowercase)
      if section.reading?.heading == "" and not runs_on {
        opening.add("{written}\n")
      } else {
        task.add("\n{written}")
      }
    }

    if section.name != :unnamed { passage = none }
    if section.reading is some(reading) {
      written = reading.pattern.replace("#", place)
      text.add("{reading.heading}{written}{gap}")
      passage = "{opening}{written}"
    }

    lacks_text = exercise is :from_story | :parsing | :no_stop
      and task == exercise.instruction
      and passage is none
    for _ in 0..if section.has_two_questions { 2 } else { 1 } {
      number += 1
      text.add("{number}. {exercise.question.replace("#", "{number}")}{gap}")
      if not lacks_text {
        expected.push(Expected { passage, task, answer: exercise.answer })
      }
    }
  }

  (text, expected)
}

test "whatever stands between a task and its questions, but for marks, is with them, and so is the task" (
  sections: Sections,
  length: u8,
  seed: Int,
) {
  (text, expected) = write(sections)
  bank = Review(Worksheet(text)).ready()
  expect bank.map(it => Expected { passage: it.passage, task: it.task, answer: it.answer_text() })
    == expected

  made = make_papers(bank, length % 7, 1, seed)[0]
  printed = write_paper(made, "Quiz")
  for item in made.items() {
    expect printed.contains(item.question.task else "")
    expect printed.contains(item.question.passage else "")
  }
}

table Request   | instruction: Str {
  and_choose    | "Read and choose:"
  bare          | "Read, then choose"
  careful       | "Read carefully and circle the correct option:"
  arabic        | "اقرأ ثم اختر:"
  arabic_answer | "اقرأ جيدا ثم تخير الإجابة الصحيحة:"
}

test "whatever stands under an instruction to read is the questions' passage, however short" (
  name: Name,
  request: Request,
  lines: Lines,
  is_long: Bool,
) {
  // Dashes could be a sum, with its options in the brackets under it.
  var kept = lines
    .filter(line => line.is_kept and line != :dashes)
    .map(line => line.pattern.replace("#", "1"))
  if is_long { kept.push(story) }
  if kept.is_empty() { return }
  text = kept.join("\n")
  heading = "{name.pattern.replace("#", "1")}{request.instruction}"
  sheet = Worksheet("Quiz\n{heading}\n{text}\n1. Why? a) x ✓ b) y\n2. How? a) x ✓ b) y")
  expect Review(sheet).ready().map(it => (copy it.passage, copy it.task))
    == [(some(text), none), (some(text), none)]
}
