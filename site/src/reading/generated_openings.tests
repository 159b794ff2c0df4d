// Writes worksheets whose passages have no heading, and expects each to be whole in the bank and on
// a paper, with none of its lines anywhere else.
import ../bank/paper { make_papers }
import ../bank/paper_text { write_paper }
import ../older/editions { brought_forward }
import ../text/words { join, lines_of }
import ./review { Review }
import ./worksheet { Choice, Ruling, Worksheet }

// What stands over a passage, and the task that it sets, if any.
table Top      | lines: Str                                        | task: Str {
  plain_task   | "Complete the following:"                         | "Complete the following:"
  exam_task    | "السؤال الأول: أعرب الكلمات الآتية:"              | "أعرب الكلمات الآتية:"
  wrapped_task | "Choose the word that is closest in meaning to\nthis:" | "Choose the word that is closest in meaning to\nthis:"
  section_task | "Section C\nTime: 1 hour\nFind each word:"        | "Find each word:"
  long_task    | "Find the meaning of each of the following words" | "Find the meaning of each of the following words"
  after_key    | "Answers: 99-a\nPart 2"                           | ""
  only_read    | "Read the letter:"                                | ""
  choose       | "Choose the correct answer:"                      | ""
  select       | "Select the best option."                         | ""
  answer       | "أجب عن الأسئلة:"                                 | ""
  to_read      | "Read and choose:"                                | ""
  section      | "Section B: Reading"                              | ""
  arabic_part  | "ثانيًا: القراءة"                                  | ""
  exam         | "Question Two:"                                   | ""
  numbered     | "Q2: Choose the correct answer"                   | ""
  two_headings | "Part A\nTime: 1 hour\nChoose the correct answer" | ""
}

// Each is too short to begin a passage, and has a number of its own at #.
table Line     | pattern: Str                      | is_kept: Bool {
  greeting     | "Dear Ali #,"                     | true
  asking       | "How are you # today?"            | true
  title        | "Day # at the Zoo"                | true
  speech       | "Ali: Hello #, Mona."             | true
  arabic       | "تعيش منى # في أسوان."            | true
  caption      | "Table # shows:"                  | true
  example      | "Example: big → # small"          | true
  worked       | "Example: # + 1\nAnswer: about #" | true
  hint         | "Hint: see row # here"            | true
  direction    | "Each question has # options."    | true
  marks        | "(# marks)"                       | false
  arabic_marks | "(٤ درجات)"                       | false
}

const body =
  "Mona # lives in Aswan with her family. She walks to school every day with her brother "
    + "Ali. She likes science and maths, and she wants to be a doctor."

type Lines = List<Line> where it.size <= 8

data Section { top: Top, opening: Lines, is_spaced: Bool }

type Sections = List<Section> where 1 <= it.size <= 3

// Returns the worksheet's text, and the passage and the task of each question.
fn write(sections: [Section]) -> (Text, List<(Text?, Text?)>) {
  var text = "Unit 3 Quiz\nName: ......\n", expected = List<(Text?, Text?)>()
  for at, section in sections {
    gap = if section.is_spaced { "\n\n" } else { "\n" }
    var passage = List<Text>()
    text.add("{section.top.lines}{gap}")
    for place, line in section.opening {
      // This would be the end of a wrapped instruction.
      if section.top == :long_task and line == :caption and passage.is_empty() { continue }
      written = line.pattern.replace("#", "{10 * (at + 1) + place}")
      text.add("{written}{gap}")
      if line.is_kept { passage.push(written) }
    }

    passage.push(body.replace("#", "{at + 1}"))
    text.add("{passage[passage.size - 1]}{gap}{at + 1}. Why? a) x{at} ✓ b) y{gap}")
    task: Text? = if section.top.task.is_empty() { none } else { section.top.task }
    expected.push((passage.join("\n"), task))
  }

  (text, expected)
}

test "a passage under an instruction or a heading is whole and in order, and printed once" (
  sections: Sections,
  seed: Int,
) {
  (text, expected) = write(sections)
  bank = Review(Worksheet(text)).ready()
  expect bank.map(it => (copy it.passage, copy it.task)) == expected

  printed = write_paper(make_papers(bank, bank.size, 1, seed)[0], "Test")
  for (passage, _) in expected {
    whole = passage else panic("each question has one")
    expect printed.contains(":\n{whole}\n\n")
    for line in whole.lines() { expect printed.count(line) == 1 }
  }
}

test "a saved worksheet keeps her choices and attachments, and only the lines that she left out are missing" (
  sections: Sections,
  place: u8,
) {
  (text, expected) = write(sections)
  var sheet = Worksheet { ..Worksheet(text), edition: :parted_openings }
  words = sheet.layout().words
  opening_lines = lines_of(words).filter(line => {
    written = join(words[line.start..line.end])
    expected.any(((passage, _)) => passage?.contains("{written}\n") == true)
  })

  var left_out = List<Text>()
  if opening_lines.get(place % 16) is some(line) {
    before = sheet.layout().pieces
    sheet.begin(line.start, :note)

    // Under a task, the hints below it went too.
    gone = sheet.layout().pieces.filter(piece => {
      piece.start == line.start or (piece.start > line.start and not before.has(piece))
    })

    left_out = gone.flat_map(piece => piece.lines(words)).map(it => it.text(words))
  }

  for finding in Review(sheet).findings {
    sheet.rulings[finding.start] = Ruling {
      choice: Choice(finding.draft, "y"),
      passage: if finding.passages is [start] { :to(start) } else { :automatic },
      task: if finding.task is some(start) { :to(start) } else { :automatic },
    }
  }

  (seen, bank) = (Review(sheet).ready(), Review(brought_forward(sheet)).ready())
  expect bank.size == expected.size and bank.all(it => it.answer_text() == "y")
  for at, question in bank {
    expect question.task == expected[at].1
    whole = (expected[at].0 else "").lines()

    // A text to read had its opening already, so one that she cut is just as she saw it. If she
    // left out all of it, the passage above may reach this far.
    if sections[at].top == :to_read and whole.any(line => left_out.has(line)) {
      is_shared = at > 0 and seen[at].passage == seen[at - 1].passage
      expect question.passage == if is_shared { bank[at - 1].passage } else { seen[at].passage }
    } else {
      expect (question.passage else "").lines() == whole.filter(line => not left_out.has(line))
    }
  }
}
