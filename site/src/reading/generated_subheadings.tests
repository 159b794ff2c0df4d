// Writes worksheets whose passages are followed by subheadings, and imports them.
import ./review { Review }
import ./worksheet { Worksheet }

// One that has only a title needs a blank line between it and a passage.
table Subheading           | text: Str                             | needs_no_gap: Bool {
  bare                     | "Part A"                              | true
  bare_arabic              | "أولًا:"                               | true
  bare_ordinal             | "*القسم الثاني*"                      | true
  bare_roman               | "Section III:"                        | true
  titled                   | "Section B: Comprehension"            | false
  titled_arabic            | "ثانيًا: المفردات"                     | false
  titled_above_instruction | "Part A: Comprehension\nChoose the correct answer:" | false
  choose                   | "Part A: Choose the correct answer"   | true
  choose_arabic            | "أولًا: اختر الإجابة الصحيحة:"         | true
  complete                 | "Section Two - Complete the sentences (5 marks)" | true
  complete_arabic          | "ثانيًا: اختر التكملة المناسبة:"       | true
  unpunctuated             | "أولا أجب عما يأتي"                   | true
  bold                     | "*Part (B): Circle the right option*" | true
  full_stop                | "Part 1. Choose the correct answer."  | true
  full_stop_arabic         | "القسم الأول: أكمل ما يأتي."          | true
  long                     | "Part A: Choose the correct answer for each of the questions that follow:" | true
  naming_letters           | "Part A: Choose the correct answer from (a), (b), (c) or (d):" | true
  own_line                 | "أولًا:\nاختر الإجابة الصحيحة:"        | true
  nested                   | "Section One\nPart A: Answer the following questions:" | true
}

type QuestionCount = Int where 1 <= it <= 2

data Part { subheading: Subheading, questions: QuestionCount, is_spaced: Bool }

type Parts = List<Part> where it.size <= 3

data Section {
  has_passage: Bool,
  has_question_before_parts: Bool,
  parts: Parts,
  // The passage is above the section's heading, if a question is there for it to follow.
  is_passage_early: Bool = false,
}

const exam_headings = ["Question One:", "السؤال الثاني:", "Question Three:", "السؤال الرابع:"]

type Sections = List<Section> where it.size <= exam_headings.size

// A worksheet, and the passage that each of its questions should have.
data Written { text: Text = "", passages: List<Text?> = [] }

fn Written.ask(edit self, passage: Text?) {
  @passages.push(passage)
  @text.add("{@passages.size}. Why? a) x b) y ✓\n")
}

fn write_worksheet(sections: [Section], is_exam: Bool) -> Written {
  var written = Written {}, follows_question = false, unasked: Text? = none
  for at, section in sections {
    // Without an exam's headings, only a passage can begin a section.
    var passage: Text? = if section.has_passage or not is_exam {
      "It rained {at} times."
    } else {
      none
    }

    heading = if is_exam { exam_headings[at] } else { "" }
    reading = if passage is some(text) { "Read the passage:\n{text}" } else { "" }
    is_early = section.is_passage_early and follows_question
    written.text.add(if is_early { "{reading}\n{heading}\n" } else { "{heading} {reading}\n" })
    follows_question = section.has_question_before_parts or not section.parts.is_empty()

    // A passage that has no questions goes with the next, unless an exam's heading parts them.
    if unasked is some(above) and passage is some(text) { passage = "{above}\n{text}" }
    unasked = if is_exam or follows_question { none } else { passage }
    if section.has_question_before_parts {
      written.ask(passage)
      passage = none
    }

    for part in section.parts {
      if part.is_spaced or not part.subheading.needs_no_gap { written.text.add("\n") }
      written.text.add("{part.subheading.text}\n")
      for _ in 0..part.questions { written.ask(passage) }
      if not is_exam { passage = none }
    }
  }

  written
}

fn check_worksheet(sections: [Section], is_exam: Bool) {
  written = write_worksheet(sections, is_exam)
  review = Review(Worksheet(written.text))
  expect review.ready().map(question => copy question.passage) == written.passages
  expect review.ready().all(question => question.stem == "Why?" and question.options == ["x", "y"])
  expect review.held().is_empty()
}

test "each question under a subheading has its own passage, and no other" (
  sections: Sections,
  is_exam: Bool,
) {
  check_worksheet(sections, is_exam)
}

test "no subheading parts a passage from its first question, or joins its text" {
  part = Part {
    subheading: Subheading.all[each(0..Subheading.all.size)],
    questions: 1,
    is_spaced: each(true, false),
  }

  reading = Section { has_passage: true, has_question_before_parts: false, parts: [part, part] }
  check_worksheet([reading, Section { ..reading, has_passage: false }], each(true, false))
}

test "a passage that follows a question counts as under the next exam heading, and no later one" {
  part = Part {
    subheading: each(Subheading.bare, Subheading.choose),
    questions: 1,
    is_spaced: false,
  }

  plain = Section { has_passage: false, has_question_before_parts: true, parts: [] }
  early = Section {
    has_passage: true,
    has_question_before_parts: each(true, false),
    parts: if each(true, false) { [part, part] } else { [] },
    is_passage_early: true,
  }

  check_worksheet([Section { ..plain, has_passage: each(true, false) }, early, plain], true)
}

test "a passage with no text holds back its first question, whatever subheading follows it" {
  subheading = Subheading.all[each(0..Subheading.all.size)]
  gap = if subheading.needs_no_gap { each("\n", "\n\n") } else { "\n\n" }
  heading = each("Read the passage:", "Question One: Read the passage:", "اقرأ القطعة ثم أجب:")
  found = Review(Worksheet("{heading}{gap}{subheading.text}\n1. Why? a) x b) y ✓")).findings
  expect found.map(it => it.hold()) == [:missing_passage]
}
