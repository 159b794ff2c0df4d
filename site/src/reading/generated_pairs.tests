// Writes worksheets that have several passages in a row, and imports them.
import ./helpers { describe }
import ./review { Review }
import ./worksheet { Worksheet }

// A passage's number goes at #, and its ordinal at %.
table Heading     | pattern: Str                   | name: Str {
  numbered        | "Passage #:"                   | "Passage #:"
  bare            | "Text #"                       | "Text #"
  arabic          | "النص %:"                      | "النص %:"
  request         | "Read the following passage:"  | ""
  named_request   | "Passage #:\nRead the text:"   | "Passage #:"
  request_of_name | "Read passage #, then answer:" | "Read passage #, then answer:"
}

// What comes under a passage.
table Follower | text: Str                      | parts_passages: Bool {
  nothing      | ""                             | false
  instruction  | "\nChoose the correct answer:" | false
  blank_key    | "Answer:"                      | false
  question     | "7. Why? a) x ✓ b) y"          | true
  key          | "Answers: 9-a"                 | true
  exam_heading | "Question Two:"                | true
}

data Block { heading: Heading, follower: Follower, is_spaced: Bool }

const ordinals = ["الأول", "الثاني", "الثالث", "الرابع"]

type Blocks = List<Block> where it.size < ordinals.size

fn filled(pattern: Str, at: Size) -> Text {
  pattern.replace("#", "{at + 1}").replace("%", ordinals[at])
}

fn passages_of(sheet: Worksheet) -> List<Text> { describe(sheet, it => Text(it.passage else "-")) }

fn check_blocks(blocks: [Block]) {
  var text = "", row = List<Size>(), expected = List<Text>()
  for at, block in blocks {
    text.add("{filled(block.heading.pattern, at)}\nIt rained {at} times.\n{block.follower.text}")
    text.add(if block.is_spaced { "\n\n" } else { "\n" })
    row.push(at)
    if block.follower == :question {
      expected.push(
        row
          .map(member => {
            name = if row.size > 1 { filled(blocks[member].heading.name, member) } else { "" }
            Text("{name}\nIt rained {member} times.".trim())
          })
          .join("\n")
      )
    }

    if block.follower.parts_passages { row.clear() }
  }

  expect (text, passages_of(Worksheet(text))) == (text, expected)
}

test "a question has each passage of the row above it, in order, and no other" (
  blocks: Blocks,
  last: Heading,
) {
  check_blocks(blocks + [Block { heading: last, follower: :question, is_spaced: false }])
}

test "only a question, a key or an exam heading parts two passages, whatever their headings" {
  first = Heading.all[each(0..Heading.all.size)]
  follower = Follower.all[each(0..Follower.all.size)]
  is_spaced = each(true, false)
  for heading in Heading.all {
    check_blocks([
      Block { heading: first, follower, is_spaced },
      Block { heading, follower: :question, is_spaced },
    ])
  }
}

const names = [("Passage 1:", "Passage 2:"), ("النص الأول:", "النص الثاني:")]
const questions = "1. Why? a) x ✓ b) y\n2. How? a) x ✓ b) y"

test "a request to read that stands above the names is about both passages" {
  (one, two) = names[each(0..names.size)]
  request = each(
    "Read and answer:",
    "Read and answer questions 1-2:",
    "Read the two passages below, then answer the questions that follow:",
    "Read the two passages below, then answer questions 1 and 2:",
    "السؤال الأول: اقرأ النصين التاليين ثم أجب عن السؤالين ١ و٢:",
  )
  both = "{one}\nRain.\n{two}\nSun."
  expect passages_of(Worksheet("{request}\n{both}\n{questions}")) == [both, both]
}

test "each text keeps its name when it's on that name's line" {
  (one, two) = names[each(0..names.size)]
  text = each("Rain.", "It rained all day and all night in the town.")
  found = passages_of(Worksheet("{one} {text}\n{two} Sun.\n{questions}"))
  expect found[0].replace("\n", " ") == "{one} {text} {two} Sun."
}

test "a heading that names its questions keeps its passage to those" {
  (one, two, expected) = each(
    ("Read the text for question 1:", "Read the text for question 2:", "Rain. Sun."),
    ("Read the text for question 1:", "Passage 2:", "Rain. Sun."),
    ("Passage 1 (questions 2):", "النص الثاني:", "Sun. Rain."),
    ("Passage 1:", "Read the text for question 2:", "Rain. Sun."),
  )
  expect passages_of(Worksheet("{one}\nRain.\n{two}\nSun.\n{questions}")).join(" ") == expected
}

test "a question is held back if the last passage of its row has no text" {
  (one, two) = names[each(0..names.size)]
  expect passages_of(Worksheet("{one}\nRain.\n\n{two}\n{questions}"))
    == ["missing_passage", "missing_passage"]
}

test "a key may repeat the passages' names" {
  key = each(
    "النص الأول: ١-أ\nالنص الثاني: ٢-ب",
    "النص الأول:\n١- x\nالنص الثاني:\n٢- y",
    "النص الأول\n1 2\na b",
  )
  review = Review(Worksheet("1. Why? a) x b) y\n2. How? a) x b) y\nالإجابات\n{key}"))
  expect review.ready().map(question => question.answer) == [0, 1] and review.passages.is_empty()
}

test "an option may be a passage's name" {
  text = "١- أيهما أطول؟\nأ) النص الأول ✓\nب) النص الثاني".replace("\n", each("\n", "\n\n"))
  expect Review(Worksheet(text)).ready().map(it => it.options.join("|"))
    == ["النص الأول|النص الثاني"]
}

test "the editor may give a question any one passage of a row" {
  heading = each(Heading.numbered, Heading.arabic).pattern
  texts = List.filled_by(3, at => "{filled(heading, at)}\nRain {at}.\n")
  var sheet = Worksheet("{texts.join("")}{questions}")
  found = Review(sheet)
  (first, second) = (each(0..3), each(0..3))
  sheet.attach(found.findings[0].start, :to(found.passages[first].start))
  expect passages_of(sheet) == ["Rain {first}.", texts.join("").trim()]
  sheet.attach(found.findings[1].start, :to(found.passages[second].start))
  expect passages_of(sheet) == ["Rain {first}.", "Rain {second}."]
}

test "a heading that speaks of two passages is about both, though the first has no name" {
  request =
    each("Read the following texts for questions 1-2:", "اقرأ النصين ثم أجب عن السؤالين ١ و٢:")
  both = "Rain.\n{names[each(0..names.size)].1}\nSun."
  expect passages_of(Worksheet("{request}\n{both}\n{questions}")) == [both, both]
}

test "a bold name leaves no star in the passage" {
  (one, two) = names[each(0..names.size)]
  expect passages_of(Worksheet("*{one}*\nRain.\n*{two}*\nSun.\n{questions}"))[0]
    == "{one}\nRain.\n{two}\nSun."
}

test "a question's own words may quote two texts by their Arabic names" {
  stem = "قارن بين:\nالنص الأول: مطر\nالنص الثاني: شمس"
  text = "١- {stem}\nأ) س ✓ ب) ص".replace("\n", each("\n", "\n\n"))
  expect Review(Worksheet(text)).findings.map(it => (copy it.draft.stem, it.draft.options.size))
    == [(stem, 2)]
}
