// The places and words here are those that earlier versions of the page saved.
import ../reading/review { Review }

const exam = """
  Question One: Read the passage for question 1:
  Mona is twelve.
  1. Why? a) x ✓ b) y
  Question Two:
  2. How? a) x ✓ b) y
  """

const mona = 8
const second_question = 20

test "a passage that the editor marked under its heading is still the only one" {
  var sheet = Worksheet(exam)
  sheet.corrections[each(0, 2, mona)] = :begins(:passage)
  review = Review(sheet)
  expect review.passages.size == 1
  expect review.ready().map(question => copy question.passage) == ["Mona is twelve.", none]
}

test "a question stays attached to a passage that has gained its heading" {
  var sheet = Worksheet(exam)
  sheet.rule(second_question, ruling => ruling.passage = :to(mona))
  expect Review(sheet).ready()[1].passage == "Mona is twelve."
}

test "options that the editor marked keep their question" {
  var sheet = Worksheet("1. Why? a) x* b) y\nالسؤال الثاني: عاصمة ليبيا\nطرابلس* تونس")
  for word in [10, 11] { sheet.corrections[word] = :begins(:option) }
  expect Review(sheet).ready().map(it => it.options.join("|")) == ["x|y", "طرابلس|تونس"]
}

test "a question that the editor marked under a heading is still the only one" {
  var sheet = Worksheet("Question One:\nPick a) x* b) y")
  sheet.corrections[2] = :begins(:question)
  expect Review(sheet).findings.map(found => copy found.draft.stem) == ["Pick"]
}

test "a choice and a lock stand wherever their question now begins" {
  (heading, word, stem) = each(
    ("Question One: ", 0, "Question One: Why?"),
    ("Question One:\n", 2, "Why?"),
    ("Question One: Complete:\n", 3, "Why?"),
    ("السؤال الأول: اختر الإجابة الصحيحة:\n", 0, "اختر الإجابة الصحيحة:\nWhy?"),
    ("السؤال الأول: اقرأ النص:\nRain.\n", 0, "اقرأ النص:\nRain.\nWhy?"),
    ("السؤال الأول: اقرأ النص:\nRain.\nأولًا:\n", 0, "اقرأ النص:\nRain.\nأولًا:\nWhy?"),
  )
  var sheet = Worksheet("{heading}Why?\na) x ✓ b) y")
  sheet.rulings[word] = Ruling { choice: Choice { stem, answer: "y" }, is_pinned: true }
  expect Review(sheet).ready().map(it => (it.answer, it.keeps_order)) == [(1, true)]

  sheet.rewrite(sheet.text.replace("Why", "How"))
  expect Review(sheet).findings.map(found => found.hold()) == [:stale_choice]
}

test "a choice under a heading lapses if any line of its question is reworded" {
  var sheet = Worksheet("Question One:\nHe ran.\nWhy?\na) x b) y")
  sheet.rulings[2] = Ruling { choice: Choice { stem: "He ran.\nWhy?", answer: "y" } }
  expect Review(sheet).ready().size == 1
  sheet.rewrite(sheet.text.replace("ran", "sat"))
  expect Review(sheet).findings.map(found => found.hold()) == [:stale_choice]
}

test "a ruling on a question that's left out isn't handed to the next" {
  var sheet = Worksheet("Question One: Why? a) x b) y\nHow?\na) x ✓ b) y")
  sheet.rule(0, ruling => ruling.is_pinned = true)
  sheet.begin(0, :note)
  expect Review(sheet).ready().map(it => it.keeps_order) == [false]
}

test "the editor's attachments outrank the subheadings" {
  var sheet =
    Worksheet("Passage: Rain.\n\nPart A: Choose\n1. Why? a) x* b) y\nPart B\n2. How? a) x* b) y")
  sheet.corrections[2] = :begins(:note)
  expect Review(sheet).ready().map(question => copy question.passage) == ["Rain.", none]
  sheet.rulings[5] = Ruling { passage: :detached }
  sheet.rulings[13] = Ruling { passage: :to(0) }
  expect Review(sheet).ready().map(question => copy question.passage) == [none, "Rain."]
}

test "a choice that was saved across a heading outlasts a boundary's move" {
  (heading, word, from, to) = each(
    ("Question One:\n", 2, 0, 2),
    ("Question One:\n", 2, 0, 1),
    ("السؤال الأول: اختر الإجابة الصحيحة:\n", 0, 0, 1),
  )
  var sheet = Worksheet("{heading}Why?\na) x ✓ b) y")
  sheet.rulings[word] = Ruling { choice: Choice { stem: "Why?", answer: "y" }, is_pinned: true }
  sheet.move_boundary(from, to)
  [found] = Review(sheet).findings else panic("there's one question")
  expect found.ruling == Ruling { choice: Choice { stem: "Why?", answer: "y" }, is_pinned: true }
}

test "an attachment that was saved under a heading outlasts the passage's move to there" {
  var sheet = Worksheet(exam)
  sheet.rule(second_question, ruling => ruling.passage = :to(mona))
  sheet.move_boundary(0, mona)
  expect Review(sheet).ready()[1].passage == "Mona is twelve."
}

const comparing = """
  1. Why? a) x ✓ b) y
  Part B
  2. 3 ...... 5
  a) < b) > c) =
  3. How? a) x ✓ b) y
  """

const comparison = 9

test "a question that was taken for a key stays left out, with its options, if the editor left it out" {
  var sheet = Worksheet(comparing)
  sheet.corrections[comparison] = each(:begins(:note), :joins_previous)
  expect Review(sheet).findings.map(found => found.question()?.options.join("|")) == ["x|y", "x|y"]
}

test "a question that was taken for a key keeps the editor's boundaries and her choice" {
  var sheet = Worksheet(comparing)
  sheet.corrections[comparison] = :begins(:question)
  for word in [13, 15, 17] { sheet.corrections[word] = :begins(:option) }
  sheet.rulings[comparison] = Ruling { choice: Choice { stem: "3 ...... 5", answer: "<" } }
  expect Review(sheet).ready().map(it => Text(it.answer_text())) == ["x", "<", "x"]
}

test "a question that compares numbers keeps its options when its boundary moves" {
  var sheet = Worksheet(comparing)
  sheet.move_boundary(comparison, comparison + each(-1, 1))
  expect Review(sheet).findings.map(found => found.draft.options.size) == [2, 3, 2]
}

test "a question stays attached to a verse that has gained the passage above it" {
  var sheet = Worksheet("1. Why? a) x ✓ b) y\nاقرأ النص:\nمطر.\nقال الشاعر:\nغيث")
  sheet.rule(0, ruling => ruling.passage = :to(10))
  expect sheet.layout().words[10].text == "قال"
  expect Review(sheet).ready()[0].passage == "مطر.\nقال الشاعر:\nغيث"
}

test "a choice that was made for a sum without its first number needs making again" {
  var sheet = Worksheet("5 - 3 = ......\na) 2 ✓ b) 3")
  sheet.rulings[0] = Ruling { choice: Choice { stem: "3 = ......", answer: "3" }, is_pinned: true }
  expect Review(sheet).findings.map(it => (it.hold(), it.ruling.is_pinned))
    == [(:stale_choice, true)]
}

test "an attachment to one of two passages in a row is still to just that one" {
  var sheet = Worksheet("Passage 1:\nRain.\nPassage 2:\nSun.\n1. Why? a) x ✓ b) y")
  (start, text) = each((0, "Rain."), (3, "Sun."))
  sheet.rulings[6] = Ruling { passage: :to(start) }
  expect Review(sheet).ready()[0].passage == text
}

test "two Arabic texts that the editor saw as one passage still go together" {
  (request, start, is_marked) = each(
    ("", 0, true),
    ("", 2, true),
    ("", 2, false),
    ("اقرأ ثم أجب:\n", 0, false),
    ("اقرأ النصين التاليين قراءة جيدة ثم أجب عن الأسئلة:\n", 0, false),
  )
  text = "{request}النص الأول:\n{"مطر ".repeat(25)}\nالنص الثاني:\nشمس.\n1. Why? a) x ✓ b) y"
  var sheet = Worksheet("{text}\nQuestion Two:\n2. How? a) x ✓ b) y")
  if is_marked { sheet.corrections[start] = :begins(:passage) }
  sheet.rulings[Review(sheet).findings[1].start] = Ruling { passage: :to(start) }
  expect Review(sheet).ready().map(it => it.passage?.ends_with("مطر\nالنص الثاني:\nشمس."))
    == [true, true]
}

test "a question that the editor marked keeps a line that looks like a task" {
  var sheet = Worksheet("Ali has 3 apples.\nFind the total:\n5 7*\n2. Why? a) x* b) y")
  sheet.corrections[0] = :begins(:question)
  for word in [7, 8] { sheet.corrections[word] = :begins(:option) }
  expect Review(sheet).ready().map(it => (copy it.stem, copy it.task))
    == [("Ali has 3 apples.\nFind the total:", none), ("Why?", none)]
}

test "a passage that the editor marked stays whole, but for an instruction that ends in a colon" {
  (text, passage, task) = each(
    ("Ali is lost.\nFind him.", "Ali is lost.\nFind him.", ""),
    ("Find the opposite:\nExample: up, down", "Find the opposite:\nExample: up, down", ""),
    ("Ali is lost.\nFind the opposite:", "Ali is lost.", "Find the opposite:"),
  )
  var sheet = Worksheet("{text}\n1. Why? a) x* b) y")
  sheet.corrections[0] = :begins(:passage)
  ready = Review(sheet).ready()[0]
  expect ready.passage == passage and (ready.task else "") == task
}

test "an instruction that the editor left out is still no task" {
  var sheet = Worksheet("Find the opposite:\n1. hot a) x* b) y")
  sheet.corrections[0] = :begins(:note)
  expect Review(sheet).ready()[0].task is none
}

test "a ruling that was saved at an exam's heading is found past the task under it" {
  var sheet = Worksheet("Question One:\nRound each:\n47?\na) 40 b) 50\n12?\na) 10 b) 20")
  sheet.rule(0, ruling => ruling.is_pinned = true)
  expect Review(sheet).findings.map(it => (it.ruling.is_pinned, it.task is not none))
    == [(true, true), (false, true)]
}

test "a “Question 2:” that she left out with its numbered lines gives the question above no options" {
  var sheet = Worksheet("Question 1: Why? a) x* b) y\nQuestion 2: Complete:\n1. He (is - are)")
  sheet.corrections[7] = :begins(:note)
  sheet.corrections[10] = :joins_previous
  expect Review(sheet).findings.map(it => it.draft.options.join("|")) == ["x|y"]
}
