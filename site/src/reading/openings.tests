import ./fixtures { story }
import ./helpers { place_of, shared, sheet_of }

const task = "Use the data:"
const choose = "Choose the correct answer:"

test "a passage is one piece from its opening on, unless a line of marks parts them" {
  (lines, kinds) = each(
    ("(4 marks)\nMona\nHint: a name", "task note passage"),
    ("Mona\n(4 marks)\nHi.", "task opening note passage"),
    ("Mona\n(4 marks)\nHi.\n(1 mark)", "task opening note opening note passage"),
  )
  all = sheet_of([task, lines, story, "1"]).layout().pieces
  expect all.map(it => it.kind.name).join(" ") == "{kinds} question option option"
}

test "a question, a key or another passage keeps a passage from the instruction above" {
  expect shared(sheet_of([choose, "1", "Page 1", story, "2"])) == ["-", "<{story}> -"]
  expect shared(sheet_of([choose, "Answers: 9-a", "Good luck", story, "1"])) == ["<{story}> -"]
  expect shared(sheet_of([choose, "Hi.", "Passage:", "Rain.", "Sun.", story, "1"]))
    == ["<Rain.\nSun.\n{story}> -"]
}

test "an explanation's commands are no instruction" {
  lines = ["1", "Explanation: it is a sum.", "Add 3 and 4.", "So it is 7.", story, "2"]
  expect shared(sheet_of(lines)) == ["-", "<{story}> -"]
}

test "a worksheet's title is no section's heading, though it may begin like one" {
  top = each(
    "Unit 3 Quiz\nMr Hany",
    "Grammar revision\nPrep 1",
    "Unit 3\nName: ...... Class: ......",
    "Unit 3: Animals\nStudent's name:",
    "النحو\nاسم الطالب: ......",
    "مراجعة شهر مارس\nأستاذة منى",
  )
  expect shared(sheet_of([top, story, "1"])) == ["<{story}> -"]
}

test "a section's heading may be a worksheet's first line, or speak of a test" {
  (above, opening) = each(
    ("Section A: Reading Test", "Omar is ten."),
    ("Section A\nGrammar Review", "Omar is ten."),
    ("Unit 3: Reading", "My name is ......"),
    ("Unit 3 Quiz\nName: ......\nPart 1", "Name: ......"),
    ("1. Why? a) x ✓ b) y\nVocabulary Test", "Omar is ten."),
  )
  expect shared(sheet_of([above, opening, story, "2"])).last() == "<{opening}\n{story}> -"
}

test "the end of a wrapped instruction is no opening" {
  above =
    each("Choose the correct answer from\na, b, c or d:", "Choose one from those\ngiven below.")
  expect shared(sheet_of([above, "Hi.", story, "1"])) == ["<Hi.\n{story}> -"]
}

test "a text to read still travels with the passage above it when marks part its opening" {
  lines = ["Passage:\nRain.\n\nPart A: Read and choose:", "Mona", "(4 marks)", story, "1"]
  expect shared(sheet_of(lines)) == ["<Passage:\nRain.\nMona\n{story}> -"]
}

test "a text to read keeps a second instruction among its first lines" {
  text = "Rain.\nSelect one.\nSun."
  expect shared(sheet_of(["Read and choose:", text, each("", "(4 marks)"), story, "1"]))
    == ["<{text}\n{story}> -"]
}

test "the editor moves a passage's boundary past an example" {
  (above, expected) = each((choose, "-"), (task, "{task}\nExample: 1"))
  var sheet = sheet_of([above, "Example: 1", "Hi.", story, "1"])
  sheet.move_boundary(place_of("Example:", sheet.text), place_of("Hi.", sheet.text))
  expect shared(sheet) == ["<Hi.\n{story}> {expected}"]
}

test "she leaves out a line in the middle of an opening, or makes one of lines that are out" {
  var sheet = sheet_of(["Hi.", "Example: 1", story, "1"])
  sheet.begin(0, :opening)
  sheet.begin(place_of("Example:", sheet.text), :note)
  expect shared(sheet) == ["<Hi.\n{story}> -"]
}

test "an opening whose passage she takes away is read as if there had been none" {
  (above, kind, expected) = each(
    (choose, Kind.note, "-"),
    (task, Kind.note, "{task}\nHi."),
    (task, Kind.rest_of_task, "{task}\nHi.\n{story}"),
  )
  var sheet = sheet_of([above, "Hi.", "(4 marks)", story, "1"])
  sheet.begin(place_of("Mona", sheet.text), kind)
  expect shared(sheet) == [expected]
  expect sheet.layout().pieces.all(piece => piece.kind != :opening)
}

test "an opening doesn't stand in for a passage that has only its heading" {
  var sheet = sheet_of(["Hi.", "Passage:", "1"])
  sheet.begin(0, :opening)
  expect shared(sheet) == ["missing_passage"]
}

test "an attached passage stays so when a mended instruction gives it its opening" {
  lines = ["Chose the correct answer:", "Hi.", each("", "(4 marks)"), story, "1", "Section B", "2"]
  var sheet = sheet_of(lines)
  sheet.attach(place_of("2.", sheet.text), :to(place_of("Mona", sheet.text)))
  sheet.rewrite(sheet.text.replace("Chose", "Choose"))
  expect shared(sheet)[1] == "<Hi.\n{story}> -"
}

test "a long task with no colon doesn't take the first line of the passage for its own end" {
  (above, opening) = each(
    ("Choose the meaning of each of the following words", "Dear Ali,\nHow are you?"),
    ("Choose the meaning of each of the following words", "A Letter to Ali"),
    ("Read each of these sentences with care and write True or\nFalse", "Dear Ali,"),
    ("ضع علامة صح أمام العبارة الصحيحة وعلامة خطأ أمام العبارة الخاطئة", "رحلة إلى أسوان"),
    ("اختر من بين القوسين المعنى الصحيح لكل كلمة من\nالكلمات الآتية", "رحلة إلى أسوان"),
  )
  expect shared(sheet_of([above, opening, story, "1"])) == ["<{opening}\n{story}> {above}"]
}

test "a line that only says to read is the instruction, unless there's another above it" {
  line = each("Read the letter:", "Read this email carefully.", "اقرأ الرسالة:")
  expect shared(sheet_of(["Unit 3 Quiz", line, "Hi.", story, "1"])) == ["<Hi.\n{story}> -"]
  expect shared(sheet_of([choose, line, "Hi.", story, "1"])) == ["<{line}\nHi.\n{story}> -"]
  expect shared(sheet_of(["Read and Learn", "Prep 1", story, "1"])) == ["<{story}> -"]
}

test "a heading that's read as the end of a key still has its passage's opening under it" {
  (above, opening) = each(("Part 2: Reading", "Omar is ten."), ("Section B", "Omar is 10."))
  expect shared(sheet_of(["1. Why? a) x b) y", "Answers: 1-a", above, opening, story, "2"]))
    == ["-", "<{opening}\n{story}> -"]
}

test "no row of a key opens a passage, even one that can't be read" {
  rows = each("1-a 2-b", "1- Cairo", "1 2 3\na b c", "a 1 b 2", "True 1 False 2")
  expect shared(sheet_of(["Answers:", "Part 2", rows, story, "9"])) == ["<{story}> -"]
}

test "an example's answer is part of an opening, and a question's own is not" {
  opening = each("Example: 1 + 1\nAnswer: two\nHi.", "Floods came.\nSolution: dams were built.")
  expect shared(sheet_of(["1", each(choose, "Section B"), opening, story, "2"]))
    == ["-", "<{opening}\n{story}> -"]
  expect shared(sheet_of(["1. Why? a) x b) y", "Choose one.", "(1 mark)", "Answer: a", story, "2"]))
    == ["-", "<{story}> -"]
}

test "a passage that begins with a long instruction takes no lines from above that" {
  text = "Select the best option for each of the questions below:\n{story}"
  expect shared(sheet_of(["Section B", "Time: 1 hour", text, "1"])) == ["<{text}> -"]
}

test "lines that she moves out of a passage don't bring the marks above them into the task" {
  var sheet = sheet_of([task, "(4 marks)", "Example: 1", "Hi.", story, "1"])
  sheet.move_boundary(place_of("Example:", sheet.text), place_of("Hi.", sheet.text))
  expect shared(sheet) == ["<Hi.\n{story}> {task}"]
}

test "a task that's directly under another is the nearer, and no opening" {
  second = "Choose the meaning of each word"
  expect shared(sheet_of([task, second, "Hi.", story, "1"])) == ["<Hi.\n{story}> {second}"]
}
