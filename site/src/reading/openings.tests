import ./review { Review }
import ./texts_under { place_of, shared, sheet_of, story }

const task = "Use the data:"
const choose = "Choose the correct answer:"

test "a passage is one piece from its opening on, unless a line of marks parts them" {
  (lines, kinds) = each(
    ("(4 marks)\nMona\nHint: a name", "task note passage"),
    ("Mona\n(4 marks)\nHi.", "task opening note passage"),
    ("Mona\n(4 marks)\nHi.\n(1 mark)", "task opening note opening note passage"),
  )
  all = sheet_of([task, lines, story, "1"]).layout().pieces
  expect all.map(it => it.kind.name).join(" ") == "{kinds} question option option"
}

test "a question, a key or another passage keeps a passage from the instruction above" {
  expect shared(sheet_of([choose, "1", "Page 1", story, "2"])) == ["-", "<{story}> -"]
  expect shared(sheet_of([choose, "Answers: 9-a", "Good luck", story, "1"])) == ["<{story}> -"]
  expect shared(sheet_of([choose, "Hi.", "Passage:", "Rain.", "Sun.", story, "1"]))
    == ["<Rain.\nSun.\n{story}> -"]
}

test "an explanation's commands are no instruction" {
  lines = ["1", "Explanation: it is a sum.", "Add 3 and 4.", "So it is 7.", story, "2"]
  expect shared(sheet_of(lines)) == ["-", "<{story}> -"]
}

test "a worksheet's title is no section's heading, though it may begin like one" {
  top = each(
    "Unit 3 Quiz\nMr Hany",
    "Grammar revision\nPrep 1",
    "Unit 3\nName: ...... Class: ......",
    "Unit 3: Animals\nStudent's name:",
    "النحو\nاسم الطالب: ......",
    "مراجعة شهر مارس\nأستاذة منى",
  )
  expect shared(sheet_of([top, story, "1"])) == ["<{story}> -"]
}

test "a section's heading may be a worksheet's first line, or speak of a test" {
  (above, opening) = each(
    ("Section A: Reading Test", "Omar is ten."),
    ("Unit 3: Reading", "My name is ......"),
    ("Unit 3 Quiz\nName: ......\nPart 1", "Name: ......"),
    ("1. Why? a) x ✓ b) y\nVocabulary Test", "Omar is ten."),
  )
  expect shared(sheet_of([above, opening, story, "2"])).last() == "<{opening}\n{story}> -"
}

test "the end of a wrapped instruction is no opening" {
  above =
    each("Choose the correct answer from\na, b, c or d:", "Choose one from those\ngiven below.")
  expect shared(sheet_of([above, "Hi.", story, "1"])) == ["<Hi.\n{story}> -"]
}

test "a text to read still travels with the passage above it when marks part its opening" {
  lines = ["Passage:\nRain.\n\nPart A: Read and choose:", "Mona", "(4 marks)", story, "1"]
  expect shared(sheet_of(lines)) == ["<Passage:\nRain.\nMona\n{story}> -"]
}

test "a text to read keeps a second instruction among its first lines" {
  text = "Rain.\nSelect one.\nSun."
  expect shared(sheet_of(["Read and choose:", text, each("", "(4 marks)"), story, "1"]))
    == ["<{text}\n{story}> -"]
}

test "the editor moves a passage's boundary past an example" {
  (above, expected) = each((choose, "-"), (task, "{task}\nExample: 1"))
  var sheet = sheet_of([above, "Example: 1", "Hi.", story, "1"])
  sheet.move_boundary(place_of("Example:", sheet), place_of("Hi.", sheet))
  expect shared(sheet) == ["<Hi.\n{story}> {expected}"]
}

test "she leaves out a line in the middle of an opening, or makes one of lines that are out" {
  var sheet = sheet_of(["Hi.", "Example: 1", story, "1"])
  sheet.begin(0, :opening)
  sheet.begin(place_of("Example:", sheet), :note)
  expect shared(sheet) == ["<Hi.\n{story}> -"]
}

test "an opening whose passage she takes away is read as if there had been none" {
  (above, kind, expected) = each(
    (choose, Kind.note, "-"),
    (task, Kind.note, "{task}\nHi."),
    (task, Kind.rest_of_task, "{task}\nHi.\n{story}"),
  )
  var sheet = sheet_of([above, "Hi.", "(4 marks)", story, "1"])
  sheet.begin(place_of("Mona", sheet), kind)
  expect shared(sheet) == [expected]
  expect sheet.layout().pieces.all(piece => piece.kind != :opening)
}

test "an opening doesn't stand in for a passage that has only its heading" {
  var sheet = sheet_of(["Hi.", "Passage:", "1"])
  sheet.begin(0, :opening)
  expect shared(sheet) == ["missing_passage"]
}

test "an attached passage stays so when a mended instruction gives it its opening" {
  lines = ["Chose the correct answer:", "Hi.", each("", "(4 marks)"), story, "1", "Section B", "2"]
  var sheet = sheet_of(lines)
  sheet.attach(place_of("2.", sheet), :to(place_of("Mona", sheet)))
  sheet.rewrite(sheet.text.replace("Chose", "Choose"))
  expect shared(sheet)[1] == "<Hi.\n{story}> -"
}
