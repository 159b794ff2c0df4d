import ./fixtures { story }
import ./helpers { place_of, shared, sheet_of }

const task = "Use the data:"

test "a line that only gives marks is left out, wherever it is under a task" {
  marks = each("(4 marks)", "[2.5 pts]", "1 mark each", "Marks: 4", "(5 × 1 = 5 marks)", "(درجتان)")
  expect shared(sheet_of([task, marks, "3, 5", marks, "7, 9", marks, "1"]))
    == ["{task}\n3, 5\n7, 9"]
  long = "Round each of these numbers to the nearest ten"
  expect shared(sheet_of([long, marks, "1"])) == [long]
}

test "data about marks, points or degrees is kept" {
  line =
    each("Marks", "Marks: 3, 5, 7", "Mark: 5", "Ali got 4 marks", "٣٠ درجة، ٦٠ درجة", "3 5 points")
  expect shared(sheet_of([task, line, "1"])) == ["{task}\n{line}"]
}

test "another instruction or a heading ends a task's lines, and those after a question are out" {
  (end, next) =
    each(("Section B", "-"), ("Choose the correct answer:", "-"), ("Add:", "Add:\n7, 9"))
  expect shared(sheet_of([task, "3, 5", end, "7, 9", "1", "Page 1 of 2", "2"])) == [next, next]
}

test "tasks that name their questions each keep their own lines" {
  lines = ["1", "2", "For question 1, add:", "3, 5", "For question 2, add:", "7, 9", "1", "2"]
  expect shared(sheet_of(lines)) == ["-", "-", "add:\n3, 5", "add:\n7, 9"]
}

test "a task's lines stand in for a passage only if they have words, and the question has them" {
  asked = "1. Who is in the story? a) x ✓ b) y"
  expect shared(sheet_of([task, each("------", "(4 marks)"), asked])) == ["missing_passage"]
  var sheet = sheet_of([task, "Mona ran.", asked])
  expect shared(sheet) == ["{task}\nMona ran."]
  sheet.rule(place_of("1.", sheet.text), ruling => ruling.task = :detached)
  expect shared(sheet) == ["missing_passage"]
}

test "a task's lines give no numbers to it, and don't ask for true or false" {
  line = "Ali saw true and false questions"
  expect shared(sheet_of([task, line, "1", "2. Ice is hot. (F)"]))
    == ["{task}\n{line}", "too_few_options"]
}

test "the editor leaves out one of a task's lines, or the task with all of them" {
  (word, expected) = each(("Example:", "{task}\n3, 5"), ("3,", "{task}\nExample: 1"), ("Use", "-"))
  var sheet = sheet_of([task, "Example: 1", "(4 marks)", "3, 5", "1"])
  sheet.begin(place_of(word, sheet.text), :note)
  expect shared(sheet) == [expected]
  expect sheet.layout().pieces.any(piece => piece.kind == :rest_of_task) == (word != "Use")
}

test "the explanation of a question that she left out doesn't join the task" {
  var sheet = sheet_of([task, "3, 5", "1", "Explanation: it is so.", "2"])
  sheet.begin(place_of("1.", sheet.text), :note)
  expect shared(sheet) == ["{task}\n3, 5"]
}

test "a task that the editor gave is known by its lines too" {
  (first, second) = ("{task}\n3, 5\n1. hot a) x ✓ b) y", "{task}\n7, 9\n2. big a) x ✓ b) y")
  last = "Section B\n3. wet a) x ✓ b) y"
  var sheet = sheet_of([first, second, last])
  sheet.rule(place_of("3.", sheet.text), ruling => ruling.task = :to(0))
  sheet.rewrite("{second}\n{first}\n{last}")
  expect shared(sheet).last() == "{task}\n3, 5"
}

test "a passage ends a task if its heading is an instruction, or it follows the task's questions" {
  heading =
    each("Read the passage:", "Passage 2\nRead the text:", "اقرأ ثم أجب:", "Part B\nPassage:")
  expect shared(sheet_of([task, heading, "Rain.", "1"])) == ["<Rain.> -"]
  expect shared(sheet_of([task, "1", story, "2"])) == [task, "<{story}> -"]
}

test "a task keeps its lines, and its passage's row, and a named one has just its questions" {
  lines = ["For question 2, add:", "3, 5", "Passage 1:", "Rain.", "Passage 2:", "Sun.", "1", "2"]
  row = "<Passage 1:\nRain.\nPassage 2:\nSun.>"
  expect shared(sheet_of(lines)) == ["{row} -", "{row} add:\n3, 5"]
}

test "a passage with no heading may still begin with a command" {
  opening = each(
    "Find a quiet place in your house where you can sit\nand think.",
    "Find a quiet place in your house. Then open a book.",
    "Pick the best of the options for each question.",
  )
  expect shared(sheet_of([opening, story, "1"])) == ["<{opening}\n{story}> -"]
}

test "a numbered paragraph under a task that asks for true or false is no statement" {
  lines = ["Mark true or false:", "Passage:", "(1) {story}", "1. Mona walks.", "Key: 1-T"]
  expect shared(sheet_of(lines)) == ["<(1) {story}> Mark true or false:"]
}

test "a task keeps lines that look like a question, its options or its answer" {
  text = each(
    "٣ - ٥ - ٧ - ٩",
    "د. أحمد طبيب ماهر.",
    "A: How are you?\nB: Fine.",
    "A: Hello.\nB: Hi.\nA: Bye.",
    "مثال: ٤٧\nالإجابة: ٥٠",
  )
  name = each("", "Question Two: ", "Question 2: ")
  expect shared(sheet_of(["9", "{name}{task}", text, "1"])) == ["-", "{task}\n{text}"]
}

test "a question under a command keeps its own options and answer" {
  question = each(
    "Choose the larger:\nA: 5\nB: 7\nAnswer: B",
    "Choose the larger:\nA: 5\nB: 7 ✓",
    "1. Ali has 3.\nFind the total: a. 3\nb. 4 ✓",
    "1. Why? a) x b) y\nExplain your choice.\n(1 mark)\nAnswer: a",
    "Question One: Choose the prime:\n(4 - 6 - 7 ✓)",
    "5. Complete:\nHe (go - goes ✓) home.",
  )
  expect shared(sheet_of([question, "2"])) == ["-", "-"]
}

test "a task that's numbered apart from its questions keeps its text" {
  (text, expected) = each(("3, 5", "{task}\n3, 5"), (story, "<{story}> {task}"))
  expect shared(sheet_of(["2- {task}", text, "1"])) == [expected]
}

test "a task that has lines of its own is no part of the passage above it" {
  lines = [
    "Read the passage:",
    "Rain.",
    "Mark true or false:",
    "It rained all day.",
    "1. It snows. (F)",
  ]
  expect shared(sheet_of(lines)) == ["<Rain.> Mark true or false:\nIt rained all day."]
}

const read = "Read and choose:"

test "marks, a rule or the end of the instruction are no text to read" {
  above = each("{read}\n(4 marks)", "{read}\n------", "Read and choose the one from\na, b, c or d:")
  expect shared(sheet_of([above, "1"])) == ["-"]
  expect shared(sheet_of([above, "3 - 5 - 7", "(٤ درجات)", "1"])) == ["<3 - 5 - 7> -"]
}

test "short lines under an instruction that's no task and asks for no text to be read are left out" {
  above =
    each("Choose the correct answer", "Read each question carefully and choose:", "أجب عن الأسئلة:")
  expect shared(sheet_of([above, "Mona ran.", "1"])) == ["-"]
}

test "a text to read travels with the passage above it, and directions don't displace that" {
  above = "Passage:\nRain.\n\nPart A: {read}"
  expect shared(sheet_of([above, "Sun.", "1"])) == ["<Passage:\nRain.\nSun.> -"]
  expect shared(sheet_of([above, "Each question has two options.", "1"])) == ["<Rain.> -"]
}

test "a text to read keeps a question that has no options out of it, and may have a task" {
  expect shared(sheet_of([read, "Rain.", "1. It is wet", task, "2"]))
    == ["too_few_options", "<Rain.> {task}"]
}

test "a statement doesn't take the next task's list in brackets for its options" {
  lines = ["Mark true or false:", "1. Ice is hot.", task, "(2 - 4 - 6)", "2", "Key: 1-F"]
  expect shared(sheet_of(lines)) == ["Mark true or false:", "{task}\n(2 - 4 - 6)"]
}

test "a list in brackets under a command is still the options of the question above it" {
  command = each("Find the total:", "Circle the right option")
  lines = ["Passage:", "Rain.", "1. Ali has 3.", command, "(2 - 4 ✓ - 6)", "2"]
  expect shared(sheet_of(lines)) == ["<Rain.> -", "<Rain.> -"]
}

test "a long instruction stays at the top of its passage if another would part them from the questions" {
  text = "Use the following data to answer the questions below.\n{"1, 2, 3, 4\n".repeat(5)}".trim()
  expect shared(sheet_of([text, "Choose the correct answer:", "1"])) == ["<{text}> -"]
}

test "a long essay with many commands in it is still one passage, and quick to read" {
  paragraph = "Mona walks to school every day with her brother Ali.\nFind a quiet place to sit.\n"
  essay = paragraph.repeat(400).trim()
  expect shared(sheet_of([task, essay, "1"])) == ["<{essay}> {task}"]
}

test "a passage that speaks of a solution or an answer doesn't hide the task above it" {
  text = "{story}\n{each("Solution:\nA dam was built.", "Answer: a dam was built.")}"
  expect shared(sheet_of([task, text, "1"])) == ["<{text}> {task}"]
}

test "a list under the next task's hint doesn't hide a question's own, or the task above it" {
  wrapped = "Choose the word that is closest in meaning to\nthe first one:"
  text = "Hint: see row 2\n(2 - 5 - 7)"
  lines = [
    "Question 1: {task}",
    "1. hot (warm ✓ - cold)",
    "Part 2: {wrapped}",
    "(4 marks)",
    text,
    "2",
  ]
  expect shared(sheet_of(lines)) == [task, "{wrapped}\n{text}"]
}
