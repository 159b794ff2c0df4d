// The corrections and choices here are those that the earlier page saved.
import ../reading/fixtures { story }
import ../reading/helpers { place_of, shared, sheet_of }
import ../reading/worksheet { TaskSeen }
import ./editions { brought_forward }

const task = "Use the data:"

fn older(lines: [Str]) -> Worksheet { Worksheet { ..sheet_of(lines), edition: :lost_texts } }

test "a line that the editor left out stays out, with all that she saw in its piece" {
  (word, expected) = each(("Example:", task), ("Ali", "{task}\nExample: 1"))
  var sheet = older([task, "Example: 1", "Ali ran.", "(4 marks)", "3, 5", "1"])
  sheet.corrections[place_of(word, sheet.text)] = :begins(:note)
  expect shared(brought_forward(sheet)) == [expected]
}

test "so does a question that she joined to a line that was left out" {
  var sheet = older([task, "3, 5", "0. Why?", "1"])
  sheet.corrections[place_of("0.", sheet.text)] = :joins_previous
  expect shared(brought_forward(sheet)) == ["{task}\n3, 5"]
}

test "lines that she made a passage, or joined to their task, stay whole" {
  var sheet = older([task, "Ali ran.", "(4 marks)", "Mona sat.", "1"])
  sheet.corrections[place_of("Ali", sheet.text)] = :joins_previous
  expect shared(brought_forward(sheet)) == ["{task}\nAli ran.\n(4 marks)\nMona sat."]
  sheet.corrections[place_of("Ali", sheet.text)] = :begins(:passage)
  expect Review(brought_forward(sheet)).ready()[0].passage == "Ali ran.\n(4 marks)\nMona sat."
}

test "a word that a boundary only passed over leaves nothing out" {
  var sheet = older([task, "(4 marks)", "3, 5", "1"])
  for word in ["3,", "5"] {
    sheet.corrections[place_of(word, sheet.text)] = :joins_previous
  }

  expect shared(brought_forward(sheet)) == ["{task}\n3, 5"]
}

// The answer of the first question, for which she chose "y" under this task.
fn chosen_under(seen: TaskSeen, lines: [Str]) -> Text {
  var sheet = older(lines)
  sheet.rulings[Review(sheet).findings[0].start] = Ruling {
    choice: Choice { stem: "hot", answer: "y", task: seen },
  }

  match Review(brought_forward(sheet)).findings[0].verdict {
    :ready(it) => it.answer_text()
    :held(hold) => hold.name
  }
}

test "a choice stands when its task gains lines, but not if it had lapsed already" {
  expect chosen_under(each(:task(task), :unrecorded), [task, "3, 5", "1"]) == "y"
  lapsed: TaskSeen = each(:no_task, :task("Use the"), :task("Add:"), :task("{task}\n7, 9"))
  expect chosen_under(lapsed, [task, "3, 5", "1"]) == "stale_choice"
}

const long_task = "Choose the meaning of each of the following words:"
const many_lines = "Ali ran home.\n".repeat(6).trim()

test "a choice stands when its question gains a task that a text had hidden" {
  above = each(task, long_task)
  expect chosen_under(:no_task, [above, each(story, many_lines, "Poem:\nRain."), "1"]) == "y"
  expect chosen_under(:task("Add:"), [above, story, "1"]) == "stale_choice"
}

test "a passage that began at a long task is still out if she left it out, or attached if she did that" {
  (text, expected) = each((story, "<{story}> -"), (many_lines, "{long_task}\n{many_lines}"))
  var sheet = older([long_task, text, "1", "Section B", "2"])
  var attached = copy sheet
  attached.rule(place_of("2.", sheet.text), ruling => ruling.passage = :to(0))
  expect shared(brought_forward(attached))[1] == expected
  sheet.corrections[0] = :begins(:note)
  expect shared(brought_forward(sheet)) == ["-", "-"]
}

test "a choice stands when its question gains a task that was read as a question or a passage" {
  above = each(
    "Put (> ، < ، =):\n3, 5",
    "2- {task}\n3, 5",
    "{task}\nExample: 1\nAnswer: 2",
    "Passage:\nRain.\nUse the following data:\n3, 5",
    "Passage:\nRain.\nB) Choose the synonym:\n3, 5",
  )
  expect chosen_under(:no_task, [above, "1"]) == "y"
}

test "a text under “Read and choose:” is as the editor left it, and her choice stands" {
  lines = ["Read and choose:", "Rain.", "1"]
  (word, kind, expected) = each(
    ("Read", pieces.Kind.note, "-"),
    ("Rain.", pieces.Kind.note, "-"),
    ("Read", pieces.Kind.passage, "<Read and choose:\nRain.> -"),
  )
  var sheet = older(lines)
  sheet.corrections[place_of(word, sheet.text)] = :begins(kind)
  expect shared(brought_forward(sheet)) == [expected]
  expect chosen_under(:no_task, lines) == "y"
}

test "a passage that gains its first lines is still attached, or still out" {
  var sheet = older(["Read and choose:", "Rain.", story, "1", "Section B", "2"])
  var attached = copy sheet
  start = place_of("Mona", sheet.text)
  attached.rule(place_of("2.", sheet.text), ruling => ruling.passage = :to(start))
  expect shared(brought_forward(attached))[1] == "<Rain.\n{story}> -"
  sheet.corrections[start] = :joins_previous
  expect shared(brought_forward(sheet)) == ["<Rain.> -", "-"]
}

test "a choice stands when its question gains its own task, in place of the one above" {
  var sheet = older([task, "1", "4- Find the mean:", "3, 5", "2"])
  choice = Choice { stem: "hot", answer: "y", task: :task(task) }
  sheet.rulings[place_of("2.", sheet.text)] = Ruling { choice }
  expect shared(brought_forward(sheet)) == [task, "Find the mean:\n3, 5"]
}

test "an instruction over a text stays out if it was in a piece that she left out" {
  var sheet = older(["Quiz", each(task, "Read and choose:"), many_lines, "1"])
  sheet.corrections[0] = :begins(:note)
  expect shared(brought_forward(sheet)) == ["-"]
}

test "a question isn't given an attached text in place of its own task" {
  var sheet = older([long_task, many_lines, "1", task, "2"])
  sheet.rule(place_of("2.", sheet.text), ruling => ruling.passage = :to(0))
  expect shared(brought_forward(sheet))[1] == "missing_passage"
}

test "statements stay out with the passage that they were read as part of" {
  var sheet = older(["Mark true or false:", story, "1. Mona walks. (T)", "2. Ali runs. (F)", "3"])
  sheet.corrections[place_of("Mona", sheet.text)] = :begins(:note)
  expect shared(brought_forward(sheet)) == ["Mark true or false:"]
}
