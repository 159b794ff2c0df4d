import ./helpers { sheet_of }
import ./review { Review }
import ./worksheet { Worksheet }

// Each question's task, or "-". A line that's just a number stands for a whole question.
fn given(lines: [Str]) -> List<Text> { review_of(lines).findings.map(it => it.draft.task else "-") }

fn review_of(lines: [Str]) -> Review { Review(sheet_of(lines)) }

const opposite = "Choose the opposite:"
const synonym = "Choose the synonym:"

test "a task has the questions that follow, until an instruction, a heading, a passage or a key" {
  end = each(
    "Choose the correct answer:",
    "Circle the right option",
    "Synonyms:",
    "Section B",
    "السؤال الثاني:",
    "Read the text:\nRain.",
    "Answers: 1-a",
  )
  expect given(["1", opposite, "2", "3", end, "4"]) == ["-", opposite, opposite, "-"]
}

test "an example, a footer, an explanation or a space for the student doesn't end a task" {
  between = each("Page 1 of 2", "Answer:", "Explanation: it is so.\nAdd one to each side.")
  task = "{opposite}\nExample:\nbig → small"
  expect given([task, "1", between, "2"]) == [task, task]
}

test "a task is found wherever it stands, and whatever name it has" {
  above = each("Quiz", "9", "9. Why?\na) x\nb) y", "9. Why?", "9\nAnswer: a", "9\nAnswers: 9-a")
  name = each("", "Part A: ", "Question Two: ", "Question Two:\n", "A) ", "4- ", "II. ")
  question = each("1. hot a) x b) y", "1. a) x b) y", "1. hot\n(1) x\n(2) y", "1) hot (x - y)")
  text = "{above}\n{name}{opposite}\n{question}".replace("9\n", "9. Why? a) x b) y\n")
  found = Review(Worksheet(text)).findings
  expect found.last()?.draft.task == opposite
  expect found.last()?.draft.options == some(["x", "y"])
  expect found.size == if above == "Quiz" { 1 } else { 2 }
}

test "a task with no colon isn't taken for one more option, or for more of a long one" {
  (options, name, task) = each(
    ("a) x b) y", "A) ", "Choose the synonym"),
    ("\na) x\nb) y\nc) z", "B) ", "Choose the synonym"),
    ("a) x b) He went to the market with his father on Friday", "", "Round to the nearest ten"),
    ("أ) س ب) ذهب مع أبيه إلى السوق في صباح يوم الجمعة.", "", "قرب لأقرب عشرة"),
  )
  expect given([opposite, "1. hot {options}", "{name}{task}", "2"]) == [opposite, task]
}

test "a task may stand over questions that have no numbers, and may be wrapped" {
  expect given(["Put (> ، < ، =):", "1"]) == ["Put (> ، < ، =):"]
  task = each(opposite, "Choose the word that is closest in meaning to the\nfirst one:")
  expect given([task, "hot\na) x b) y", "big\na) x b) y"]) == [task, task]
}

test "a question's own words are no task" {
  question = each(
    "1. Choose the opposite of hot: a) x b) y",
    "1. Ali has 3 apples.\nFind the total:\na) x b) y",
    "1. Ali has 3 apples.\nFind the total:\n3 + 4 =\na) x b) y",
    "1. Ali has 3 apples.\nFind the total.",
    "1. Find the total:",
    "Choose the opposite of hot:\na) x b) y",
    "Question One: Choose the opposite:\nhot\na) x b) y",
    "Question 1: Choose the larger:\n1) 5\n2) 7",
    "1. What now?\na) Go home\nb) Find a doctor",
    "1. What now?\na) Go home\nb) Complete the form",
    "1. What now?\na) Go\nhome\nb) Complete the form",
    "1. Why? a) x b) He went to the market on Friday in order to\nfind the word",
  )
  expect given([question, "2"]) == ["-", "-"]
}

test "a task that names its questions has just those, even if it's above another" {
  named = "For questions 1 and 3, round."
  expect given([named, "1", "2", "3", "4"]) == ["round.", "-", "round.", "-"]
  expect given([named, opposite, "1", "2", "3"]) == ["round.", opposite, "round."]
  expect given(["1", "2", "For question 2, add.", "For question 1, divide.", "1", "2"])
    == ["-", "-", "divide.", "add."]
}

test "an exam's next heading ends a task even if it's a question" {
  expect given(["Question One: {opposite}", "1", "Question Two: Why? a) x b) y"]) == [opposite, "-"]
  expect given([opposite, "Question One: hot a) x b) y", "Question Two: big a) x b) y"])
    == [opposite, opposite]
}

test "a key may repeat the tasks" {
  key = each("1. x\n{synonym}\n2. y", "1- a) x\n{synonym}\n2- b) y", "1-a\n{synonym}\n2-b")
  sheet = "{opposite}\n1. hot a) x b) y\n{synonym}\n2. hot a) x b) y\nAnswers\n{opposite}\n{key}"
  expect review_of([sheet]).findings.map(it => it.question()?.answer) == [0, 1]
}

test "an instruction under a passage is none of its text, and doesn't end it" {
  passage = each("Read the passage:\nRain.", "Question One: Read the passage:\nRain.")
  (first, task) = each(
    (opposite, opposite),
    ("A) {opposite}", opposite),
    ("\nChoose the meaning of each word.", "Choose the meaning of each word."),
    ("Circle the correct option:", "-"),
  )
  lines = [passage, first, "1", synonym, "2", "Answer the questions:", "3"]
  expect given(lines) == [task, synonym, "-"]
  expect review_of(lines).ready().map(it => copy it.passage) == ["Rain.", "Rain.", "Rain."]
}

test "a passage keeps its own commands" {
  text = each(
    "Rain.\nChoose your friends well.",
    "Rain.\n\nFind a quiet place.",
    "Rain.\nWrite this down:\nit is wet.",
    "Add these:\n(1) tea\n(2) sugar",
  )
  expect review_of(["Read the passage:", text, "3"])
      .ready()
      .map(it => (copy it.passage, copy it.task))
    == [(some(text.replace("\n\n", "\n")), none)]
}

test "a task that mentions the passage needs one, and one that points at a question is held back" {
  task = "{each("", "Questions 1-2: ")}Find each word in the passage:"
  expect review_of([task, "1"]).findings[0].hold() == :missing_passage
  expect review_of(["Passage: Rain.\nWind.", task, "1"]).ready()[0].passage == "Rain.\nWind."
  expect review_of(["1", "Use the answer to question 1 to add:", "2"]).findings[1].hold()
    == :points_at_another
}

test "leaving out a question doesn't end its task, but leaving out a task does" {
  question = each("1. Find the word: a) x b) y", "1. Find the word.")
  var sheet = Worksheet("{opposite}\n{question}\n2. hot a) x b) y\n{synonym}\n3. hot a) x b) y")
  review = Review(sheet)
  for start in [review.findings[0].start, review.tasks[1].start] { sheet.begin(start, :note) }
  expect Review(sheet).findings.map(it => copy it.draft.task) == [opposite, none]
}

const two_tasks = "Quiz\n{opposite}\n1. hot a) x ✓ b) y\n{synonym}\n2. big a) x ✓ b) y\nSection B\n3. wet a) x ✓ b) y"

// The last question has been given the task at this position.
fn with_task_given(position: Size) -> Worksheet {
  var sheet = Worksheet(two_tasks)
  review = Review(sheet)
  sheet.rule(review.findings[2].start, it => it.task = :to(review.tasks[position].start))
  sheet
}

fn last_task(sheet: Worksheet) -> Text {
  found = Review(sheet).findings
  match found[found.size - 1].verdict {
    :ready(it) => it.task else "-"
    :held(hold) => hold.name
  }
}

test "a task that the editor gave follows its boundary, and stays through edits" {
  var sheet = with_task_given(1)
  (text, task) = each(
    ("My first\n{two_tasks}", synonym),
    (two_tasks.replace("Quiz", "A quiz").replace("Choose", "Part A: Choose") + "\nEnd", synonym),
    (two_tasks.replace("Choose the synonym", "Pick a near word"), "Pick a near word:"),
    (two_tasks.replace(opposite, "#").replace(synonym, opposite).replace("#", synonym), synonym),
    (two_tasks.replace("{opposite}\n", ""), synonym),
  )
  sheet.rewrite(text)
  expect last_task(sheet) == task
  start = Review(sheet).findings[2].task else panic("it has a task")
  sheet.move_boundary(start, start + 1)
  expect Review(sheet).findings[2].task == start + 1
}

test "a question doesn't get another task when the one that the editor gave it is gone" {
  (position, task) = each((0, opposite), (1, synonym))
  var deleted = with_task_given(position), rubbed_out = copy deleted, left_out = copy deleted
  deleted.rewrite(two_tasks.replace("{task}\n", ""))
  for size in reverse 0..task.size { rubbed_out.rewrite(two_tasks.replace(task, task[..size])) }
  left_out.begin(Review(left_out).tasks[position].start, :note)
  expect [deleted, rubbed_out, left_out].all(sheet => last_task(sheet) == "missing_task")
}

test "a statement has true and false only while it has a task that asks for them" {
  var sheet = Worksheet("1. Ice is hot. (F)\nMark true or false:\n2. Ice is cold. (T)")
  review = Review(sheet)
  sheet.rule(review.findings[0].start, it => it.task = :to(review.tasks[0].start))
  sheet.rule(review.findings[1].start, it => it.task = :detached)
  expect Review(sheet).findings.map(it => it.question()?.answer) == [1, none]
}

test "numbered gaps inside a passage are held back, even under a task" {
  gap = each("(#) ......", "...... (#)", "___#___", "[#]", "#- ......")
  text = "Mona {gap.replace("#", "1")} in Aswan and{each(" ", "\nthen ")}{gap.replace("#", "2")} to school."
  task = "Choose the word for each gap:"
  above = each("{task}\n{text}", "Read the passage:\n{text}\n{task}", "{text}\n{task}")
  found = review_of([above, "1. a) lives ✓ b) live", "2. a) walk b) walks ✓"]).findings
  expect found.last_items(2).map(it => it.hold()) == [:no_stem, :no_stem]
}

test "an odd one out isn't taken for a gap" {
  above = each(
    "Unit (1) Lesson (2)\nName: ...... Mark: ...... / 2",
    "7. 1 ...... 2\na) < ✓ b) >",
    "Read the passage:\n(1) It rained.\n(2) We ran.",
    "Mona (1) ...... and (2) ......\n1. a) x b) y\n2. a) x b) y",
  )
  found = review_of([above, "Circle the odd one out:", "1. a) x ✓ b) y", "2. a) x ✓ b) z"]).findings
  expect found.last_items(2).map(it => it.hold()) == [none, none]
}
