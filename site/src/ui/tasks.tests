// Worksheets that have tasks, from pasting them to the bank's files and the papers.
import test_tabs { css }
import ./helpers {
  banked, click_in, holds, lit, open_pasted, open_saved, paste_over, step, tally, word,
}

with test_tabs

const opposite = "Choose the opposite of each word:"
const synonym = "Choose the synonym of each word:"

const vocabulary = """
  Vocabulary quiz
  {opposite}
  1. hot a) cold b) warm c) wet
  2. big a) large b) small c) red
  {synonym}
  3. hot a) cold b) warm c) wet
  Choose the correct answer from a, b, c or d:
  4. The capital of Egypt is a) Cairo b) Giza
  Answers: 1-a 2-b 3-b 4-a
  """

test "the preview, the bank and its files have each question's task" {
  tab = open_pasted(vocabulary)
  tab.click(step("Passages"))
  expect lit(tab) == [opposite, synonym] and tally(tab) == ["4 ready"]
  expect banked(tab) == [
    "[{opposite}] hot = cold",
    "[{opposite}] big = small",
    "[{synonym}] hot = warm",
    "The capital of Egypt is = Cairo",
  ]
  tab.click("Bank")
  expect tab.texts(css("td:nth-child(3)")) == [opposite, opposite, synonym, ""]
  tab.click("Download CSV")
  rows = tab.downloads()[1].text().replace(`"`, "").lines().map(row => Text(row))
  expect rows.map(row => Text(row.split(',').list()[3]))
    == ["Task", opposite, opposite, synonym, ""]
}

test "a whole paper has a task once, over its questions in either order, with their numbers" {
  set_time_limit(120s)
  tab = open_pasted(vocabulary)
  tab.click("Papers")
  tab.type("Number of papers", "8")
  var orders = Set<Text>()
  for name in "ABCDEFGH".chars {
    tab.click(step("Paper {name}"))
    stems = tab.texts(css(".page .stem"))
    headings = tab.texts(css(".page .task", showing: "opposite"))
    first = [1, 2, 3].first_where(at => headings == ["For questions {at} and {at + 1}: {opposite}"])
      else panic("no heading has two numbers in a row: {headings.join("|")}")
    orders.add(stems[first - 1..=first].join(" "))
    expect tab.texts(css(".page .tasked", showing: "opposite"))[0].count("cold") == 1
    tab.click("Paper as text")
    expect tab.downloads().last()?.text().count("\n{headings[0]}\n\n{first}) ") == 1
  }

  expect orders == Set.of([Text("hot big"), Text("big hot")])
}

test "a paper of one question has that question's task, and no other" {
  set_time_limit(120s)
  tab = open_pasted(vocabulary)
  tab.click("Papers")
  tab.type("Questions on each", "1")
  for _ in 0..8 {
    expected: List<Text> = match tab.texts(css(".key .written"))[0] {
      "cold" | "small" => ["For question 1: {opposite}"]
      "warm" => ["For question 1: {synonym}"]
      else => []
    }

    expect tab.texts(css(".page .task")) == expected
    tab.click("Shuffle again")
  }
}

const odd_ones = """
  Circle the odd one out:
  1. a) apple b) banana c) car
  2. a) red b) dog c) blue
  Choose the correct answer:
  3. a) go b) went
  Answers: 1-c 2-b 3-a
  """

test "a question needs no words under a task" {
  tab = open_pasted(odd_ones)
  expect holds(tab) == ["No question text."]
  expect banked(tab) == ["[Circle the odd one out:]  = car", "[Circle the odd one out:]  = dog"]
}

test "the editor gives a question a task, or none" {
  tab = open_pasted(odd_ones)
  tab.click(step("Passages"))
  expect tab.is_visible("0 passages and 1 task found")
  click_in(tab, "3", "Task 1")
  expect tally(tab) == ["3 ready"] and tab.texts(css(".shared-task .badge")) == ["1", "2", "3"]
  click_in(tab, "1", "No task")
  expect holds(tab) == ["No question text."]
  expect banked(tab) == ["[Circle the odd one out:]  = dog", "[Circle the odd one out:]  = go"]
}

test "a question is held back if the task that she gave it is deleted, until she says otherwise" {
  tab = open_pasted("{opposite}\n1. hot a) x ✓ b) y")
  tab.click(step("Passages"))
  click_in(tab, "1", "Task 1")
  paste_over(tab, "1. hot a) x ✓ b) y")
  tab.click(step("Passages"))
  expect tab.texts(css(".hold strong")) == ["Task missing."]
  tab.click("No task")
  expect tally(tab) == ["1 ready"]
}

test "a question with no words reads the way that its options do" {
  tab = open_pasted("استخرج الكلمة المختلفة:\n1. (تفاح - موز - قطار ✓)")
  expect tab.attribute(css(".preview p", showing: "موز"), "dir") == "rtl"
  tab.click("Papers")
  expect tab.attribute(css(".page .item"), "dir") == "rtl"
  expect tab.texts(css(".page .symbol")) == ["أ", "ب", "ج"]
}

test "statements are true or false, by their own marks, the key or the editor" {
  (arabic, english) = ("ضع علامة (✓) أو (✗):", "Mark each sentence true or false:")
  tab = open_pasted("""
    {arabic}
    ١- الشمس نجم. (✓)
    ٢- القمر كوكب. ( )
    ٣- الأرض ثابتة. (✓)
    {english}
    4. The Nile is in Asia. ( )
    5. Cairo is in Egypt.
    Answers:
    ٢- ✗
    ٣- خطأ
    4- F
    """)
  expect holds(tab) == ["Conflicting answers.", "No answer."]
  expect tab.texts(css(".results .task")) == [arabic, arabic, arabic, english, english]
  tab.click(css("[aria-label='Question 5'] button", showing: "True"))
  expect banked(tab) == [
    "[{arabic}] الشمس نجم. = صح",
    "[{arabic}] القمر كوكب. = خطأ",
    "[{english}] The Nile is in Asia. = False",
    "[{english}] Cairo is in Egypt. = True",
  ]
  tab.click("Papers")
  for name in ["Paper A", "Paper B", "Paper C"] {
    tab.click(step(name))
    expect tab.texts(css(".page .item li:first-child .written")).sorted()
      == ["True", "True", "صح", "صح"]
    expect tab.texts(css(".page .item")).all(text => not text.contains("✓") and not text.has('('))
  }
}

test "a task may name its questions, or need a passage" {
  tab = open_pasted("""
    For questions 1-2, choose the word closest in meaning.
    1. rapid a) fast b) slow
    2. huge a) big b) tiny
    3. The capital of Egypt is a) Cairo b) Giza
    Find the meaning of each word in the passage:
    4. bank a) shore b) money
    Answers: 1-a 2-a 3-a 4-a
    """)
  expect holds(tab) == ["Passage missing."]
  expect banked(tab) == [
    "[choose the word closest in meaning.] rapid = fast",
    "[choose the word closest in meaning.] huge = big",
    "The capital of Egypt is = Cairo",
  ]
}

test "“س٢:” heads a section, sets its task and is named by the key" {
  tab = open_pasted("""
    س١: اختر الإجابة الصحيحة مما بين القوسين:
    ١- عاصمة مصر ...... (القاهرة – الجيزة – طنطا)
    س٢: قرب الأعداد الآتية لأقرب عشرة:
    ١) ٤٧
    أ) ٤٠ ب) ٥٠
    ٢) ١٢٣
    أ) ١٢٠ ب) ١٣٠
    الإجابات
    س١: ١- القاهرة
    س٢: ١- ب ٢- أ
    """)
  task = "قرب الأعداد الآتية لأقرب عشرة:"
  expect tally(tab) == ["3 ready"]
  expect banked(tab) == ["عاصمة مصر ...... = القاهرة", "[{task}] ٤٧ = ٥٠", "[{task}] ١٢٣ = ١٢٠"]
  tab.click("Papers")
  expect tab.attribute(css(".page .task"), "dir") == "rtl"
  expect tab.texts(css(".page .task"))[0].trim_suffix(task) is "للسؤالين ١ و٢: " | "للسؤالين ٢ و٣: "
}

test "a question may have both a passage and a task" {
  passage = "Mona lives in Aswan. She walks to school every day."
  meaning = "Choose the meaning of each word:"
  tab = open_pasted("""
    Question 1: Read the passage and answer:
    {passage}
    {meaning}
    1. walks a) goes on foot b) runs
    Answer the questions:
    2. Where does Mona live? a) Aswan b) Tanta
    Question 2: {opposite}
    3. big a) large b) small
    Answers: 1-a 2-a 3-b
    """)
  expect tally(tab) == ["3 ready"]
  expect banked(tab) == [
    "<{passage}> [{meaning}] walks = goes on foot",
    "<{passage}> Where does Mona live? = Aswan",
    "[{opposite}] big = small",
  ]
  tab.click("Papers")
  number = tab.texts(css(".page .boxed .numeral"))[0]
  expect tab.texts(css(".page .boxed :is(.passage p, .task, .stem)"))
    == [passage, "For question {number}: {meaning}", "walks", "Where does Mona live?"]
}

test "“Question 1:” with its own options is a question, and sets no task" {
  tab = open_pasted("""
    Question 1: Choose the opposite of "hot":
    a) cold b) warm
    س٢: أين يقع السد العالي؟
    أ) أسوان ب) قنا
    Question 3: Where is Cairo?
    a) Sudan b) Egypt
    Answers: 1-a 2-أ 3-b
    """)
  expect tally(tab) == ["3 ready"]
  expect banked(tab) == [
    `Choose the opposite of "hot": = cold`,
    "أين يقع السد العالي؟ = أسوان",
    "Where is Cairo? = Egypt",
  ]
}

test "a task's boundary is added, moved and removed like any other" {
  tab = open_pasted("Quiz on opposites\n1. hot a) cold ✓ b) warm")
  tab.click(word("on"))
  tab.click("Task")
  expect tab.texts(css(".results .task")) == ["on opposites"]
  tab.press("right")
  expect tab.texts(css(".results .task")) == ["opposites"]
  tab.press("delete")
  expect tab.count(css(".results .task")) == 0 and tally(tab) == ["1 ready"]
}

// The rulings as the page saved them before there were tasks, with "wet" chosen for "hot".
fn wet_chosen(question: Size) -> Text {
  "[[{question},"
    + `{"choice":{"stem":"hot","answer":"wet"},"passage":"automatic","is_pinned":false}]]`
}

test "an older choice stands when its question gains a task, but not when that task changes" {
  tab = open_saved(:no_flags, vocabulary, rulings: wet_chosen(8))
  expect tally(tab) == ["4 ready"] and banked(tab)[0] == "[{opposite}] hot = wet"
  paste_over(tab, vocabulary.replace("opposite", "rhyme"))
  expect holds(tab) == ["Changed since you chose."]
  tab.click("Undo")
  expect tally(tab) == ["4 ready"]
}

test "an older choice stands while its first task is typed in" {
  question = "1. hot a) cold ✓ b) wet"
  tab = open_saved(:no_flags, question, rulings: wet_chosen(0))
  tab.click(step("Text"))
  for typed in ["Find the", "Find the fe", "Find the feel:"] {
    tab.press_in("Worksheet text", "ctrl+a")
    tab.paste("Worksheet text", "{typed}\n{question}")
  }

  expect holds(tab).is_empty()
    and tab.texts(css(".answers [aria-pressed=true] .written")) == ["wet"]
  paste_over(tab, "Find the look:\n{question}")
  expect holds(tab) == ["Changed since you chose."]
}

test "a new choice is held back if its question gains, loses or changes its task" {
  tab = open_pasted(vocabulary)
  (question, answer, task) =
    each(("4", "Giza", "Task 1"), ("1", "wet", "No task"), ("1", "wet", "Task 2"))
  tab.click(step("Key"))
  click_in(tab, question, answer)
  tab.click(step("Passages"))
  click_in(tab, question, task)
  expect holds(tab) == ["Changed since you chose."]
  click_in(tab, question, answer)
  expect tab.count(css("[aria-label='Question {question}'] .hold")) == 0
}

const unmarked = """
  Words and their opposites
  1. hot a) cold b) warm
  2. big a) large b) small
  3. The capital of Egypt is a) Cairo b) Giza
  Answers: 1-a 3-a
  """

test "a task that the editor marked, and her rulings, outlast a reload and her typing" {
  set_time_limit(120s)
  task = "Words and their opposites"
  tab = open_pasted(unmarked)
  expect tab.count(css(".results .task")) == 0
  tab.click(word("Words"))
  tab.click("Task")
  expect tab.texts(css(".results .task")) == [task, task, task]
  tab.click(step("Passages"))
  click_in(tab, "3", "No task")
  tab.click(step("Key"))
  click_in(tab, "2", "small")
  tab.reload()
  expected: List<Text> = [
    "[{task}] hot = cold",
    "[{task}] big = small",
    "The capital of Egypt is = Cairo",
  ]
  expect banked(tab) == expected

  // She types the line first and Enter last, or the other way around, or pastes it.
  (first, ending) = each((1, ""), (0, "\n"), (6, "\n"))
  for size in first..=6 { paste_over(tab, "{"Week 2"[..size]}{ending}{unmarked}") }
  if ending.is_empty() { paste_over(tab, "Week 2\n{unmarked}") }
  expect banked(tab) == expected
  paste_over(tab, "Week 2\n{unmarked.replace("opposites", "synonyms")}")
  expect holds(tab) == ["Changed since you chose."]
  expect banked(tab) == ["[Words and their synonyms] hot = cold", expected[2]]
  tab.click("Undo")
  expect banked(tab) == expected
}

test "each line of a task is drawn in its own direction, and its numbers follow the first" {
  (arabic, english) = ("اختر معنى الكلمة من الجملة الآتية", "she walks to the old school every day")
  tab = open_pasted("{arabic}\n{english}\n1. walks a) x ✓ b) y\n2. old a) x b) y")
  tab.click("Bank")
  for place in ["td", ".held-back"] {
    if place == ".held-back" { tab.click("1 question is held back") }
    expect tab.texts(css("{place} p[dir=rtl]")) == [arabic]
    expect tab.texts(css("{place} p[dir=ltr]")) == [english]
  }

  tab.click("Papers")
  expect tab.texts(css(".page .task[dir=rtl] h3")) == ["للسؤال ١: {arabic}"]
  expect tab.texts(css(".page .task p[dir=ltr]")) == [english]
  tab.click("Paper as text")
  expect tab.downloads().last()?.text().contains("\nللسؤال ١: {arabic}\n{english}\n") == true
}
