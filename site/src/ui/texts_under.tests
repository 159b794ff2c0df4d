// Worksheets that have a text between an instruction and its questions.
import test_tabs { css }
import ./helpers {
  banked, click_in, holds, lit, one_ruling, open_pasted, open_saved, paste_over, step, tally,
}

with test_tabs

const extract = "استخرج من الجملة الآتية:"
const sentence = "ذهب الطالب النشيط إلى المدرسة مبكرًا."

const parsing = """
  {extract}
  {sentence}
  ١- الفاعل أ) الطالب ب) المدرسة
  ٢- النعت أ) مبكرًا ب) النشيط
  الإجابات: ١-أ ٢-ب
  """

test "a sentence under a task is in the preview, the bank and its files" {
  tab = open_pasted(parsing)
  tab.click(step("Passages"))
  expect lit(tab) == [extract, sentence]
  task = "{extract}\n{sentence}"
  expect banked(tab) == ["[{task}] الفاعل = الطالب", "[{task}] النعت = النشيط"]
  tab.click("Bank")
  tab.click("Download CSV")
  expect tab.downloads()[1].text().count(`,"` + task + `",`) == 2
}

test "every paper has that sentence once, under its task and above the questions" {
  tab = open_pasted(parsing)
  tab.click("Papers")
  (length, numbers) = each((2, "للسؤالين ١ و٢:"), (1, "للسؤال ١:"))
  tab.type("Questions on each", "{length}")
  for name in ["Paper A", "Paper B", "Paper C"] {
    tab.click(step(name))
    shown = tab.texts(css(".page :is(.task, .stem) .written"))
    expect shown.size == 2 + length and shown[..2] == [extract, sentence]
    tab.click("Paper as text")
    expect tab.downloads().last()?.text().count("\n{numbers} {extract}\n{sentence}\n\n١) ") == 1
  }
}

const use_data = "Use the following data to answer:"

const statistics = """
  {use_data}
  (4 marks)
  3, 5, 7, 7, 9
  1. The mode is a) 7 b) 5
  2. The range is a) 6 b) 9
  {use_data}
  2, 5, 5, 7, 8
  3. The mode is a) 7 b) 5
  Answers: 1-a 2-a 3-b
  """

test "tasks with different data are different tasks, and their marks are left out" {
  tab = open_pasted(statistics)
  (first, second) = ("{use_data}\n3, 5, 7, 7, 9", "{use_data}\n2, 5, 5, 7, 8")
  expect banked(tab)
    == ["[{first}] The mode is = 7", "[{first}] The range is = 6", "[{second}] The mode is = 5"]
  tab.click("Papers")
  runs = ["3, 5, 7, 7, 9", "2, 5, 5, 7, 8"].map(row => tab.texts(css(".tasked", showing: row))[0])
  expect runs.map(run => (run.count(use_data), run.count("mode"), run.count("range")))
    == [(1, 1, 1), (1, 1, 0)]
}

const short_story = "Mona lives in Aswan. She walks to school every day."

test "a short story is part of its task, and counts as the passage that the task mentions" {
  english = "Read and write (T) or (F):\n{short_story}"
  arabic = "استخرج من الفقرة الآتية:\nالعلم يرفع الأمم، والجهل يهدمها."
  tab = open_pasted("""
    {english}
    1. Mona walks to school. ( )
    2. Mona lives in Tanta. ( )
    {arabic}
    ٣- فعل مضارع أ) يرفع ب) الأمم
    Answers: 1-T 2-F 3-أ
    """)
  expect banked(tab) == [
    "[{english}] Mona walks to school. = True",
    "[{english}] Mona lives in Tanta. = False",
    "[{arabic}] فعل مضارع = يرفع",
  ]
}

const story = "Mona lives in Aswan with her family. She walks to school every day with her brother "
  + "Ali. She likes science and maths, and she wants to be a doctor."

test "a passage or a verse under a task doesn't end it" {
  (meaning, parse) = ("Choose the meaning of each word:", "أعرب الكلمات الآتية:")
  verse = "العلم يرفع بيتًا لا عماد له"
  tab = open_pasted("""
    {meaning}
    {story}
    1. walks a) goes on foot b) runs
    {parse}
    قال الشاعر:
    {verse}
    ٢- العلم أ) مبتدأ ب) خبر
    Answers: 1-a 2-أ
    """)
  expect banked(tab)
    == ["<{story}> [{meaning}] walks = goes on foot", "<{verse}> [{parse}] العلم = مبتدأ"]
  tab.click("Papers")
  expect tab.texts(css(".page .boxed", showing: "walks"))[0].contains(meaning)
}

test "statements get true and false from a task that's above their passage" {
  task = "Read and write T (True) or F (False):"
  tab = open_pasted("""
    {task}
    {story}
    1. Mona walks to school. ( )
    2. Mona hates science. ( )
    Answers: 1-T 2-F
    """)
  expect banked(tab) == [
    "<{story}> [{task}] Mona walks to school. = True",
    "<{story}> [{task}] Mona hates science. = False",
  ]
}

test "a short text under “Read and choose:” is a passage, and without one the questions are ready" {
  read = each("Read and choose:", "اقرأ ثم اختر:")
  tab = open_pasted("""
    Question One: {read}
    {short_story}
    1. Mona lives in a) Aswan b) Tanta
    Question Two: {read}
    2. A cat is a) an animal b) a plant
    Answers: 1-a 2-a
    """)
  expect banked(tab) == ["<{short_story}> Mona lives in = Aswan", "A cat is = an animal"]
}

test "a question with no number keeps its own words" {
  task = "Choose the opposite of each word:"
  tab = open_pasted("{task}\nhot\na) cold ✓ b) warm\nbig\na) large b) small ✓")
  expect banked(tab) == ["[{task}] hot = cold", "[{task}] big = small"]
}

test "an older choice stands when its task gains a sentence, but not when that sentence changes" {
  choice = `{"stem":"الفاعل","answer":"المدرسة","task":{"task":"استخرج من الجملة الآتية:"}}`
  tab = open_saved(:no_flags, parsing, rulings: one_ruling(10, choice))
  expect tally(tab) == ["2 ready"] and banked(tab)[0] == "[{extract}\n{sentence}] الفاعل = المدرسة"
  paste_over(tab, parsing.replace("ذهب", "عاد"))
  expect holds(tab) == ["Changed since you chose."]
  tab.reload()
  expect holds(tab) == ["Changed since you chose."]
}

test "a new choice is held back when a line is added under its task, even after a reload" {
  question = "1. The mode is a) 7 b) 5"
  tab = open_pasted("{use_data}\n{question}")
  tab.click(step("Key"))
  click_in(tab, "1", "7")
  paste_over(tab, "{use_data}\n5, 5, 7\n{question}")
  tab.reload()
  expect holds(tab) == ["Changed since you chose."]
}

test "an older choice stands when its question gains the task above its passage" {
  text = "Choose the meaning:\n{story}\n1. walks a) goes ✓ b) runs"
  choice = `{"stem":"walks","answer":"runs","task":"no_task"}`
  tab = open_saved(:no_flags, text, rulings: one_ruling(32, choice))
  expect banked(tab) == ["<{story}> [Choose the meaning:] walks = runs"]
}
