// Worksheets whose passages have no heading, and begin with short lines.
import json
import test_tabs { css }
import ../reading/helpers as reading { place_of }
import ./helpers { banked, lit, one_ruling, open_pasted, open_saved, step, tally }

with test_tabs

const mark = "Read and write (T) or (F):"

const letter = """
  Dear Ali,
  How are you?
  I am writing to tell you about my holiday in Luxor. We visited the temples and sailed on the Nile. It was very hot but we had a lovely time.
  See you soon,
  Mona
  """

const holiday = """
  {mark}
  (4 marks)
  {letter}
  1. Mona went to Luxor. ( )
  2. It was cold. ( )
  Answers: 1-T 2-F
  """

test "a letter under a task is whole in the preview, the bank and its files" {
  tab = open_pasted(holiday)
  tab.click(step("Passages"))
  expect lit(tab) == [Text(mark)] + letter.lines().map(line => Text(line))
  expect banked(tab) == [
    "<{letter}> [{mark}] Mona went to Luxor. = True",
    "<{letter}> [{mark}] It was cold. = False",
  ]
  tab.click("Bank")
  tab.click("Download CSV")
  csv = tab.downloads()[1].text()
  expect (csv.count(letter), csv.count("Dear"), csv.count("marks")) == (2, 2, 0)
}

test "every paper has that letter once, and then its task" {
  tab = open_pasted(holiday)
  tab.click("Papers")
  for name in ["Paper A", "Paper B", "Paper C"] {
    tab.click(step(name))
    shown = tab.texts(css(".page .boxed .written")).join("\n")
    expect shown.contains("{letter}\n{mark}\nMona went to Luxor.") and shown.count("Dear") == 1
    tab.click("Paper as text")
    expect tab.downloads()
        .last()
        ?.text()
        .count(":\n{letter}\n\nFor questions 1 and 2: {mark}\n\n1) ")
      == 1
  }
}

test "an Arabic story keeps its first sentence" {
  task = "اقرأ ثم ضع علامة (✓) أو (✗):"
  story = """
    تعيش منى في أسوان.
    تذهب إلى المدرسة ماشية كل يوم مع أخيها علي.
    تحب منى العلوم والرياضيات كثيرًا وتريد أن تصبح طبيبة عندما تكبر.
    في المساء تساعد أمها في البيت.
    """
  tab = open_pasted("{task}\n{story}\n١- تعيش منى في طنطا. ( )\nالإجابات: ١- خطأ")
  expect banked(tab) == ["<{story}> [{task}] تعيش منى في طنطا. = خطأ"]
}

const zoo = "Last Friday Mona went to the zoo with her family. They saw lions, monkeys and "
  + "elephants. Mona liked the monkeys best because they were very funny."

test "a story keeps its title, and a dialogue its greetings" {
  dialogue = """
    Ali: Hello, Mona.
    Mona: Hello, Ali.
    Ali: Where did you go last weekend with your family?
    Mona: We went to Alexandria and swam in the sea all day.
    Ali: That sounds great!
    """
  tab = open_pasted("""
    Question One: {mark}
    A Day at the Zoo

    {zoo}
    1. Mona went to the zoo. ( )
    Question Two: Complete the following dialogue:
    {dialogue}
    2. Mona went to a) Alexandria b) Tanta
    Answers: 1-T 2-a
    """)
  expect banked(tab) == [
    "<A Day at the Zoo\n{zoo}> [{mark}] Mona went to the zoo. = True",
    "<{dialogue}> [Complete the following dialogue:] Mona went to = Alexandria",
  ]
}

const note = """
  Dear Ali,
  I went to Luxor.
  We visited the temples and sailed on the Nile with my father. It was very hot but we had a lovely time and took many photos.
  """

const writer = """
  Choose the correct answer:
  {note}
  1. The writer went to a) Luxor b) Tanta
  Answers: 1-a
  """

test "a letter is whole under an instruction that's no task" {
  expect banked(open_pasted(writer)) == ["<{note}> The writer went to = Luxor"]
}

test "a passage begins just under its section's heading" {
  omar = """
    Omar is ten.
    He likes football and plays it every day after school with his friends in the club near the river. He wants to be a famous player one day.
    """
  tab = open_pasted("""
    Section A: Vocabulary
    1. A cat is a) an animal b) a plant
    Section B: Reading
    {omar}
    2. How old is Omar? a) ten b) nine
    Answers: 1-a 2-a
    """)
  expect banked(tab) == ["A cat is = an animal", "<{omar}> How old is Omar? = ten"]
}

test "a task keeps the lines above a passage's own heading, and a text that's too short for one" {
  (parse, verse) = ("أعرب الكلمات الآتية:\nمن نص العلم والأخلاق", "العلم يرفع بيتًا لا عماد له")
  find = "Find each value:\nx = 3\ny = 4"
  tab = open_pasted("""
    السؤال الأول: {parse}
    قال الشاعر:
    {verse}
    ١- العلم أ) مبتدأ ب) خبر
    Question Two: {find}
    2. x + y a) 7 b) 12
    Answers: 1-a 2-a
    """)
  expect banked(tab) == ["<{verse}> [{parse}] العلم = مبتدأ", "[{find}] x + y = 7"]
}

test "a worksheet's title and a space for a name are no part of the passage under them" {
  tab = open_pasted("""
    Unit 3 Quiz
    Name: ........
    {zoo}
    1. Mona liked the a) monkeys b) lions
    Answers: 1-a
    """)
  expect banked(tab) == ["<{zoo}> Mona liked the = monkeys"]
}

test "a saved choice stands when its task's lines move into its passage" {
  seen = json.encode(Text("{mark}\nDear Ali,\nHow are you?"))
  choice = `{"stem":"Mona went to Luxor.","answer":"False","task":{"task":` + seen + `}}`
  tab = open_saved(:one_flag, holiday, rulings: one_ruling(place_of("1.", holiday), choice))
  expect tally(tab) == ["2 ready"]
  tab.reload()
  expect banked(tab) == [
    "<{letter}> [{mark}] Mona went to Luxor. = False",
    "<{letter}> [{mark}] It was cold. = False",
  ]
}

test "a saved attachment stands when its passage gains its opening" {
  attached = `{"to":` + "{place_of("We", writer)}" + `}`
  rulings = one_ruling(place_of("1.", writer), "null", passage: attached)
  tab = open_saved(:one_flag, writer, rulings: rulings)
  expect banked(tab) == ["<{note}> The writer went to = Luxor"]
}
