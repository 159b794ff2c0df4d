import test_tabs { BrowserTab, css, open_tab }
import ../reading/fixtures { science }
import ./helpers { add_pasted, download, keyed_answers, open_pasted, open_sample, step }

with test_tabs

fn open_papers() -> BrowserTab {
  tab = open_sample()
  tab.click("Papers")
  tab
}

test "each paper's key points to the right answers on that paper" {
  tab = open_papers()
  var codes = Set<Text>()
  for name in ["Paper A", "Paper B", "Paper C"] {
    tab.click(step(name))
    expect keyed_answers(tab) == tab.texts(css(".key .written"))
    expect keyed_answers(tab).sorted()
      == ["Both a and b", "at sunset", "أ و ب معًا", "أسوان", "البحر المتوسط", "الجمالية", "١٩٨٨"]
    expect tab.texts(css(".item .numeral")) == tab.texts(css(".key .numeral"))
    for code in tab.texts(css(".stamp small")) { codes.add(code) }
  }

  expect codes.size == 3 and tab.is_visible("3 questions are held back")
}

test "a passage is shown once, with its own questions" {
  tab = open_papers()
  [section] = tab.texts(css(".section", showing: "Every Friday")) else panic("it's printed once")
  expect section.contains("When do they leave?") and section.contains("Why do they leave then?")
  expect section.count("?") == 2 and not section.contains("؟")
}

test "the papers stay the same until they're shuffled again" {
  tab = open_papers()
  first = tab.texts(css(".item"))
  tab.click("Shuffle again")
  second = tab.texts(css(".item"))
  tab.reload()
  expect second != first and tab.texts(css(".item")) == second
}

test "there can be fewer papers than the one that's showing, and shorter ones" {
  tab = open_papers()
  tab.click(step("Paper C"))
  tab.type("Number of papers", "2")
  tab.type("Questions on each", "3")
  expect tab.texts(css(".stamp strong")) == ["Paper A", "Paper A"]
  expect tab.is_visible("3 of 7 questions") and keyed_answers(tab).size == 3
}

test "the downloads are of the paper that's showing" {
  tab = open_papers()
  tab.click(step("Paper B"))
  tab.click("Paper as text")
  tab.click("Key as text")
  [paper_file, key_file] = tab.downloads() else panic("two were downloaded")
  stamp = "Paper B, {tab.texts(css(".stamp small"))[0].lower_ascii()}"
  expect paper_file.text().contains(stamp) and not paper_file.text().contains("Answer key")
  expect key_file.text().starts_with("Answer key ({stamp})")
}

// The headings of the sheets that the printer would get.
fn printed(tab: BrowserTab) -> List<Text> {
  tab.set_printing(true)
  headings = tab.texts(css("h2"))
  tab.set_printing(false)
  headings
}

test "keys are printed apart from the papers, and only when they're asked for" {
  tab = open_papers()
  tab.type("Title", "March")
  tab.click("Print keys")
  expect printed(tab) == ["Answer key", "Answer key", "Answer key"]
  expect printed(tab) == ["March", "March", "March"]
}

test "with no worksheet ticked, there's nothing to print" {
  tab = open_papers()
  tab.click(css("fieldset input[type=checkbox]"))
  expect tab.has_text(css(".empty"), "nothing to shuffle") and tab.is_disabled("Print papers")
  expect open_tab("/?screen=papers", browser: "new").is_disabled("Print keys")
}

test "each passage's heading has the numbers of the questions under it" {
  asked = "? a) x* b) y"
  tab = open_pasted(
    "Passage: Rain.\n1. A{asked}\n2. B{asked}\nPassage: Sun.\n3. C{asked}\n4. D{asked}"
  )
  tab.click("Papers")
  expect tab.texts(css("h3")) == [
    "Read the passage, then answer questions 1 and 2:",
    "Read the passage, then answer questions 3 and 4:",
  ]
}

test "each question runs in its own direction" {
  tab = open_papers()
  expect tab.attribute(css(".item", showing: "Nobel"), "dir") == "rtl"
  expect tab.attribute(css(".item", showing: "When do they"), "dir") == "ltr"
}

test "an order that the editor pinned is kept on every paper" {
  tab = open_pasted("1. How many? a) few b) some* c) many d) lots")
  tab.click(step("Options"))
  tab.click("Keep this order in question 1")
  tab.click("Papers")
  for name in ["Paper A", "Paper B", "Paper C"] {
    tab.click(step(name))
    expect tab.texts(css(".item li .written")) == ["few", "some", "many", "lots"]
  }
}

test "a school exam reaches the bank and the papers with its passage, its order and no ticks" {
  tab = open_pasted("""
    Question One: Read the passage, then answer:
    Mona lives in Aswan.
    1. Where is Mona? a) Cairo b) Aswan (✓) c) Suez
    السؤال الثاني: اختر الإجابة الصحيحة:
    ٢- من فروع النيل:
    أ) رشيد ب) دمياط ج) جميع ماذكر √
    س٣: ناتج ١+٢؟
    (١) ٣ (٢) ١ (٣) ٢
    Answers: 1-b 2-c 3-3
    """)
  tab.click("Bank")
  expect tab.texts(css("td:nth-child(2) .written")) == ["Aswan", "جميع ماذكر"]
  expect tab.texts(css("td .badge")) == ["Passage", "Fixed order"]
  tab.click("1 question is held back")
  expect tab.texts(css(".held-back a")) == ["Conflicting answers"]
  tab.click("Papers")
  for name in ["Paper A", "Paper B", "Paper C"] {
    tab.click(step(name))
    options = tab.texts(css(".item li .written"))
    expect options.sorted() == ["Aswan", "Cairo", "Suez", "جميع ماذكر", "دمياط", "رشيد"]
    expect options.join("|").contains("رشيد|دمياط|جميع ماذكر")
    expect keyed_answers(tab).sorted() == ["Aswan", "جميع ماذكر"]
    [section] = tab.texts(css(".section", showing: "Mona lives")) else panic("it's printed once")
    expect section.contains("Where is Mona?") and not section.contains("النيل")
  }
}

test "every paper has the questions of a passage's subheadings under it, in the tutor's order" {
  passage = "خرج سامي مع أبيه إلى السوق صباح الجمعة، ثم عاد إلى البيت."
  exam = """
    السؤال الأول: اقرأ القطعة التالية ثم أجب:
    {passage}

    أولًا: اختر الإجابة الصحيحة:
    ١- متى خرج سامي؟
    أ) الخميس ب) الجمعة ج) السبت

    ثانيًا: اختر التكملة المناسبة:
    ٢- عاد سامي إلى ......
    أ) المدرسة ب) النادي ج) البيت

    السؤال الثاني: اختر الإجابة الصحيحة:
    ٣- الفاعل دائمًا ......
    أ) مرفوع ب) منصوب ج) مجرور
    الإجابات: ١-ب ٢-ج ٣-أ
    """
  tab = open_pasted(exam.replace("\n\n", each("\n\n", "\n")))
  tab.click("Papers")
  for name in ["Paper A", "Paper B", "Paper C"] {
    tab.click(step(name))
    expect keyed_answers(tab).sorted() == ["البيت", "الجمعة", "مرفوع"]
    [section] = tab.texts(css(".section", showing: passage)) else panic("it's printed once")
    from_first = section.cut_text(passage).1?.cut_text("متى خرج سامي؟").1
    expect from_first?.contains("عاد سامي إلى") == true
    expect not section.contains("اختر") and not section.contains("الفاعل")
  }
}

test "true or false waits for an answer and keeps its marks, and a star is left off the papers" {
  tab = open_pasted("""
    ١- القمر نجم.
    أ) صح (√) ب) خطأ (×)
    2. The sun is a planet.
    a) True ✓ b) False ✗
    3. Capital of Sudan?
    a) Juba b) Khartoum * c) Cairo
    Answers: 1-b
    """)
  tab.click("Bank")
  expect tab.texts(css("td:nth-child(2) .written")) == ["خطأ (×)", "Khartoum"]
  tab.click("1 question is held back")
  expect tab.texts(css(".held-back a")) == ["No answer"]
  tab.click("Papers")
  for name in ["Paper A", "Paper B", "Paper C"] {
    tab.click(step(name))
    expect tab.texts(css(".item li .written")).sorted()
      == ["Cairo", "Juba", "Khartoum", "خطأ (×)", "صح (√)"]
    expect keyed_answers(tab).sorted() == ["Khartoum", "خطأ (×)"]
  }
}

const science_key = "Answer key (Paper A, code 4817)\n1- b) hot\n2- b) cold\n3- a) white\n"

const maths = """
  Maths
  1. Two and two make a) four b) five
  2. Half of six is a) two b) three
  Answers: 1-a 2-b
  """

test "a paper's files are named by its code, which no title changes" {
  tab = open_pasted(science)
  tab.click("Papers")
  (name, paper) = download(tab, "Paper as text")
  expect name == "paper-A-4817.txt" and paper.starts_with("Practice paper\n")
  expect download(tab, "Key as text") == ("paper-A-4817-key.txt", science_key)
  tab.back()
  tab.type("Worksheet title", "Week 3")
  tab.click("Papers")
  tab.type("Title", "March")
  expect download(tab, "Paper as text") == (name, paper.replace("Practice paper", "March"))
  expect download(tab, "Key as text") == ("paper-A-4817-key.txt", science_key)
}

test "a paper grows with the bank only if it had every question" {
  (lengths, shown) = each(("2", "2 of 5 questions"), ("2 3", "5 of 5 questions"))
  tab = open_pasted(science)
  tab.click("Papers")
  for length in lengths.words() { tab.type("Questions on each", length) }
  add_pasted(tab, maths)
  tab.click("Papers")
  expect tab.is_visible(shown)
}

test "an unticked worksheet stays off the papers after a reload, and stays in the bank" {
  tab = open_pasted(science)
  tab.click("Papers")
  paper = download(tab, "Paper as text")
  add_pasted(tab, maths)
  tab.click("Papers")
  tab.click("Maths")
  tab.reload()
  expect download(tab, "Paper as text") == paper and paper.0 == "paper-A-4817.txt"
  expect download(tab, "Key as text").1 == science_key
  tab.click("Bank")
  expect download(tab, "Download CSV").1.lines().size == 1 + 5
}
