// Papers whose right answers are spread evenly over the letters.
import test_tabs { BrowserTab, css }
import ./helpers { keyed_answers, open_pasted, step }

with test_tabs

const spread_box = "Spread the answers evenly"

const eight = """
  1. The capital of Egypt is a) Cairo b) Tanta c) Qena d) Suez
  2. A cat is a) an animal b) a plant c) a stone d) a colour
  3. Ice is a) cold b) hot c) warm d) dry
  4. We see with our a) eyes b) ears c) hands d) feet
  5. A week has a) seven days b) five days c) ten days d) two days
  6. Bees make a) honey b) milk c) bread d) tea
  7. The Nile is a a) river b) sea c) lake d) hill
  8. Grass is a) green b) blue c) red d) black
  Answers: 1-a 2-a 3-a 4-a 5-a 6-a 7-a 8-a
  """

fn open_spread(text: Str) -> BrowserTab {
  tab = open_pasted(text)
  tab.click("Papers")
  tab.click(spread_box)
  tab.type("Number of papers", "26")
  tab
}

// What `read` finds on each paper of the set.
fn on_each_paper<T>(tab: BrowserTab, read: fn() -> T) -> List<T> {
  var found = List<T>()
  for name in tab.texts(css("[role=tab]")) {
    tab.click(step(name))
    found.push(read())
  }

  found
}

fn letters(tab: BrowserTab) -> List<Text> { tab.texts(css(".key .symbol")) }

// The key's letters for the questions that have these answers.
fn letters_of(tab: BrowserTab, answers: [Str]) -> Text {
  (keyed, row) = (keyed_answers(tab), letters(tab))
  answers
    .map(answer => row[keyed.find(answer) else panic("no letter means {answer}")])
    .sorted()
    .join("")
}

fn codes(tab: BrowserTab) -> List<Text> {
  on_each_paper(tab, () => {
    [on_paper, on_key] = tab.texts(css(".stamp small")) else panic("each has one stamp")
    expect on_paper == on_key
    Text(on_paper.trim_prefix("Code "))
  })
}

test "every key has each letter twice, in no fixed pattern, and is right" {
  tab = open_spread(eight)
  if each(false, true) { tab.click("Shuffle again") }
  rows = on_each_paper(tab, () => {
    expect letters(tab).sorted().join("") == "aabbccdd"
    expect keyed_answers(tab).sorted()
      == ["Cairo", "an animal", "cold", "eyes", "green", "honey", "river", "seven days"]
    letters(tab)
  })

  expect rows.size == 26 and Set.of(rows).size > 1 and rows.any(row => row[..4] != row[4..])
}

test "a shorter paper counts only its own questions, and any letters may get one more" {
  tab = open_spread(eight)
  tab.type("Questions on each", "6")
  doubled = on_each_paper(tab, () => {
    counts = ["a", "b", "c", "d"].map(letter => letters(tab).count(it => it == letter))
    expect counts.sorted() == [1, 1, 2, 2]
    counts
  })

  expect Set.of(doubled).size > 1
}

test "a letter means a place, and each question keeps its own kind of letters" {
  tab = open_spread("""
    1. Ice is a) cold b) hot c) warm d) dry
    2. Bees make A) honey B) milk C) bread D) tea
    ٣- عاصمة مصر أ) القاهرة ب) طنطا ج) قنا د) السويس
    ٤- جمع قلم أ) أقلام ب) قلمان ج) قلمين د) قلمات
    Answers: 1-a 2-a 3-a 4-a
    """)
  kinds = [("cold", "a b c d"), ("honey", "A B C D"), ("القاهرة", "أ ب ج د"), ("أقلام", "أ ب ج د")]
  places = on_each_paper(tab, () => {
    kinds.map(((answer, kind)) => kind.split(' ').list().find(letters_of(tab, [answer])) else -1)
  })

  expect places.all(row => row.sorted() == [0, 1, 2, 3])
}

test "questions are counted with those that have as many options" {
  tab = open_spread("""
    1. Ice is a) cold b) hot c) warm
    2. Bees make a) honey b) milk c) bread
    3. Grass is a) green b) blue c) red
    4. The Nile is a a) river b) sea c) lake d) hill
    5. We see with our a) eyes b) ears c) hands d) feet
    6. A cat is a) an animal b) a plant c) a stone d) a colour
    7. The capital of Egypt is a) Cairo b) Tanta c) Qena d) Suez
    Answers: 1-a 2-a 3-a 4-a 5-a 6-a 7-a
    """)
  expect on_each_paper(tab, () => letters_of(tab, ["cold", "honey", "green"]))
    == List.filled(26, Text("abc"))
  expect on_each_paper(tab, () => letters_of(tab, ["river", "eyes", "an animal", "Cairo"]))
    == List.filled(26, Text("abcd"))
}

test "a question that's held back isn't counted, and the rest stay under their passage and task" {
  tab = open_spread("""
    Read the passage, then answer questions 1-2:
    Mona lives in Aswan. She walks to school.
    1. Mona lives in a) Aswan b) Tanta c) Giza d) Suez
    2. She goes to school a) on foot b) by bus c) by car d) by boat
    Choose the opposite of each word:
    3. big a) small b) huge c) tall d) wide
    4. hot a) cold b) warm c) dry d) red
    5. old a) new b) grey c) slow d) weak
    Answers: 1-a 2-a 3-a 4-a
    """)
  expect on_each_paper(tab, () => letters(tab).sorted().join("")) == List.filled(26, Text("abcd"))
  outline = css(".paper .passage, .paper .task, .paper .stem")
  ticked = on_each_paper(tab, () => tab.texts(outline))
  tab.click(spread_box)
  expect ticked.all(lines => lines.size == 6)
  expect on_each_paper(tab, () => tab.texts(outline)) == ticked
}

test "true or false and “all of the above” keep their order, and the others make up for them" {
  tab = open_spread("""
    1. Which is a metal? a) iron b) tin c) gold d) All of the above
    2. Ice is a) cold b) hot c) warm d) dry
    3. Bees make a) honey b) milk c) bread d) tea
    4. Grass is a) green b) blue c) red d) black
    5. The Nile is a a) river b) sea
    Write true or false:
    6. The sun is a star.
    Answers: 1-d 2-a 3-a 4-a 5-a 6-T
    """)
  rows = on_each_paper(tab, () => {
    options = tab.texts(css(".item li .written")).join("|")
    expect options.contains("iron|tin|gold|All of the above") and options.contains("True|False")
    "{letters_of(tab, ["cold", "honey", "green"])} {letters_of(tab, ["river"])}"
  })

  expect rows == List.filled(26, Text("abc b"))
}

fn bank_files(tab: BrowserTab) -> List<Text> {
  tab.click("Bank")
  tab.click("Download JSON")
  tab.click("Download CSV")
  tab.click("Papers")
  tab.downloads().reversed()[..2].map(file => file.text())
}

test "the box is saved, and clearing it brings the printed papers back" {
  tab = open_pasted(eight)
  files = bank_files(tab)
  plain_letters = letters(tab)
  plain = codes(tab)
  expect not tab.is_checked(spread_box) and plain[..2] == ["4024", "9534"]

  tab.click(spread_box)
  spread = codes(tab)
  tab.click(step("Paper A"))
  expect letters(tab) != plain_letters and spread[0] != plain[0]

  tab.reload()
  expect tab.is_checked(spread_box) and codes(tab) == spread
  tab.type("Number of papers", "5")
  expect codes(tab)[..3] == spread and bank_files(tab) == files

  tab.click(spread_box)
  expect codes(tab)[..3] == plain and bank_files(tab) == files
}

test "the downloads and the printouts have the letters that the screen has" {
  tab = open_spread(eight)
  tab.type("Number of papers", "2")
  rows = on_each_paper(tab, () => letters(tab))
  options = on_each_paper(tab, () => tab.texts(css(".item li .written")))
  tab.click("Paper as text")
  tab.click("Key as text")
  [paper_file, key_file] = tab.downloads().map(file => file.text()) else panic("there are two")
  stamp = "Paper B, code {codes(tab)[1]}"
  expect paper_file.contains(stamp) and key_file.contains(stamp)
  for at, answer in keyed_answers(tab) {
    expect paper_file.contains("\n{rows[1][at]}) {answer}\n")
    expect key_file.contains("\n{at + 1}- {rows[1][at]}) {answer}\n")
  }

  tab.click("Print keys")
  tab.set_printing(true)
  expect letters(tab) == rows[0] + rows[1]
  tab.set_printing(false)
  tab.click("Print papers")
  tab.set_printing(true)
  expect tab.texts(css(".item li .written")) == options[0] + options[1]
}

test "settings from before there was a box open with it clear, and with the same papers" {
  tab = open_pasted(eight)
  tab.click("Worksheets")
  tab.click("Mixed revision")
  sample = tab.address().cut_text("sheet=").1?.cut('&').0 else panic("its address names it")
  older = `{"title":"March","count":4,"length":6,"seed":1625858569,"left_out":["ID"]}`
  tab.store(:unsent, "papers", older.replace("ID", sample))
  tab.click("Papers")
  tab.reload()
  expect not tab.is_checked(spread_box) and tab.value("Title") == "March"
  expect tab.is_visible("4 papers") and tab.is_visible("6 of 8 questions")
  expect not tab.is_checked("مراجعة شهر مارس – Prep 1 Revision")
  expect codes(tab) == ["1059", "6392", "2714", "0578"]
}
