import json
import test_tabs { BrowserTab, becomes_true, css, open_tab }
import ../reading/worksheet { Choice, Worksheet }
import ./helpers { add_pasted, open_pasted, step, tally }

with test_tabs

const first = """
  Rivers, week 1
  1. The longest river in Africa is a) the Nile b) the Congo
  2. The capital of Egypt is a) Cairo b) Giza
  Answers: 1-a 2-a
  """

const second = """
  Rivers, revision
  1. The longest river in Africa is a) the Congo b) the Nile
  2. The capital of Egypt is a) Giza b) Cairo
  Answers: 1-a 2-b
  """

fn open_both() -> BrowserTab {
  tab = open_pasted(first)
  add_pasted(tab, second)
  tab
}

// The answers that the Bank screen lists.
fn answers_in_table(tab: BrowserTab) -> List<Text> {
  tab.click("Bank")
  tab.texts(css("td:nth-child(2) .written"))
}

test "two worksheets that give one question different answers have it held back in both" {
  tab = open_both()
  expect tally(tab) == ["1 ready", "1 held back"]
  expect answers_in_table(tab) == ["Cairo", "Cairo"]
  tab.click("Papers")
  expect tab.texts(css(".key .written")) == ["Cairo", "Cairo"]
  tab.click("Worksheets")
  expect tab.texts(css(".list .badge")) == ["1 ready", "1 held back", "1 ready", "1 held back"]
}

test "her choice frees its own copy, and the other if they then agree" {
  tab = open_both()
  (title, answers) = each(
    ("Rivers, revision", "the Nile|Cairo|the Nile|Cairo"),
    ("Rivers, week 1", "the Nile|Cairo|Cairo"),
  )
  tab.click("Worksheets")
  tab.click(title)
  tab.click(step("Key"))
  tab.click(css(".answers button", showing: "the Nile"))
  expect tally(tab) == ["2 ready"] and answers_in_table(tab).join("|") == answers
}

test "deleting a worksheet frees the copy in the other" {
  tab = open_both()
  tab.click("Worksheets")
  tab.click("Delete Rivers, revision")
  expect tab.texts(css(".list .badge")) == ["2 ready"]
    and answers_in_table(tab) == ["the Nile", "Cairo"]
}

test "the same words under different passages are different questions" {
  tab = open_pasted("""
    Passage 1:
    Mona lives in Aswan. She walks to school every day.
    1. Where does she live? a) Aswan b) Tanta

    Passage 2:
    Hoda lives in Tanta. She takes the bus to school.
    2. Where does she live? a) Aswan b) Tanta
    Answers: 1-a 2-b
    """)
  expect answers_in_table(tab) == ["Aswan", "Tanta"]
  tab.click("Papers")
  expect tab.texts(css(".page .passage .written")).sorted() == [
    "Hoda lives in Tanta. She takes the bus to school.",
    "Mona lives in Aswan. She walks to school every day.",
  ]
}

type Color = red | green

// A question that differs from the usual one in no way that counts, or in just one that does.
table Variant   | passage: Str              | stem: Str         | options: Str     | question: Int {
  usual         | ""                        | "Which is it?"    | "red green"      | 0
  reordered     | ""                        | "Which is it?"    | "green red"      | 0
  wrapped       | ""                        | "Which\nis it?"   | "red green"      | 0
  other_words   | ""                        | "Which isn't it?" | "red green"      | 1
  other_options | ""                        | "Which is it?"    | "red green blue" | 2
  under_passage | "Read the text:\nRain.\n" | "Which is it?"    | "red green"      | 3
}

data Drawn { variant: Variant, is_in_second: Bool, ticked: Color?, chosen: Color? }

fn Drawn.answer(self) -> Color? { @chosen else @ticked }

fn Drawn.text(self, number: Int) -> Text {
  var text = "Question One:\n{@variant.passage}{number}. {@variant.stem}\n"
  for at, option in @variant.options.words().list() {
    text.add("{["a", "b", "c"][at]}) {option}{if option == @ticked?.name { " ✓" } else { "" }}\n")
  }

  text
}

fn written(all: [Drawn]) -> Worksheet {
  var sheet = Worksheet(List.filled_by(all.size, at => all[at].text(at + 1)).join(""))
  for at, draft in sheet.layout().drafts() {
    answer = all[at].chosen?.name else continue
    sheet.rule(draft.start, ruling => ruling.choice = Choice { stem: draft.stem, answer })
  }

  sheet
}

fn check_bank(all: [Drawn]) {
  tab = open_tab("/")
  (one, two) = (all.filter(it => not it.is_in_second), all.filter(it => it.is_in_second))
  tab.store_file("worksheets/1", json.encode(written(one)).bytes)
  tab.store_file("worksheets/2", json.encode(written(two)).bytes)
  tab.reload()
  expected = (one + two).filter_map(drawn => {
    answer = try drawn.answer()
    is_disputed = all.any(other => {
      other.variant.question == drawn.variant.question and (other.answer() else answer) != answer
    })

    if is_disputed and drawn.chosen is none { none } else { Text(answer.name) }
  })

  expect answers_in_table(tab) == expected
}

type FewDrawn = List<Drawn> where it.size <= 5

test "a question is in the bank if no copy has another answer, or if she chose its own" (
  all: FewDrawn,
) {
  check_bank(all)
}

test "only the same words, passage and options make a copy, in one worksheet or two" {
  check_bank([
    Drawn { variant: :usual, is_in_second: false, ticked: :red, chosen: none },
    Drawn {
      variant: Variant.all[each(0..Variant.all.size)],
      is_in_second: each(false, true),
      ticked: :green,
      chosen: none,
    },
  ])
}

test "each copy shows where the other is and its answer, and leads there" {
  tab = open_both()
  tab.click(step("Key"))
  (in_first, in_second) = (
    "The same question in Rivers, week 1, no. 1 has the answer the Nile",
    "The same question in Rivers, revision, no. 1 has the answer the Congo",
  )
  expect tab.texts(css(".hold strong")) == ["Conflicting answers."]
  expect tab.texts(css(".rival")) == [in_first]
  tab.click(css(".rival a"))
  expect tab.value("Worksheet title") == "Rivers, week 1"
    and tab.texts(css(".rival")) == [in_second]
  tab.click("Bank")
  tab.click("2 questions are held back")
  expect tab.texts(css(".rival")) == [in_second, in_first]
}

test "mending a key frees both copies, and undoing that holds them back again" {
  tab = open_both()
  tab.click(step("Text"))
  tab.type("Worksheet text", second.replace("1-a", "1-b"))
  expect tally(tab) == ["2 ready"]
  tab.click("Undo")
  expect tally(tab) == ["1 ready", "1 held back"]
  tab.click("Redo")
  expect answers_in_table(tab) == ["the Nile", "Cairo", "the Nile", "Cairo"]
}

test "a choice in another tab frees the copy in this one" {
  tab = open_both()
  other = open_tab(tab.address())
  tab.click("Bank")
  other.click(step("Key"))
  other.click(css(".answers button", showing: "the Nile"))
  expect becomes_true(5s, () => tab.is_visible("4 questions are ready. A download has them all."))
}

test "a question with many copies lists five, and counts the rest" {
  others = [2, 3, 4, 5, 6, 7, 8].map(number => "\n{number}. Why? a) x b) y ✓").join("")
  tab = open_pasted("Quiz\n1. Why? a) x ✓ b) y{others}")
  tab.click(step("Key"))
  expect tab.texts(css("[aria-label='Question 1'] .rival"))[4..]
    == ["The same question in Quiz, no. 6 has the answer y", "And 2 more with another answer"]
}
