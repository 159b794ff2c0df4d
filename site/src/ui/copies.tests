import test_tabs { BrowserTab, css }
import ./helpers { open_pasted, step, tally }

with test_tabs

const first = """
  Rivers, week 1
  1. The longest river in Africa is a) the Nile b) the Congo
  2. The capital of Egypt is a) Cairo b) Giza
  Answers: 1-a 2-a
  """

const second = """
  Rivers, revision
  1. The longest river in Africa is a) the Congo b) the Nile
  2. The capital of Egypt is a) Giza b) Cairo
  Answers: 1-a 2-b
  """

fn open_both() -> BrowserTab {
  tab = open_pasted(first)
  tab.click("Worksheets")
  tab.paste("Worksheet text", second)
  tab.click("Find the questions")
  tab
}

fn banked(tab: BrowserTab) -> List<Text> {
  tab.click("Bank")
  tab.texts(css("td:nth-child(2) .written"))
}

test "two worksheets that give one question different answers have it held back in both" {
  tab = open_both()
  expect tally(tab) == ["1 ready", "1 held back"]
  expect banked(tab) == ["Cairo", "Cairo"]
  tab.click("Papers")
  expect tab.texts(css(".key .written")) == ["Cairo", "Cairo"]
  tab.click("Worksheets")
  expect tab.texts(css(".list .badge")) == ["1 ready", "1 held back", "1 ready", "1 held back"]
}

test "her choice frees its own copy, and the other if they then agree" {
  tab = open_both()
  (title, answers) = each(
    ("Rivers, revision", "the Nile|Cairo|the Nile|Cairo"),
    ("Rivers, week 1", "the Nile|Cairo|Cairo"),
  )
  tab.click("Worksheets")
  tab.click(title)
  tab.click(step("Key"))
  tab.click(css(".answers button", showing: "the Nile"))
  expect tally(tab) == ["2 ready"] and banked(tab).join("|") == answers
}

test "deleting a worksheet frees the copy in the other" {
  tab = open_both()
  tab.click("Worksheets")
  tab.click("Delete Rivers, revision")
  expect tab.texts(css(".list .badge")) == ["2 ready"] and banked(tab) == ["the Nile", "Cairo"]
}

test "the same words under different passages are different questions" {
  tab = open_pasted("""
    Passage 1:
    Mona lives in Aswan. She walks to school every day.
    1. Where does she live? a) Aswan b) Tanta

    Passage 2:
    Hoda lives in Tanta. She takes the bus to school.
    2. Where does she live? a) Aswan b) Tanta
    Answers: 1-a 2-b
    """)
  expect banked(tab) == ["Aswan", "Tanta"]
  tab.click("Papers")
  expect tab.texts(css(".page .passage .written")).sorted() == [
    "Hoda lives in Tanta. She takes the bus to school.",
    "Mona lives in Aswan. She walks to school every day.",
  ]
}
