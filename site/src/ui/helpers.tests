import json
import test_tabs { BrowserTab, css, open_tab }

pub fn open_sample(name: Str = "Mixed revision") -> BrowserTab {
  tab = open_tab("/")
  tab.click(name)
  tab
}

pub fn open_pasted(text: Str) -> BrowserTab {
  tab = open_tab("/")
  tab.paste("Worksheet text", text)
  tab.click("Find the questions")
  tab
}

// Adds one more worksheet, from any screen.
pub fn add_pasted(tab: BrowserTab, text: Str) {
  tab.click("Worksheets")
  tab.paste("Worksheet text", text)
  tab.click("Find the questions")
}

// The name and the text of the file that this button downloads.
pub fn download(tab: BrowserTab, button: Str) -> (Text, Text) {
  tab.click(button)
  file = tab.downloads()[tab.downloads().size - 1]
  (file.name, file.text())
}

pub fn word(text: Str) -> Text { css(".word", text: text) }

pub fn step(title: Str) -> Text { css("[role=tab]", showing: title) }

// The pieces that the preview has colored in.
pub fn lit(tab: BrowserTab) -> List<Text> {
  tab.texts(css(".run.lit")).map(text => text.replace("\u{a0}", " "))
}

pub fn tally(tab: BrowserTab) -> List<Text> { tab.texts(css(".title-bar .badge")) }

// Marks the paper as a teacher would, by looking up each of the key's letters on the paper.
pub fn keyed_answers(tab: BrowserTab) -> List<Text> {
  letters = tab.texts(css(".key .symbol"))
  options = tab.texts(css(".item li .written"))
  var answers = List<Text>(), question = -1
  for at, symbol in tab.texts(css(".item .symbol")) {
    if symbol is "a" | "A" | "أ" { question += 1 }
    if symbol == letters[question] { answers.push(options[at]) }
  }

  answers
}

data Exported {
  passage: Text?,
  task: Text?,
  question: Text,
  options: List<Text>,
  answer_index: Size,
}

Exported is json.Json

// Each ready question as the JSON has it.
pub fn banked(tab: BrowserTab) -> List<Text> {
  tab.click("Bank")
  (_, file) = download(tab, "Download JSON")
  tab.back()
  json.decode<List<Exported>>(file).map(it => {
    passage = if it.passage is some(text) { "<{text}> " } else { "" }
    task = if it.task is some(text) { "[{text}] " } else { "" }
    "{passage}{task}{it.question} = {it.options[it.answer_index]}"
  })
}

pub fn holds(tab: BrowserTab) -> List<Text> {
  tab.click(step("Key"))
  tab.texts(css(".hold strong"))
}

pub fn click_in(tab: BrowserTab, question: Str, button: Str) {
  tab.click(css("[aria-label='Question {question}'] button", showing: button))
}

pub fn paste_over(tab: BrowserTab, text: Str) {
  tab.click(step("Text"))
  tab.press_in("Worksheet text", "ctrl+a")
  tab.paste("Worksheet text", text)
}

// The flags that a saved record has, from the oldest pages to the latest.
pub table SavedWith | flags: Str {
  no_flags          | ""
  one_flag          | `,"is_older":false`
  two_flags         | `,"is_older":false,"parts_openings":false`
  three_flags       | `,"is_older":false,"parts_openings":false,"guesses_as_before":false`
}

// Opens the Key step of a worksheet that's in storage already. Its record is written out by hand,
// so that it stays as an earlier page wrote it. The corrections and the rulings are in JSON.
pub fn open_saved(
  saved_with: SavedWith,
  text: Text,
  corrections: Str = "[]",
  rulings: Str = "[]",
) -> BrowserTab {
  record = `{"title":"Old quiz","text":`
    + json.encode(text)
    + ",\"corrections\":{corrections},\"rulings\":{rulings}{saved_with.flags}\}"
  tab = open_tab("/")
  tab.store_file("worksheets/old", record.bytes)
  tab.visit("/?sheet=old&step=key")
  tab
}

// The rulings of such a record, if it has just one, on the question at the word `question`.
pub fn one_ruling(
  question: Size,
  choice: Str,
  passage: Str = `"automatic"`,
  is_pinned: Bool = false,
) -> Text {
  "[[{question},\{\"choice\":{choice},\"passage\":{passage},\"is_pinned\":{is_pinned},"
    + `"task":"automatic"}]]`
}
