import json
import test_tabs { BrowserTab, css, open_tab }

pub fn open_sample(name: Str = "Mixed revision") -> BrowserTab {
  tab = open_tab("/")
  tab.click(name)
  tab
}

pub fn open_pasted(text: Str) -> BrowserTab {
  tab = open_tab("/")
  tab.paste("Worksheet text", text)
  tab.click("Find the questions")
  tab
}

pub fn word(text: Str) -> Text { css(".word", text: text) }

pub fn step(title: Str) -> Text { css("[role=tab]", showing: title) }

// The pieces that the preview has colored in.
pub fn lit(tab: BrowserTab) -> List<Text> {
  tab.texts(css(".run.lit")).map(text => text.replace("\u{a0}", " "))
}

pub fn tally(tab: BrowserTab) -> List<Text> { tab.texts(css(".title-bar .badge")) }

// Marks the paper as a teacher would, by looking up each of the key's letters on the paper.
pub fn keyed_answers(tab: BrowserTab) -> List<Text> {
  letters = tab.texts(css(".key .symbol"))
  options = tab.texts(css(".item li .written"))
  var answers = List<Text>(), question = -1
  for at, symbol in tab.texts(css(".item .symbol")) {
    if symbol is "a" | "A" | "أ" { question += 1 }
    if symbol == letters[question] { answers.push(options[at]) }
  }

  answers
}

data Exported {
  passage: Text?,
  task: Text?,
  question: Text,
  options: List<Text>,
  answer_index: Size,
}

Exported is json.Json

// Each ready question as the JSON has it.
pub fn banked(tab: BrowserTab) -> List<Text> {
  tab.click("Bank")
  tab.click("Download JSON")
  file = tab.downloads()[tab.downloads().size - 1]
  tab.back()
  json.decode<List<Exported>>(file.text()).map(it => {
    passage = if it.passage is some(text) { "<{text}> " } else { "" }
    task = if it.task is some(text) { "[{text}] " } else { "" }
    "{passage}{task}{it.question} = {it.options[it.answer_index]}"
  })
}

pub fn holds(tab: BrowserTab) -> List<Text> {
  tab.click(step("Key"))
  tab.texts(css(".hold strong"))
}

pub fn click_in(tab: BrowserTab, question: Str, button: Str) {
  tab.click(css("[aria-label='Question {question}'] button", showing: button))
}

pub fn paste_over(tab: BrowserTab, text: Str) {
  tab.click(step("Text"))
  tab.press_in("Worksheet text", "ctrl+a")
  tab.paste("Worksheet text", text)
}

// Opens a worksheet as the page saved it before the guesses in older_guesses.stet. The corrections
// and the rulings are in JSON.
pub fn open_older(text: Text, corrections: Str = "[]", rulings: Str = "[]") -> BrowserTab {
  record = `{"title":"Old quiz","is_older":false,"parts_openings":false,"text":`
    + json.encode(text)
    + ",\"corrections\":{corrections},\"rulings\":{rulings}\}"
  tab = open_tab("/")
  tab.store_file("worksheets/old", record.bytes)
  tab.visit("/?sheet=old&step=key")
  tab
}
