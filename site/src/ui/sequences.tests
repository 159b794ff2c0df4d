// Options that end in dots or in a bracketed list, from the paste to the papers.
import json
import test_tabs { css }
import ../reading/fixtures { arithmetic, clean, keyed, sequences, settled, ticked, unsettled }
import ./helpers {
  banked, click_in, holds, keyed_answers, one_ruling, open_pasted, open_saved, step, word,
}

with test_tabs

const asked = "أي المتتابعات الآتية حسابية؟"

test "every paper has the four sequences, and its key has the right one's letter" {
  tab = open_pasted(each(keyed, ticked))
  expect banked(tab) == ["{asked} = {sequences[1]}"]
  tab.click("Papers")
  for name in ["Paper A", "Paper B", "Paper C"] {
    tab.click(step(name))
    expect tab.texts(css(".item li .written")).sorted() == sequences.map(it => Text(it)).sorted()
    expect keyed_answers(tab) == [sequences[1]] and not tab.screen().contains("✓")
  }
}

test "two lettered options wait until the editor chooses the answer or mends the boundaries" {
  tab = open_pasted(unsettled)
  expect holds(tab) == ["Options may be misread.", "Options may be misread."]
  click_in(tab, "١", clean)
  tab.click(step("Options"))
  for letter in ["(A)", "(B)"] {
    tab.click(word(letter))
    tab.click("Remove this boundary")
  }

  for item in ["(milk", "salt", "water)"] {
    tab.click(word(item))
    tab.click("Option")
  }

  expect banked(tab) == [
    "من مصادر الطاقة المتجددة = {clean}",
    "Vitamin (A) is in ...... and vitamin (B) is in bread = milk",
  ]
}

// These were saved while the page tore sequences apart.
test "a saved question that was torn is whole" {
  expect banked(open_saved(:three_flags, keyed)) == ["{asked} = {sequences[1]}"]
}

test "a choice for the torn question is held back until she chooses again" {
  torn = Text(arithmetic.trim_prefix("١- ").trim_suffix(" {sequences[3]}"))
  choice = `{"stem":` + json.encode(torn) + `,"answer":"٩","task":"no_task"}`
  tab = open_saved(:three_flags, keyed, rulings: one_ruling(0, choice))
  expect holds(tab) == ["Changed since you chose."]
  expect tab.texts(css(".answers .written")) == sequences.map(it => Text(it))
  click_in(tab, "١", sequences[2])
  expect banked(tab) == ["{asked} = {sequences[2]}"]
}

test "a worksheet that wasn't torn has the codes that the earlier page printed" {
  tab = open_saved(:three_flags, settled)
  tab.click("Papers")
  for (name, code) in [("Paper A", "2012"), ("Paper B", "1887"), ("Paper C", "0497")] {
    tab.click(step(name))
    expect tab.texts(css(".stamp small")) == ["Code {code}", "Code {code}"]
  }
}
