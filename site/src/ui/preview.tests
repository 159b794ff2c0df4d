import test_tabs { css }
import ./helpers { lit, open_pasted, step, word }

with test_tabs

const city = "Quiz\n1. Which city a) Port Said b) Suez\nKey: 1-b"

test "each step colors in its own pieces, and a reload keeps the step" {
  tab = open_pasted(city)
  expect lit(tab) == ["1. Which city"]
  tab.click(step("Options"))
  tab.reload()
  expect lit(tab) == ["a) Port Said", "b) Suez"]
}

test "options run the way their question does, and words the way their language does" {
  tab = open_pasted("١- أين؟\nأ) Port Said ب) Suez\n2. Where?\na) طنطا b) أسوان")
  [port, said, suez, tanta, aswan] = ["Port", "Said", "Suez", "طنطا", "أسوان"].map(text => {
    tab.bounding_box(word(text)).x
  }) else panic("five words were measured")

  expect suez < port < said
  expect tanta < aswan
}

test "a word's menu adds a boundary, and its flag's removes it" {
  tab = open_pasted(city)
  tab.click(step("Options"))
  tab.click(word("Said"))
  tab.click("Option")
  expect lit(tab) == ["a) Port", "Said", "b) Suez"] and tab.is_focused("Option: Said")
  tab.click("Option: Said")
  tab.click("Remove this boundary")
  expect lit(tab) == ["a) Port Said", "b) Suez"]
}

test "a boundary moves from the menu, and that can be undone and redone" {
  tab = open_pasted(city)
  tab.click(word("city"))
  tab.click("Move the next boundary here")
  expect lit(tab) == ["1. Which"]
  tab.press("ctrl+z")
  expect lit(tab) == ["1. Which city"] and tab.is_disabled("Undo")
  tab.click("Redo")
  tab.reload()
  expect lit(tab) == ["1. Which"]
}

test "the arrows move a flag the way they point, as far as its neighbor" {
  tab = open_pasted("١- أين السد أ) هنا ب) هناك\n2. Which city a) x b) y")
  tab.press_in("Question: ١- أين السد", "left")
  tab.press_in("Question: 2. Which city", "right")
  expect lit(tab) == ["أين السد", "Which city"]
  for _ in 0..3 { tab.press("right") }
  expect lit(tab) == ["أين السد", "city"] and tab.is_focused("Question: city")
}

test "a flag is dragged to a word, and stops short of its neighbor" {
  tab = open_pasted(city)
  tab.drag("Question: 1. Which city", word("Which"))
  expect lit(tab) == ["Which city"] and tab.count(css("[role=menu]")) == 0
  tab.drag("Question: Which city", word("Suez"))
  expect lit(tab) == ["city"]
}

test "Escape gives up a drag" {
  tab = open_pasted(city)
  tab.hover("Question: 1. Which city")
  tab.pointer_down()
  tab.hover(word("city"))
  expect tab.texts(css(".aimed")) == ["city"]
  tab.press("escape")
  tab.pointer_up()
  expect lit(tab) == ["1. Which city"] and tab.count(css(".aimed")) == 0
}

test "a burst of typing is one step to undo" {
  tab = open_pasted(city)
  tab.type("Worksheet title", "Canal")
  tab.click(step("Text"))
  tab.type("Worksheet text", "1. Why?")
  tab.click("Undo")
  expect tab.value("Worksheet text") == city and tab.value("Worksheet title") == "Canal"
}

test "two tabs share a worksheet, and neither can undo over the other's work" {
  first = open_pasted(city)
  second = test_tabs.open_tab(first.address())
  first.press_in("Question: 1. Which city", "right")
  second.type("Worksheet title", "Canal")
  expect lit(second) == ["Which city"] and first.value("Worksheet title") == "Canal"
  expect first.is_disabled("Undo")
}

test "each of a key's numbers is drawn beside its own answer, whatever their scripts" {
  (key, sign) = each(("Answers: 1-a 2-أ 3-b", 1.0), ("الإجابات: 1-a 2-أ 3-b", -1.0))
  tab = open_pasted(key)
  places = ["1-", "a", "2-", "أ", "3-", "b"].map(text => sign * tab.bounding_box(word(text)).x)
  for at in 1..places.size { expect places[at - 1] < places[at] }
}
