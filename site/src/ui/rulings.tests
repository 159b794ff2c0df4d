import test_tabs { BrowserTab, css }
import ./helpers { open_pasted, open_sample, open_saved, step, tally }

with test_tabs

fn in_card(name: Str, selector: Str, showing: Str = "") -> Text {
  css("[aria-label='Question {name}'] {selector}", showing: showing)
}

fn answers(tab: BrowserTab) -> List<Text> {
  tab.texts(css(".answers [aria-pressed=true] .written"))
}

test "the key step marks each ready question's answer, and no held one's" {
  tab = open_sample()
  tab.click(step("Key"))
  expect answers(tab)
    == ["أسوان", "البحر المتوسط", "أ و ب معًا", "الجمالية", "١٩٨٨", "at sunset", "Both a and b"]
  expect tab.texts(in_card("7", ".clue")) == ["Key says B", "Key says ج, so C"]
}

test "choosing an answer releases a question, and taking that back holds it again" {
  tab = open_sample()
  tab.click(step("Key"))
  tab.click(in_card("7", "button", showing: "goes"))
  expect tally(tab) == ["8 ready", "2 held back"] and answers(tab)[5] == "goes"
  tab.click("Take it back")
  expect tally(tab) == ["7 ready", "3 held back"]
}

test "a key that's pasted later is matched" {
  tab = open_pasted("1. Why? a) x b) y")
  tab.click(step("Text"))
  tab.type("Worksheet text", "1. Why? a) x b) y\nالحل: ١- ب")
  tab.click(step("Key"))
  expect answers(tab) == ["y"]
}

test "a choice reaches the key after the question above it is deleted and it's renumbered" {
  tab = open_pasted("Question 1: Why? a) x ✓ b) y\nQuestion 2: How? a) x ✓ b) y")
  tab.click(step("Key"))
  tab.click(in_card("2", "button", showing: "y"))
  tab.click(step("Text"))
  tab.press_in("Worksheet text", "ctrl+a")
  tab.paste("Worksheet text", "Question 1: How? a) x ✓ b) y")
  tab.reload()
  tab.click("Papers")
  expect tab.texts(css(".key .written")) == ["y"]
}

test "options that refer to others are locked, and any others can be" {
  tab = open_sample()
  tab.click(step("Options"))
  expect tab.texts(css(".locked .written")) == ["أ و ب معًا", "Both a and b"]
  tab.click("Keep this order in question 8")
  tab.reload()
  expect tab.is_checked("Keep this order in question 8")
}

test "a question is moved from one passage to another" {
  tab = open_sample()
  tab.click(step("Passages"))
  expect tab.texts(css(".passage:first-of-type .badge")) == ["٤", "٥"]
  tab.click(in_card("8", "button", showing: "Passage 1"))
  expect tab.texts(css(".passage:first-of-type .badge")) == ["٤", "٥", "8"]
  expect tab.texts(css(".passage:last-of-type .badge")) == ["٩", "10"]
}

test "a question about a passage that isn't there is held until the editor says it needs none" {
  tab = open_sample(name: "Grammar quiz")
  tab.click(step("Passages"))
  expect tab.texts(css(".hold strong")) == ["Passage missing."]
  tab.click(in_card("6", "button", showing: "No passage"))
  expect tally(tab) == ["5 ready", "1 held back"]
}

test "a worksheet that an earlier page saved keeps its choice, even as more is decided" {
  // As the page saved it when it left this heading out, and took this tick for text.
  rulings =
    `[[2,{"choice":{"stem":"Why?","answer":"y (✓)"},"passage":"automatic","is_pinned":false}]]`
  tab = open_saved(:no_flags, "Question One:\nWhy?\na) x b) y (✓)\nKey: 1-a", rulings: rulings)
  expect tally(tab) == ["1 ready"] and answers(tab) == ["y"]
  tab.click(step("Options"))
  tab.click("Keep this order in question 1")
  tab.click(step("Key"))
  expect answers(tab) == ["y"] and tab.texts(css(".clue")) == ["Key says a", "Tick on b"]
  tab.click("Take it back")
  expect tab.texts(css(".hold strong")) == ["Conflicting answers."]
}

test "a question has both of two passages, unless the editor gives it one" {
  (one, two) = each(("Passage 1:", "Passage 2:"), ("النص الأول:", "النص الثاني:"))
  tab = open_pasted("{one}\nRain.\n{two}\nSun.\n1. Why? a) x ✓ b) y")
  tab.click(step("Passages"))
  pressed = css(".segmented [aria-pressed=true]")
  expect tab.texts(pressed) == ["Passage 1", "Passage 2"]
  expect tab.texts(css(".passage .badge")) == ["1", "1"]
  tab.click(in_card("1", "button", showing: "Passage 1"))
  tab.reload()
  expect tab.texts(pressed) == ["Passage 1"]
  tab.click("Take it back")
  tab.click("Papers")
  expect tab.texts(css(".page .passage .written")) == [one, "Rain.", two, "Sun."]
}
