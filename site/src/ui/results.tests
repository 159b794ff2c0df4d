import test_tabs { css }
import ./helpers { open_pasted, open_sample, step, tally, word }

with test_tabs

test "each step says what it found, and how many questions it holds back" {
  tab = open_sample()
  expect tab.texts(css("h2")) == ["10 questions found"] and tally(tab) == ["7 ready", "3 held back"]
  expect tab.name_of(step("Options")) == "Options 1 held back"
  expect tab.name_of(step("Key")) == "Key 2 held back"
  for (next, summary) in [
    ("Options", "32 options in 10 questions"),
    ("Passages", "2 passages found"),
    ("Key", "7 of 10 questions ready"),
  ] {
    tab.click("Next: {next}")
    expect tab.texts(css("h2")) == [summary]
  }

  expect tab.texts(css(".to-check")) == ["7", "٩"]
}

test "splitting two options that ran together releases their question" {
  tab = open_pasted("1. Where? a) shop b) bakery c factory d) station\nKey: 1-d")
  tab.click(step("Options"))
  expect tab.texts(css(".hold strong")) == ["Options may be misread."]
  expect tab.texts(css(".symbol")) == ["a", "b", "d"]
  tab.click(word("c"))
  tab.click("Option")
  expect tab.texts(css(".options .written")) == ["shop", "bakery", "factory", "station"]
  expect tally(tab) == ["1 ready"]
}

test "a missed question shows up as a jump, and as a stray in the key" {
  tab = open_pasted("1. Why? a) x b) y\n3. How? a) x b) y\nKey: 1-a 2-b 3-a")
  expect tab.texts(css(".stem")) == ["Why?", "How?"]
  expect tab.texts(css(".alert")) == ["The numbers jump from 1 to 3. Was a question missed?"]
  tab.click(step("Key"))
  expect tab.texts(css(".alert")) == ["No question has these numbers from the key: 2."]
}

test "text with no questions gets advice that works" {
  tab = open_pasted("Pick one a) tea b) milk")
  expect tab.has_text(css(".empty"), "No questions were found")
  tab.click(word("Pick"))
  tab.click("Question")
  expect tab.texts(css(".stem")) == ["Pick one"]
}

test "a note for the tutor has just the doubtful questions, each in its own language" {
  tab = open_pasted("Quiz\n1. Why? a) x b) y\n2. How? a) x ✓ b) y\n٣- أين؟ أ) هنا ب) هناك")
  tab.click(step("Key"))
  tab.click("Ask the tutor")
  expect tab.copied() == """
    Quiz

    Which is the right answer to question 1?
    Why?
    a) x
    b) y

    ما الإجابة الصحيحة عن السؤال ٣؟
    أين؟
    أ) هنا
    ب) هناك

    """
}

test "a question that points at another is freed by rewording it" {
  text = "1. Why? a) x ✓ b) y\n2. In the previous question, how? a) x ✓ b) y"
  tab = open_pasted(text)
  expect tab.name_of(step("Text")) == "Text 1 held back"
  tab.click(step("Text"))
  expect tab.texts(css(".hold strong")) == ["Points at another question."]
  tab.type("Worksheet text", text.replace("In the previous question, how", "How"))
  expect tally(tab) == ["2 ready"]
}
