// Worksheets that earlier editions of the page saved, opened in this one.
import test_tabs { css }
import ../reading/fixtures { letter, lettered, omar }
import ../reading/helpers as reading { place_of }
import ./helpers { SavedWith, banked, one_ruling, open_saved, step, tally }

with test_tabs

test "a question gains its letter, and keeps the answer that the editor chose" {
  choice = `{"stem":"Omar comes on","answer":"Monday","task":"no_task"}`
  tab = open_saved(
    :two_flags,
    "Read the letter:\n{letter}\n{omar}",
    rulings: one_ruling(12, choice),
  )
  expect banked(tab) == ["<{letter}> Omar comes on = Monday"]
}

test "a worksheet that they don't touch has the codes that the earlier page printed" {
  tab = open_saved(:two_flags, lettered)
  tab.click("Papers")
  for (name, code) in [("Paper A", "3950"), ("Paper B", "8054"), ("Paper C", "8054")] {
    tab.click(step(name))
    expect tab.texts(css(".stamp small")) == ["Code {code}", "Code {code}"]
  }
}

const three_sections = """
  Choose the meaning of the word:
  The box is huge.
  1. huge a) big b) small
  Section B
  Read the letter:
  Dear Ali, I will come on Sunday. Yours, Omar
  2. Omar comes on a) Sunday b) Monday
  Section C
  3. Vitamin (A) and vitamin (B) are found in ...... (milk - salt - water)
  Answers: 1-a 2-a 3-a
  """

test "a worksheet gains every later reading and keeps her ruling, whichever page saved it" {
  choice = `{"stem":"Omar comes on","answer":"Monday","task":"no_task"}`
  rulings = one_ruling(place_of("2.", three_sections), choice, is_pinned: true)
  tab = open_saved(SavedWith.all[each(0..4)], three_sections, rulings: rulings)
  expect tally(tab) == ["3 ready"]
  tab.reload()
  expect banked(tab) == [
    "[Choose the meaning of the word:\nThe box is huge.] huge = big",
    "<{letter}> Omar comes on = Monday",
    "Vitamin (A) and vitamin (B) are found in ...... = milk",
  ]
  tab.click(step("Options"))
  expect tab.is_checked("Keep this order in question 2")
  expect tab.count(css("[aria-label='Question 3'] .options li")) == 3
  tab.click("Papers")
  expect tab.texts(css(".stamp small")) == ["Code 7266", "Code 7266"]
}
