// Worksheets that were saved before the page made its latest guesses.
import test_tabs { css }
import ../reading/fixtures { letter, lettered, omar }
import ./helpers { banked, one_ruling, open_saved, step }

with test_tabs

test "a question gains its letter, and keeps the answer that the editor chose" {
  choice = `{"stem":"Omar comes on","answer":"Monday","task":"no_task"}`
  tab = open_saved(
    :two_flags,
    "Read the letter:\n{letter}\n{omar}",
    rulings: one_ruling(12, choice),
  )
  expect banked(tab) == ["<{letter}> Omar comes on = Monday"]
}

test "a worksheet that they don't touch has the codes that the earlier page printed" {
  tab = open_saved(:two_flags, lettered)
  tab.click("Papers")
  for (name, code) in [("Paper A", "3950"), ("Paper B", "8054"), ("Paper C", "8054")] {
    tab.click(step(name))
    expect tab.texts(css(".stamp small")) == ["Code {code}", "Code {code}"]
  }
}
