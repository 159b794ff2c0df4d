import test_tabs { css, open_tab }
import ./ui/helpers { click_in, download, open_pasted, open_sample, step, tally }

with test_tabs

test "every screen fits a phone" {
  tab = open_sample()
  tab.resize(375, 740)
  for place in [
    step("Text"), step("Options"), step("Passages"), step("Key"), "Bank", "Papers", "Worksheets",
  ] {
    tab.click(place)
    expect not tab.overflows_horizontally(css("html"))
  }
}

test "a link to a worksheet that's gone opens the first screen" {
  expect open_tab("/?sheet=gone&step=key&question=9").is_visible("Find the questions")
}

test "clicking about at random breaks nothing" {
  set_time_limit(120s)
  tab = open_sample()
  tab.click(step(each("Questions", "Key")))
  tab.run_random_steps(40)
}

test "a worksheet of two hundred questions can be worked on" {
  set_time_limit(120s)
  numbers = List.filled_by(200, at => at + 1)
  questions =
    numbers.map(n => "{n}- ما ناتج جمع {n} مع العدد واحد؟\nأ) {n}  ب) {n + 1}  ج) صفر  د) غير ذلك")
  tab = open_pasted("{questions.join("\n")}\nالإجابات\n{numbers.map(n => "{n}-b").join(" ")}")
  expect tally(tab) == ["200 ready"]
  tab.press_in(css("#flag-0"), "left")
  expect tally(tab) == ["199 ready", "1 held back"]
}

test "the worksheet in README.md gives the paper and the key that are shown there" {
  tab = open_pasted("""
    Science quiz
    Read the passage:
    Mona lives in Aswan, beside the Nile.
    1. Mona lives in a) Cairo b) Aswan c) Tanta
    Section B
    2. Ice is a) cold b) hot
    ٣- عاصمة مصر أ) الجيزة ب) القاهرة
    4. Milk is a) white b) black
    Answers: 1-b 2-a 3-b
    """)
  expect tally(tab) == ["3 ready", "1 held back"]
  tab.click("Papers")
  paper = """
    Practice paper
    Paper A, code 2091

    ١) عاصمة مصر
    أ) الجيزة
    ب) القاهرة

    Read the passage, then answer question 2:
    Mona lives in Aswan, beside the Nile.

    2) Mona lives in
    a) Tanta
    b) Aswan
    c) Cairo

    3) Ice is
    a) hot
    b) cold
    """
  key = """
    Answer key (Paper A, code 2091)
    ١- ب) القاهرة
    2- b) Aswan
    3- b) cold
    """
  expect download(tab, "Paper as text").1 == "{paper}\n"
  expect download(tab, "Key as text").1 == "{key}\n"
  tab.back()
  tab.click(step("Key"))
  click_in(tab, "4", "white")
  expect tally(tab) == ["4 ready"]
}
