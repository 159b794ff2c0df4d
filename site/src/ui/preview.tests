import test_tabs { css }
import ./helpers { lit, open_pasted, step, word }

with test_tabs

const city = "Quiz\n1. Which city a) Port Said b) Suez\nKey: 1-b"

test "each step colors in its own pieces, and a reload keeps the step" {
  tab = open_pasted(city)
  expect lit(tab) == ["1. Which city"]
  tab.click(step("Options"))
  tab.reload()
  expect lit(tab) == ["a) Port Said", "b) Suez"]
}

test "options run the way their question does, and words the way their language does" {
  tab = open_pasted("١- أين؟\nأ) Port Said ب) Suez\n2. Where?\na) طنطا b) أسوان")
  [port, said, suez, tanta, aswan] = ["Port", "Said", "Suez", "طنطا", "أسوان"].map(text => {
    tab.bounding_box(word(text)).x
  }) else panic("five words were measured")

  expect suez < port < said
  expect tanta < aswan
}
