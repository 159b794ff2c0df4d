// The editor leaves a question out, and then edits the text.
import test_tabs { BrowserTab, css }
import ./helpers { holds, open_pasted, open_saved, paste_over, word }

with test_tabs

const ice = "Ice is (cold - hot - warm)"
const fire = "Fire is (hot - cold - wet)"
const grass = "Grass is (green - blue - red)"
const milk = "Milk is (white - black - blue)"

fn numbered(questions: [Str]) -> Text {
  lines = List.filled_by(questions.size, at => "{at + 1}. {questions[at]}")
  key = List.filled_by(questions.size, at => "{at + 1}-a")
  "{lines.join("\n")}\nAnswers: {key.join(" ")}"
}

fn without_second(text: Str) -> BrowserTab {
  tab = open_pasted(text)
  tab.click(word("2."))
  tab.click("Left out")
  tab
}

// Each question's words, its number of options and its answer. None may be held back.
fn ready(tab: BrowserTab) -> List<Text> {
  expect holds(tab).is_empty()
  answers = tab.texts(css(".answers [aria-pressed=true] .written"))
  stems = tab.texts(css(".stem"))
  List.filled_by(stems.size, at => {
    options = tab.count(css("article:nth-of-type({at + 1}) .answers button"))
    "{stems[at]} {options} {answers[at]}"
  })
}

const pastes: List<(List<Str>, List<Str>)> = [
  ([ice, grass], ["Ice is 3 cold", "Grass is 3 green"]),
  ([ice, milk, fire, grass], ["Ice is 3 cold", "Milk is 3 white", "Grass is 3 green"]),
  ([ice, grass, fire], ["Ice is 3 cold", "Grass is 3 green"]),
]

test "a paste that deletes or moves a left-out question leaves the others as they're written" {
  (pasted, expected) = pastes[each(0..pastes.size)]
  tab = without_second(numbered([ice, fire, grass]))
  paste_over(tab, numbered(pasted))
  expect ready(tab) == expected.map(it => Text(it))
}

test "an answer line that a left-out question gains isn't the answer of the one above" {
  text = "1. Ice is a) cold b) hot\n2. Fire is a) cold b) hot"
  tab = without_second(text)
  paste_over(tab, "{text}\nAnswer: b")
  expect holds(tab) == ["No answer."]
}

test "nor is an option that's typed under it" {
  (top, key) = ("1. Ice is\na) cold\nb) hot\n2. Grass is\na) green\nb) blue", "Answers: 1-a 2-a")
  tab = without_second("{top}\n{key}")
  for count in 0..=6 {
    paste_over(tab, "{top}\n{"c) red".first_chars(count)}\n{key}")
  }

  expect ready(tab) == ["Ice is 2 cold"]
}

test "a left-out question that's rubbed out from either end takes no other with it" {
  set_time_limit(120s)
  (top, line, bottom) = ("1. {ice}\n", "2. Fire (a - b)\n", "3. {grass}\nAnswers: 1-a 3-a")
  is_backward = each(true, false)
  tab = without_second("{top}{line}{bottom}")
  for size in reverse 0..line.size {
    paste_over(
      tab,
      "{top}{if is_backward { line[..size] } else { line[line.size - size..] }}{bottom}",
    )
  }

  expect ready(tab) == ["Ice is 3 cold", "Grass is 3 green"]
}

test "a question that an earlier page left out is still out, and is followed in the same way" {
  (pasted, expected) = pastes[each(0..pastes.size)]
  joined = `[11,"joins_previous"],[13,"joins_previous"],[15,"joins_previous"]`
  tab = open_saved(
    :two_flags,
    numbered([ice, fire, grass]),
    corrections: `[[8,{"begins":"note"}],` + "{joined}]",
  )
  expect ready(tab) == ["Ice is 3 cold", "Grass is 3 green"]
  tab.reload()
  paste_over(tab, numbered(pasted))
  expect ready(tab) == expected.map(it => Text(it))
}
