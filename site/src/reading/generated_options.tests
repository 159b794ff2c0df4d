// Writes options with slips in their letters or their separators, and imports them.
import ../text/labels { Lettering }
import ./review { Review }
import ./worksheet { Worksheet }

const colors: List<Text> = ["red", "green", "blue", "pink", "gray"]

type Position = Int where 0 <= it < 5
type Slip = no_slip | repeats(Position) | swaps(Position) | runs_into_next_question

table Label | pattern: Str {
  bracket   | "#) "
  brackets  | "(#) "
  dot       | "#. "
  dash      | "#- "
}

test "a question is ready with just the tutor's options, or else it's held back" (
  slip: Slip,
  label: Label,
  is_on_own_line: Bool,
) {
  lettering = each(Lettering.lower, Lettering.abjad, Lettering.alphabet)
  var letters = List.filled_by(colors.size, at => lettering.symbol(at))
  if slip is :repeats(at) and at > 0 { letters[at] = copy letters[at - 1] }
  var options =
    List.filled_by(colors.size, at => "{label.pattern.replace("#", letters[at])}{colors[at]}")
  if slip is :swaps(at) and at > 0 { options.swap(at - 1, at) }
  var text = "1. Which?{if is_on_own_line { "\n" } else { " " }}{options.join(" ")}"
  if slip is :runs_into_next_question { text.add(" 2. Why? {options.join(" ")}") }

  ready = Review(Worksheet("{text}\nAnswers: 1-{letters[0]}")).ready()
  expect ready.all(it => it.stem == "Which?" and it.options == colors)
  expect slip != :no_slip or ready.size == 1
}

table Items | listed: Str {
  words     | "go|goes|went"
  hyphens   | "well-known|famous|old"
  sums      | "x - 1|x + 1|x - 2"
  units     | "m / s|kg|km / h"
  fractions | "1/2|1/4|3/4"
}

const separators = [" - ", " -", "- ", " ، ", "، ", " / "]

test "a list in brackets is ready with just the tutor's options, or else it's held back" {
  items = Items.all[each(0..Items.all.size)]
  [first, second, third] = items.listed.split('|').list() else panic("there are three")
  (one, other) = (separators[each(0..separators.size)], separators[each(0..separators.size)])

  // No reader could tell the options from what parts them.
  if [one, other].any(it => items.listed.contains(" {it.trim()} ")) { return }
  text = "1. It is ({first}{one}{second}{other}{third})\nKey: 1-b"
  ready = Review(Worksheet(text)).ready().map(it => it.options.join("|"))
  expect (text, ready) == (text, [Text(items.listed)]) or ready.is_empty()
  expect not (items == :words and one == other and one != " -") or ready.size == 1
}

test "an option may have a letter or a bracket of its own" {
  option = each("Vitamin C.", "Plan (B) only", "(x + c) y", "f(c) only", "both a) and b) of them")
  found = Review(Worksheet("1. Which?\na) x\nb) y\nc) {option}\nKey: 1-c")).ready()
  expect found.map(it => Text(it.answer_text())) == [Text(option)]
}

test "a list that was cut wrongly is ready once the editor has mended it" {
  var sheet = Worksheet("1. It is (x - 1 ، x + 1 ، 2x)\nKey: 1-b")
  sheet.remove_boundary(5)
  expect Review(sheet).ready().map(it => Text(it.answer_text())) == ["x + 1"]
}
