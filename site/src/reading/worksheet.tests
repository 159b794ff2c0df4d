import ./helpers { shown }

const city = "1. Which city a) Port Said b) Suez"

test "a boundary is added, moved and removed" {
  var sheet = Worksheet(city)
  sheet.begin(5, :option)
  expect shown(sheet) == "question[1. Which city] option[a) Port] option[Said] option[b) Suez]"
  sheet.move_boundary(5, 4)
  expect shown(sheet) == "question[1. Which city] option[a)] option[Port Said] option[b) Suez]"
  sheet.remove_boundary(4)
  expect shown(sheet) == shown(Worksheet(city))
}

test "a boundary can't move onto or past its neighbors" {
  var sheet = Worksheet(city)
  sheet.move_boundary(3, each(0, 6, 7, 99))
  expect sheet == Worksheet(city)
}

test "a question that's marked by hand has its options found" {
  var sheet = Worksheet("Pick one a) x b) y")
  expect shown(sheet) == "note[Pick one a) x b) y]"
  sheet.begin(0, :question)
  expect shown(sheet) == "question[Pick one] option[a) x] option[b) y]"
}

test "a question that's left out takes its options along, and can be brought back" {
  var sheet = Worksheet(city)
  sheet.begin(0, :note)
  expect shown(sheet) == "note[{city}]"
  sheet.begin(0, :question)
  expect shown(sheet) == shown(Worksheet(city))
}

test "rulings follow a boundary that moves" {
  var sheet = Worksheet(city)
  sheet.rule(0, ruling => ruling.is_pinned = true)
  sheet.move_boundary(0, 1)
  expect sheet.rulings.keys() == [1]
}

test "corrections stay with their words when the text is edited" {
  var sheet = Worksheet(city)
  sheet.begin(5, :option)
  sheet.rule(0, ruling => ruling.passage = :to(5))
  sheet.rewrite("My quiz\n{city}")
  sheet.rewrite(sheet.text.replace("Said", "Fuad"))
  expect shown(sheet).ends_with("option[a) Port] option[Fuad] option[b) Suez]")
  expect sheet.rulings.get(2)?.passage == :to(7)
}

test "a correction goes with the words that are deleted" {
  var sheet = Worksheet(city)
  sheet.begin(5, :note)
  sheet.rewrite(city.replace(" Said", ""))
  expect sheet.corrections.is_empty()
}

type Place = Int where 0 <= it < 8

test "moving boundaries never changes the pieces' kinds" (moves: List<(Place, Place)>) {
  var sheet = Worksheet("Quiz\n1. Which a) x b) y z")
  for (from, to) in moves {
    if from > 0 { sheet.move_boundary(from, to) }
  }

  expect sheet.layout().pieces.map(piece => piece.kind) == [:note, :question, :option, :option]
}

test "a question that turns out to be a passage gives the one above none of its options" {
  var sheet = Worksheet("1. He (go - goes)\n2. Ali saw (Cairo - Giza)")
  sheet.begin(5, :passage)
  expect shown(sheet).ends_with("option[goes)] passage[2. Ali saw (Cairo - Giza)]")
}

test "a question that's left out gives the one above no answer" {
  var sheet = Worksheet("1. Why? a) x b) y\n2. How? a) x b) y\nExplanation: so\nAnswer: b")
  sheet.begin(6, :note)
  expect sheet.layout().drafts().map(draft => draft.answer_lines.size) == [0]
}

test "corrections outlast a paste that mends a word on each side of them" {
  var sheet = Worksheet("Quizz\n{city}\nGood lick")
  sheet.begin(1, :note)
  sheet.rewrite("Quiz\n{city}\nGood luck")
  expect shown(sheet) == "note[Quiz] note[{city}] note[Good luck]"
}

const pair = "1. Why? a) x b) y\n2. How? a) x b) y"

test "a question that was missed, marked and then left out keeps what it gains" {
  text = "{city}\n2 Fire is a) hot b) cold"
  var sheet = Worksheet(text)
  for kind in [Kind.question, Kind.note] { sheet.begin(8, kind) }
  sheet.rewrite("{each("", "Quiz\n")}{text}\nAnswer: b")
  expect shown(sheet).ends_with("option[b) Suez] note[2 Fire is a) hot b) cold\nAnswer: b]")
}

test "a left-out question is known by its number only if it keeps an option or a word" {
  (pasted, is_in) = each(
    ("Flames are (hot - icy - damp)", false),
    ("Fire feels (warm - icy - damp)", false),
    ("Milk is (white - black - blue)", true),
  )
  var sheet = Worksheet("{city}\n2. Fire is (hot - cold - wet)")
  sheet.begin(8, :note)
  sheet.rewrite("{city}\n2. {pasted}")
  expect sheet.layout().drafts().map(it => it.options.size) == if is_in { [2, 3] } else { [2] }
}

test "a left-out question has its ruling and its parts when it's brought back after a paste" {
  var sheet = Worksheet("{pair}\nModel answer: a")
  sheet.rule(6, ruling => ruling.is_pinned = true)
  sheet.begin(6, :note)
  sheet.rewrite("1. How? a) x b) y\nModel answer: a\n2. Why? a) x b) y")
  sheet.begin(0, :question)
  expect shown(sheet) == shown(Worksheet(sheet.text)) and sheet.rulings.keys() == [0]
}

test "a left-out question's parts stay with it when its boundary is moved, changed or removed" {
  var sheet = Worksheet(pair)
  sheet.begin(6, :note)
  match each(0..4) {
    0 => sheet.move_boundary(6, 7)
    1 => sheet.begin(6, :note)
    2 => sheet.begin(6, :passage)
    else => sheet.remove_boundary(6)
  }

  expect sheet.layout().drafts().map(draft => draft.options.size) == [2]
}

test "the editor can give a left-out question's options to the one above" {
  var sheet = Worksheet("1. Why?\n2. junk\na) x\nb) y")
  for (word, kind) in [(2, Kind.note), (4, Kind.option), (6, Kind.option)] {
    sheet.begin(word, kind)
  }

  sheet.rewrite("Quiz\n{sheet.text}\nGood luck")
  expect sheet.layout().drafts().map(draft => draft.options.join("|")) == ["x|y"]
}

test "options that she marked aren't followed to a left-out question that has the same ones" {
  var sheet = Worksheet(pair)
  for (word, kind) in [(0, Kind.note), (10, Kind.option)] { sheet.begin(word, kind) }
  sheet.rewrite("1. How? a) x b) y\n2. Why? a) x b) y")
  expect shown(sheet) == "question[1. How?] option[a) x] option[b) y] note[2. Why? a) x b) y]"
}

test "a passage that begins as a deleted question did isn't left out in its place" {
  story = "The Nile {"runs to the sea ".repeat(8)}\n{city}"
  var sheet = Worksheet("The sun is?\na) hot\nb) cold\n\n{story}")
  sheet.begin(0, :note)
  sheet.rewrite(story)
  expect sheet.corrections.is_empty()
}
