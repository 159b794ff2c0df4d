import ./helpers { imported, ready_answers }

fn quotes(text: Str) -> List<Text> { read_key(text).map(entry => entry.quote()) }

test "a key is read in any of its usual layouts" {
  text = each(
    "Answer key\n1. b\n2. c",
    "Answers: 1-b, 2-c",
    "1b 2c",
    "1 b\n2 c",
    "(1) b (2) c",
    "Q1: b Q2: c",
    "1=b; 2=c",
    "1- b - 2- c",
    "Question 1 2\nAnswer b c",
  )
  expect quotes(text) == ["1) b", "2) c"]
}

test "an Arabic key keeps its digits" {
  expect quotes("الإجابات\n١- أ ، س٢: جـ ، 3) القاهرة") == ["١) أ", "٢) جـ", "3) القاهرة"]
}

test "answers that are numbers aren't taken for entries" {
  expect quotes("1- 4 - 2- 3.14 3) -5 4. 1/2 5. in 1952.")
    == ["1) 4", "2) 3.14", "3) -5", "4) 1/2", "5) in 1952."]
}

test "a blank entry and a table with a hole in it give no answers" {
  expect quotes("1.\n2. c") == ["2) c"]
  expect quotes("1 2 3\nb c").is_empty()
}

test "any text can be read as a key" (text: Text) {
  expect read_key(text).all(entry => not entry.answer.is_empty())
}

type Cell = a | b | c | blank
type Cells = List<Cell> where 3 <= it.size <= 5

// A key's heading, and each entry with its number at # and its letter at L.
table Row         | heading: Str | entry: Str | is_legible: Bool {
  forward         | "Answers: "  | "#-L "     | true
  backward        | ""           | "L #- "    | false
  backward_titled | "الإجابات: " | "L #- "    | false
  backward_bare   | "Answers "   | "L-# "     | false
}

test "a key's row gives a number its own letter, or else none" (cells: Cells, row: Row) {
  letters = cells.map(cell => Text(if cell == :blank { "d" } else { cell.name }))
  written = List.filled_by(letters.size, at => {
    row.entry.replace("#", "{at + 1}").replace("L", letters[at])
  })

  right = List.filled_by(letters.size, at => "{at + 1}) {letters[at]}")
  found = quotes("{row.heading}{written.join("").trim()}")
  expect found == right or (found.is_empty() and not row.is_legible)
}

test "a key's table gives each number its own letter, or none if a cell is blank" (cells: Cells) {
  (top, bottom) = each(("", ""), ("Question", "Answer"), ("Q", "A"), ("س", "ج"), ("No.", "Ans."))
  numbers = List.filled_by(cells.size, at => "{at + 1}")
  letters = cells.map(cell => Text(if cell == :blank { "" } else { cell.name }))
  right = List.filled_by(cells.size, at => "{numbers[at]}) {letters[at]}")
  expect quotes("{top} {numbers.join(" ")}\n{bottom} {letters.join(" ")}")
    == if cells.has(:blank) { List<Text>() } else { right }
}

test "a key that was copied backward gives no answers" {
  expect imported("1. Why? a) x b) y\n2. How? a) x b) y\nالإجابات\nأ 1- ب 2- أ 3-").is_empty()
}

test "a key gives no question its neighbor's answer" {
  questions = [1, 2, 3].map(number => "{number}. Why? a) x b) y c) z").join("\n")
  key = each("الإجابات: أ 1- ب 2- ج 3-", "Q\t1\t2\t3\nA\tb\t\tc")
  expect ready_answers("{questions}\n{key}").is_empty()
}

test "a row of the key isn't a question with numbered options" {
  expect imported("1. Why? a) x b) y\n2. How? a) x b) y\nKey\n(1) a (1) b (2) y")
    == ["How? x|y = y"]
}

test "a key's heading may name its paper, and its entries may be exercises" {
  key = each("الإجابة (أ)\n١- x\n٢- y", "Key\nExercise 1: x\nExercise 2: y")
  expect ready_answers("1. Why? a) x b) y\n2. How? a) x b) y\n{key}") == ["x", "y"]
}

test "a key may repeat an exam's headings" {
  (one, two) = each(("Question One:", "Question Two:"), ("السؤال الأول:", "السؤال الثاني:"))
  exam =
    "{one} Read the text:\nRain.\n1. Why? a) x b) y\n2. How? a) x b) y\n{two}\n3. Who? a) x b) y"
  key = each(
    "{one} 1-a 2-b\n{two} 3-a",
    "{one}\n1. x\n2. y\n{two}\n3. x",
    "{one} Passage\n1. x\n2. y\n{two}\n3-a",
  )
  expect imported("{exam}\nAnswers\n{key}")
    == ["<Rain.> Why? x|y = x", "<Rain.> How? x|y = y", "Who? x|y = x"]
}

test "a key that follows a passage isn't part of it" {
  passage = "Read the text (it's short. Take care) for question 1 and say yes or no. Rain."
  expect imported("1. Why? a) x b) y\n{passage}\nAnswers\nMr Hany wishes you luck.\n1. y")
    == ["<Rain.> Why? x|y = y"]
}
