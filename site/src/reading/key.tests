fn quotes(text: Str) -> List<Text> { read_key(text).map(entry => entry.quote()) }

test "a key is read in any of its usual layouts" {
  text = each(
    "Answer key\n1. b\n2. c",
    "Answers: 1-b, 2-c",
    "1b 2c",
    "1 b\n2 c",
    "(1) b (2) c",
    "Q1: b Q2: c",
    "1=b; 2=c",
    "1- b - 2- c",
    "Question 1 2\nAnswer b c",
  )
  expect quotes(text) == ["1) b", "2) c"]
}

test "an Arabic key keeps its digits" {
  expect quotes("الإجابات\n١- أ ، س٢: جـ ، 3) القاهرة") == ["١) أ", "٢) جـ", "3) القاهرة"]
}

test "answers that are numbers aren't taken for entries" {
  expect quotes("1- 4 - 2- 3.14 3) -5 4. 1/2 5. in 1952.")
    == ["1) 4", "2) 3.14", "3) -5", "4) 1/2", "5) in 1952."]
}

test "a blank entry and a table with a hole in it give no answers" {
  expect quotes("1.\n2. c") == ["2) c"]
  expect quotes("1 2 3\nb c").is_empty()
}

test "any text can be read as a key" (text: Text) {
  expect read_key(text).all(entry => not entry.answer.is_empty())
}

type Cell = a | b | c | blank
type Cells = List<Cell> where 3 <= it.size <= 5

// A key's heading, and each entry with its number at # and its letter at L.
table Row         | heading: Str | entry: Str | is_legible: Bool {
  forward         | "Answers: "  | "#-L "     | true
  backward        | ""           | "L #- "    | false
  backward_titled | "الإجابات: " | "L #- "    | false
  backward_bare   | "Answers "   | "L-# "     | false
}

test "a key's row gives a number its own letter, or else none" (cells: Cells, row: Row) {
  letters = cells.map(cell => Text(if cell == :blank { "d" } else { cell.name }))
  written = List.filled_by(letters.size, at => {
    row.entry.replace("#", "{at + 1}").replace("L", letters[at])
  })

  right = List.filled_by(letters.size, at => "{at + 1}) {letters[at]}")
  found = quotes("{row.heading}{written.join("").trim()}")
  expect found == right or (found.is_empty() and not row.is_legible)
}

test "a key's table gives each number its own letter, or none if a cell is blank" (cells: Cells) {
  (top, bottom) = each(("", ""), ("Question", "Answer"), ("Q", "A"), ("س", "ج"), ("No.", "Ans."))
  numbers = List.filled_by(cells.size, at => "{at + 1}")
  letters = cells.map(cell => Text(if cell == :blank { "" } else { cell.name }))
  right = List.filled_by(cells.size, at => "{numbers[at]}) {letters[at]}")
  expect quotes("{top} {numbers.join(" ")}\n{bottom} {letters.join(" ")}")
    == if cells.has(:blank) { List<Text>() } else { right }
}
