fn quotes(text: Str) -> List<Text> { read_key(text).map(entry => entry.quote()) }

test "a key is read in any of its usual layouts" {
  text = each(
    "Answer key\n1. b\n2. c",
    "Answers: 1-b, 2-c",
    "1b 2c",
    "1 b\n2 c",
    "(1) b (2) c",
    "Q1: b Q2: c",
    "1=b; 2=c",
    "1- b - 2- c",
    "Question 1 2\nAnswer b c",
  )
  expect quotes(text) == ["1) b", "2) c"]
}

test "an Arabic key keeps its digits" {
  expect quotes("الإجابات\n١- أ ، س٢: جـ ، 3) القاهرة") == ["١) أ", "٢) جـ", "3) القاهرة"]
}

test "answers that are numbers aren't taken for entries" {
  expect quotes("1- 4 - 2- 3.14 3) -5 4. 1/2 5. in 1952.")
    == ["1) 4", "2) 3.14", "3) -5", "4) 1/2", "5) in 1952."]
}

test "a blank entry and a table with a hole in it give no answers" {
  expect quotes("1.\n2. c") == ["2) c"]
  expect quotes("1 2 3\nb c").is_empty()
}

test "any text can be read as a key" (text: Text) {
  expect read_key(text).all(entry => not entry.answer.is_empty())
}
