fn texts(text: Str) -> List<Text> { split_words(text).map(word => word.text) }

test "words end at labels, but not inside a number or a blank" {
  expect texts("1.Pi? (a)3.14(b)....") == ["1.", "Pi?", "(a)", "3.14", "(b)", "...."]
}

test "direction marks and Windows line ends are dropped" {
  expect join(split_words("\u{feff}\u{200f}أ\u{200f})  نعم\r\n\r\nب) لا")) == "أ) نعم\nب) لا"
}

test "gaps are told apart" {
  gaps = split_words("a b  c\td\ne \n f\n \ng").map(word => word.gap)
  expect gaps == [:paragraph, :space, :wide, :wide, :line, :line, :paragraph]
}

test "nothing that can be seen is lost" (text: Text) {
  seen = text.char_list().filter(char => not char.is_space() and not is_invisible(char))
  expect texts(text).join("").char_list() == seen
}

expect lines_of(split_words("a b\nc")) == [Span { start: 0, end: 2 }, Span { start: 2, end: 3 }]
