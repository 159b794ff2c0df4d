test "numbers are read in either script, or a mix" {
  expect read_number(each("12", "١٢", "۱۲", "1٢")) == 12
  expect read_number(each("", "1a", "-1", "99999999999999999999")) is none
}

test "a number that's written reads back" (number: u32, direction: Direction) {
  expect read_number(write_number(number, direction)) == Int(number)
}

expect write_number(105, :rtl) == "١٠٥"

test "spellings of one word have the same terms" {
  expect terms(each("الإجابة:", "الاجابه", "الإِجَابَـــة")) == ["الاجابه"]
  expect terms("Q٣: Both (A)&(B)") == ["q", "3", "both", "a", "b"]
}

test "a sentence keeps its direction when it quotes the other language" {
  expect direction_of(each("DNA هو اختصار لكلمة", "معنى raining cats and dogs", "٣ + ٤")) == :rtl
  expect direction_of(each("The word كتاب means", "كتاب means what?", "3 - 4", "")) == :ltr
}

test "folding any text twice changes nothing more" (text: Text, offset: u16) {
  folded = fold("{text}{Char(u32(0xfb50 + Int(offset) % 0x3b0))}")
  expect fold(folded) == folded
}
