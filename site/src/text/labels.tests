test "a question's number is read however it's written" {
  text = each(
    "3. Why",
    "3) Why",
    "(3) Why",
    "3 - Why",
    "3-Why",
    "Q3 Why",
    "Q.3: Why",
    "Question (3): Why",
    "٣- Why",
    "( ٣ ) Why",
    "س٣: Why",
    "س 3/ Why",
    "٣ ـ Why",
    "السؤال الثالث: Why",
  )
  expect read_label(text)?.number() == 3
  expect without_label(text) == "Why"
}

test "an option's letter is read in either script" {
  label = read_label(each("c) 12", "(C) 12", "c.12", "[c] 12", "ج- 12", "(جـ) 12", "ج)12"))
    else panic("that's a label")
  expect Lettering.lower.position_of(label.symbol) == 2 and label.rest == "12"
}

test "ordinary text has no label" {
  text =
    each("3.14 is pi", "1/2 of it", "1952. A year", "e.g. this", "a cat", "(a cat)", "", "و هو")
  expect read_label(text) is none
}

test "a minus sign after a label is kept" {
  expect without_label(each("a) -5", "a- -5", "(أ) -5", "Q1: -5")) == "-5"
  expect without_label("a) - 5") == "- 5"
}

test "jeem is third in the abjad, and fifth in a list that Word lettered" {
  expect Lettering.of(["أ", "ب", "ج", "د"]).position_of("ج") == 2
  expect Lettering.of(["أ", "ب", "ت", "ث"]).position_of("ج") == 4
}

test "a printed symbol stands for its own position" (lettering: Lettering) {
  position = each(0..8)
  expect lettering.position_of(lettering.symbol(position)) == position
}
