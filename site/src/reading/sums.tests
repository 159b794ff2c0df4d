import ./helpers { holds, imported, ready_answers }

test "a sum with no number in front keeps its own first number" {
  text = """
    5 - 3 = ......
    a) 2 ✓ b) 3 c) 8
    6 - 2 = ......
    a) 3 b) 4 ✓ c) 8
    8 / 2 = ......
    a) 4 ✓ b) 2 c) 6
    ٩ - ٤ = ......
    أ) ٥ ✓ ب) ٣ ج) ٨
    """
  expect imported(text) == [
    "5 - 3 = ...... 2|3|8 = 2",
    "6 - 2 = ...... 3|4|8 = 4",
    "8 / 2 = ...... 4|2|6 = 4",
    "٩ - ٤ = ...... ٥|٣|٨ = ٥",
  ]
}

test "questions that are numbered with a spaced dash may begin with a digit" {
  sums = "1 - 3 + 4 = ......\na) 7 b) 6\n2 - 9 - 4 = ......\na) 5 b) 6\nAnswers: 1-a 2-a"
  expect imported(sums) == ["3 + 4 = ...... 7|6 = 7", "9 - 4 = ...... 5|6 = 5"]
  text = """
    11 - 25% of 80 is
    a) 20 b) 25
    12 - The capital of Egypt is
    a) Cairo b) Giza
    Answers: 11-a 12-a
    """
  expect imported(text) == ["25% of 80 is 20|25 = 20", "The capital of Egypt is Cairo|Giza = Cairo"]
}

test "a sum that follows a key isn't more of that key" {
  (sum, answer) = each(
    ("5 - 3 = ......\na) 2 ✓ b) 3", "2"),
    ("5 - 3 = ......\n(1) 2 ✓\n(2) 3", "2"),
    ("5 - 3 = ...... a) 2 ✓ b) 3", "2"),
    ("10 - 4 ☐ 8 - 2\na) < b) > c) = ✓", "="),
    ("10 - 4 ☐ 8 - 2 a) < b) > c) = ✓", "="),
  )
  expect ready_answers("1. Why? a) x b) y\nKey: 1-b\n2. {sum}\n8. How? a) 1 ✓ b) 2")
    == ["y", answer, "1"]
}

test "a sum with no blank is a question, even directly after a key" {
  expect holds("1. Why? a) x b) y\nKey: 1-a\n2. 5 + 3 = a) 8 b) 7\n3. How? a) x b) y")
    == [none, :missing_answer, :missing_answer]
}
