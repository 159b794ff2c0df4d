// Questions that have only numbers and signs, which may look like a key.
import ./helpers { holds, imported, ready_answers }

test "a question that compares numbers is found among the others" {
  text = """
    Math Quiz - Primary 4
    Choose the correct answer:
    1. 5 + 3 = ......
    a) 8 b) 7 c) 6
    2. 354 ...... 345
    a) < b) > c) =
    3. 6 × 7 = ......
    a) 42 b) 48 c) 36
    4. 0.5 ...... 0.75
    a) < b) > c) =
    5. 1 m = ...... cm
    a) 10 b) 100 c) 1000

    Answers: 1-a 2-b 3-a 4-a 5-b
    """
  expect ready_answers(text) == ["8", ">", "42", "<", "100"]
}

test "a question that compares numbers gives no answers to the others" {
  text = """
    1. 2 ...... 3
    a) < b) > c) =
    2. What is 6 × 7?
    a) 42 b) 48 c) 36
    3. What is 5 + 3?
    a) 8 b) 7 c) 6
    """
  expect holds(text) == [:missing_answer, :missing_answer, :missing_answer]
  expect ready_answers("{text}\nKey: 1-a 2-a 3-a") == ["<", "42", "8"]
}

test "a question's options may be operations, or the signs of sets" {
  text = """
    1. 5 ...... 3 = 15
    a) + b) - c) × d) ÷
    2. 354 ...... 345
    (a) < (b) > ✓ (c) =
    3. 3 ...... \{1, 2, 3}
    a) ∈ b) ∉
    c) ⊂ d) ⊄

    Key: 1-c 3-a
    """
  expect ready_answers(text) == ["×", ">", "∈"]
}

test "a minus in a bracketed list is an option" {
  options = each("(+ ، - ، × ، ÷)", "(+، -، ×، ÷)", "( + - - - × - ÷ )")
  expect imported("١- ٥ ...... ٣ = ١٥ {options}\nالإجابات: ١- ج") == ["٥ ...... ٣ = ١٥ +|-|×|÷ = ×"]
}

test "a key's table is told from a question that compares numbers" {
  questions = """
    1. 2 ...... 3
    a) < b) > c) =
    2. What is 6 × 7?
    a) 48 b) 42 c) 36
    3. What is 9 - 3?
    a) 8 b) 7 c) 6
    """
  rows = each("| 1 | 2 | 3 |\n| a | b | c |", "1 - 2 - 3\na - b - c", "(1) (2) (3)\n(a) (b) (c)")
  expect ready_answers("{questions}\n\n{rows}") == ["<", "42", "6"]
}

test "a question with one number and one option on its line isn't a row of a key" {
  question = each("1. ½ ☐ ¼ a) <\nb) >", "√2 ☐ ℕ a) ∈\nb) ∉")
  expect holds("{question}\n2. Why? a) x b) y") == [:missing_answer, :missing_answer]
}

test "a question of algebra isn't a row of a key" {
  expect holds("1. a × 2b =\na) 2ab b) 3ab\n2. Capital? a) Cairo b) Giza")
    == [:missing_answer, :missing_answer]
}
