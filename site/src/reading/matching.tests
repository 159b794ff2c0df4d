import ../text/words { split_words }
import ./find_boundaries { find_boundaries }
import ./helpers { holds, ready_answers }
import ./pieces

fn drafted(text: Str) -> List<Draft> {
  all = split_words(text)
  drafts.gather(all, pieces.cut(find_boundaries(all)))
}

fn meant(answer: Str, options: Str = "a) Giza b) Cairo c) a village") -> List<Size?> {
  var all = meanings(answer, drafted("1. Which? {options}")[0])
  all.dedup()
  all
}

test "an answer may be a letter in either script, the option's words, or both" {
  answer = each("b", "(B)", "ب", "cairo.", "b) Cairo", "b (Cairo)", "b - because it's big")
  expect meant(answer) == [1]
  expect meant("a village") == [2]
  expect meant("12", options: "أ) ١٠ ب) ١٢") == [1]
}

test "an answer that points two ways keeps both" {
  expect meant(each("a or b", "أ ، ب", "a/b", "a) Cairo")) == [0, 1]
  expect meant("a", options: "a) an b) a c) the") == [0, 1]
  expect meant("1", options: "(1) 2 (2) 1") == [0, 1]
}

test "an answer that fits nothing isn't guessed at" {
  expect meant(each("d", "Suez", "2", "?")) == [none]
  expect meant("b) Suez") == [1, none]
  expect meant("5", options: "a) -5 b) 0.5") == [none]
}

test "vowel marks decide between options that differ only in those" {
  expect meant("العلمَ", options: "أ) العلمُ ب) العلمَ") == [1]
  expect meant("العلم", options: "أ) العلمُ ب) العلمَ") == [none]
}

test "the digits' script decides only between options that differ in nothing else" {
  expect meant("٣", options: "a) 3 b) ٣") == [1] and meant("3", options: "a) 3 b) ٣") == [0]
  expect meant("۳", options: "a) 3 b) ٣") == [none]
  expect meant("Co٢", options: "a) CO2 b) Co2") == [1]
}

fn matched(key_text: Str) -> List<Text> {
  sheet = drafted("1. Q? a) x b) y\n2. Q? a) x b) y\n١- س؟ أ) س ب) ص\n٢- س؟ أ) س ب) ص")
  match_entries(sheet, key.read_key(key_text)).map(found => {
    if found is some(entries) { entries.map(entry => entry.answer).join("") } else { "?" }
  })
}

test "sections that start again from one are paired with the key's sections" {
  expect matched("1-a 2-b\n١-ب ٢-أ") == ["a", "b", "ب", "أ"]
}

test "a shared number isn't matched if the sections don't line up" {
  expect matched(each("1-a 2-b", "١-ب ٢-أ\n1-a 2-b")) == ["?", "?", "?", "?"]
  expect matched("1-a 2-b\n١-ب") == ["a", "b", "?", "?"]
}

test "a letter with a sign of its own is never taken for just that letter" {
  answer = each("#+", "#++", "#²", "√#", "#°", "|#| > ∞", "#) ≠").replace("#", each("a", "B", "أ"))
  expect meant(answer).has(none)
}

test "a letter is still one among marks that only set it off" {
  expect meant(each("b ✓", "b √", "*b*", "→ b", "=> b", "> b", "b (×)", "[b].", "b 👍", "| b |"))
    == [1]
}

test "a box in an answer line is no blank, but the option that's a box" {
  text = "1. Which is a square? a) □ b) ○\nAnswer: □"
  expect ready_answers(text) == ["□"] and holds("{text}\nAnswers: 1-b") == [:conflicting]
}

test "an answer whose letter and sign disagree is held back" {
  answer = each("Key: 1- a) >", "Answer: (a) >", "الإجابة: أ >")
  expect holds("1. 5 ...... 3\na) < b) > c) =\n{answer}") == [:conflicting]
}

test "an answer such as “c++” isn't taken for the third option" {
  text = each(
    "1. Which? a) C++ b) Java c) Go\nAnswer: c++",
    "1. Which group? a) O+ b) A + c) B\nAnswer: A+",
  )
  expect holds(text) == [:conflicting]
}

test "a section doesn't get another's key because their numbers are the same" {
  two = "1. Why? a) x b) y\n2. How? a) x b) y"
  text = each(
    "Section A\n{two}\nSection B\n{two}\nAnswers\nSection B: 1-a 2-a\nSection A: 1-b 2-b",
    "Section A\n{two}\nAnswers: 1-a 2-a\nCorrection: 1-b 2-b\nSection B\n{two}",
  )
  expect holds(text).all(hold => hold == :shared_number)
}

test "a number that only one question has isn't answered by another section's key" {
  text = """
    Section A
    1. The capital of Egypt is a) Cairo b) Giza
    Section B
    1. 2 + 2 = ...... a) 3 b) 4
    2. 3 + 3 = ...... a) 6 b) 7
    Answers:
    """
  expect holds("{text}\nSection A: 1-a 2-b") == [:shared_number, :shared_number, :shared_number]
  expect ready_answers("{text}\nSection A: 1-a\nSection B: 1-b 2-a") == ["Cairo", "4", "6"]
}

test "a key that names one section doesn't answer another whose first question is missing" {
  text = "Section A\n1. Why? a) x b) y\nSection B\n2. How? a) x b) y\nAnswers:\nSection A: 1-a"
  expect holds("{text} 2-b") == [none, :shared_number]
  expect ready_answers("{text}\nSection B: 2-b") == ["x", "y"]
}
