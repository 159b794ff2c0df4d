import ./fixtures { label_shapes }
import ./helpers { holds, imported, in_full, with_labels }
import ./worksheet { Worksheet }

const ticked_capitals = """
  1. Capital of Sudan?
  a) Juba
  b) Khartoum (✓)
  c) Cairo
  2. Capital of Libya?
  a) Tripoli √
  b) Tunis
  c) Cairo
  """

test "a tick in brackets, or a last √, conflicts with a key that says otherwise" {
  expect holds("{ticked_capitals}\nAnswers: 1-a 2-b") == [:conflicting, :conflicting]
}

test "a tick that the key agrees with is taken off" {
  expect imported("{ticked_capitals}\nAnswers: 1-b 2-a") == [
    "Capital of Sudan? Juba|Khartoum|Cairo = Khartoum",
    "Capital of Libya? Tripoli|Tunis|Cairo = Tripoli",
  ]
}

test "a tick in brackets is an answer where there's no key" {
  text = """
    ١- عاصمة السودان؟
    أ) جوبا   ب) الخرطوم ( √ )   ج) القاهرة
    ٢- عاصمة ليبيا؟
    أ) طرابلس [✔]   ب) تونس   ج) القاهرة
    """
  expect imported(text) == [
    "عاصمة السودان؟ جوبا|الخرطوم|القاهرة = الخرطوم",
    "عاصمة ليبيا؟ طرابلس|تونس|القاهرة = طرابلس",
  ]
}

test "a square root isn't a tick, and nor is a mark that's the whole option" {
  text = """
    1. The side of a square of area 4 is
    a) √2 b) 2√2 c) √ 3 d) 2
    2. The moon is a star.
    a) (√) b) (×)
    Answers: 1-d 2-b
    """
  expect imported(text)
    == ["The side of a square of area 4 is √2|2√2|√ 3|2 = 2", "The moon is a star. (√)|(×) = (×)"]
}

test "a ticked box, or a remark that an option is right, conflicts with the key" {
  mark = each("☑", "(correct answer)", "(الإجابة الصحيحة)")
  expect holds("1. Capital?\na) Giza {mark}\nb) Cairo\nKey: 1-b") == [:conflicting]
}

test "a tick before a full stop is an answer, and isn't printed" {
  text = """
    1. The pyramids are in
    a) Luxor.
    b) Giza (✓).
    c) Aswan.
    2. يقع السد العالي في
    أ) الأقصر.
    ب) أسوان ✓.
    3. The Nile is in Asia.
    a) True (✓).
    b) False (×).
    Answers: 1-a 3-b
    """
  expect holds(text) == [:conflicting, none, none]
  expect imported(text) == [
    "يقع السد العالي في الأقصر.|أسوان. = أسوان.",
    "The Nile is in Asia. True (✓).|False (×). = False (×).",
  ]
}

test "a remark that an option is right doesn't begin a bracketed list" {
  question = "1. Capital? (Giza - Cairo (correct answer) - Qena)"
  expect imported(question) == ["Capital? Giza|Cairo|Qena = Cairo"]
  expect holds("{question}\nKey: 1-a") == [:conflicting]
}

test "a star between two options is on the first, unless it's joined to the next letter" {
  text = """
    1. Capital of Sudan?
    a) Juba b) Khartoum * c) Cairo
    ٢- عاصمة ليبيا؟
    أ) طرابلس *    ب) تونس    ج) القاهرة
    3. Capital of Egypt?
    a) Giza b) Qena *c) Cairo
    """
  expect imported(text) == [
    "Capital of Sudan? Juba|Khartoum|Cairo = Khartoum",
    "عاصمة ليبيا؟ طرابلس|تونس|القاهرة = طرابلس",
    "Capital of Egypt? Giza|Qena|Cairo = Cairo",
  ]
  expect holds("{text}\nAnswers: 1-c 2-a 3-c") == [:conflicting, none, none]
}

test "a tick that's joined to a letter's bracket is on that option" {
  expect in_full(Worksheet("1. The capital of Egypt is (a) Tanta (b) Qena ✓(c) Cairo"))
    == ["The capital of Egypt is [Tanta|Qena|Cairo] = Cairo"]
}

test "a tick that's joined to any option's label is on that option, and is never printed" {
  (tick, ticked) = (each("✓", "✔\u{fe0f}", "✅", "☑", "*"), each(0..3))
  (letters, shape) = (each("a b c", "أ ب ج"), label_shapes[each(0..label_shapes.size)])
  options = with_labels(letters, shape, each(" ", "\t", "\n"), ticked: ticked, tick: tick)
  expect in_full(Worksheet("1. Which one{options}"))
    == ["Which one [item0|item1|item2] = item{ticked}"]
}
