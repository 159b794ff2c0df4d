import ../samples/samples
import ./helpers { outcomes }
import ./pieces

test "the mixed sample" {
  expect outcomes(Worksheet(samples.revision)) == [
    "أسوان", "البحر المتوسط", "أ و ب معًا", "الجمالية", "١٩٨٨", "broken_lettering",
    "conflicting", "at sunset", "missing_answer", "Both a and b",
  ]
  ready = Review(Worksheet(samples.revision)).ready()
  expect ready.map(it => it.keeps_order) == [false, false, true, false, false, false, true]
  expect ready.map(it => Text(it.passage?.first_chars(4) else ""))
    == ["", "", "", "وُلد", "وُلد", "Ever", "Ever"]
}

test "the sample with ticks and answer lines" {
  expect outcomes(Worksheet(samples.grammar))
    == ["will stay", "since", "modern", "was built", "conflicting", "missing_passage"]
}

test "the sample whose key is a table" {
  expect outcomes(Worksheet(samples.science)) == ["الماء", "Newton", "-5", "جميع ما سبق", "١٢"]
}

test "an answer line that's only a sign is one of the tutor's answers" {
  (right, wrong) = each((">", "<"), ("-", "+"), ("∈", "⊂"), ("✓", "✗"))
  text = "1. Which?\na) {right}\nb) {wrong}\nAnswer: {each(right, "({right})")}"
  expect outcomes(Worksheet("{text}{each("", "\nKey: 1-a")}")) == [right]
  expect outcomes(Worksheet("{text}\nKey: 1-b")) == ["conflicting"]
}

test "a tick or a cross on an answer line isn't overruled by the key" {
  (mark, letter) = each(("(✓)", "b"), ("×", "a"))
  expect outcomes(Worksheet("1. Hot?\na) True\nb) False\nAnswer: {mark}\nKey: 1-{letter}"))
    == ["conflicting"]
}

test "a space for the student is no answer, even if an option looks like it" {
  blank = each("......", "…", "____", "---", "ــــ", "(   )", "[ ]", "☐", "؟")
  text = "1. I like ... tea.\na) the\nb) ......\nc) ---\nAnswer: {blank}"
  expect outcomes(Worksheet(text)) == ["missing_answer"]
  expect outcomes(Worksheet("{text}\nKey: 1-a")) == ["the"]
}

test "a mistyped number holds back both questions, and leaves a stray in the key" {
  sheet = Worksheet("1. Q? a) w b) x\n1. R? a) y b) z\nKey: 1-a 2-b")
  expect outcomes(sheet) == ["shared_number", "shared_number"]
  expect Review(sheet).strays.map(entry => entry.quote()) == ["2) b"]
}

fn chosen(text: Str, answer: Str) -> Worksheet {
  var sheet = Worksheet(text)
  sheet.rule(0, ruling => ruling.choice = Choice { stem: "Which?", answer })
  sheet
}

test "the editor's choice outranks the key, and stays with its words" {
  var sheet = chosen("1. Which? (Port Said - Suez - Tanta)\nKey: 1-a", "Suez")
  expect outcomes(sheet) == ["Suez"]
  sheet.rewrite(sheet.text.replace("Said -", "Said - Aswan -"))
  expect outcomes(sheet) == ["Suez"]
}

test "a choice lapses if its question or option is reworded" {
  var sheet = chosen("1. Which? a) Giza b) Suez\nKey: 1-a", "Suez")
  sheet.rewrite(sheet.text.replace(each("Which", "Suez"), "Other"))
  expect outcomes(sheet) == ["stale_choice"]
}

test "a choice outlasts the retyping of its question's number" {
  (rest, stages) =
    each((" - Which?", "1||2"), ("Which?", "1. |1.|1||2|2.|2. "), (": Which?", "Question 1|Q|Q2"))
  texts = stages.split('|').list().map(number => "{number}{rest}\na) Giza ✓ b) Suez")
  var sheet = chosen(texts[0], "Suez")
  for text in texts { sheet.rewrite(text) }
  expect outcomes(sheet) == ["Suez"]
}

test "a choice stays with its question when a corrected worksheet is pasted over it" {
  var sheet = chosen("1. Which? a) Giza ✓ b) Suez", "Suez")
  sheet.rewrite("Quiz\n{sheet.text}\n2. Why? a) x ✓ b) y")
  expect outcomes(sheet) == ["Suez", "x"]
  sheet.rewrite("Test\n1) What? a) Giza ✓ b) Suez\n2) Why? a) x ✓ b) z")
  expect outcomes(sheet) == ["stale_choice", "x"]
}

test "a deleted question's choice doesn't go to its twin" {
  twin = "Which? a) Giza ✓ b) Suez"
  var sheet = chosen("Question 1: {twin}\nQuestion 2: {twin}", "Suez")
  sheet.rewrite("Question 2: {twin}")
  expect outcomes(sheet) == ["Giza"]
}

test "an attachment stays with its passage, and holds its question back if that's deleted" {
  (rain, sun) = ("Read the text:\nRain.\n", "Read the text:\nSun.\n")
  (first, last) = ("1. Why? a) x ✓ b) y\n", "2. How? a) x ✓ b) y\n")
  var sheet = Worksheet("{rain}{first}{sun}{last}")
  sheet.rule(Review(sheet).findings[1].start, ruling => ruling.passage = :to(0))
  sheet.rewrite("Read the text:\nWind.\n{sheet.text}")
  expect Review(sheet).ready()[1].passage == "Rain."
  sheet.rewrite(sheet.text.replace(rain, "Passage: Rain!\n"))
  expect Review(sheet).ready()[1].passage == "Rain!"
  sheet.rewrite("{sun}{last}")
  expect outcomes(sheet) == ["missing_passage"]
  sheet.rewrite("{sheet.text}{rain}")
  expect outcomes(sheet) == ["missing_passage"]
}

test "an attachment outlasts a keystroke at its passage's first word" {
  var sheet =
    Worksheet("Now read the text:\nRain.\n1. Why? a) x ✓ b) y\nPart B\n2. How? a) x ✓ b) y")
  sheet.rule(Review(sheet).findings[1].start, ruling => ruling.passage = :to(0))
  sheet.rewrite(sheet.text.replace("Now ", each("", "Please now ")))
  expect Review(sheet).ready().map(question => copy question.passage) == ["Rain.", "Rain."]
}

test "a choice that was saved with a tick in its words still stands" {
  option = each("Suez (✓)", "[ ✔ ] Suez", "Suez √")
  expect outcomes(chosen("1. Which? a) Giza. b) {option}.\nKey: 1-a", "{option}.")) == ["Suez."]
  expect outcomes(chosen("1. Which? a) Giza b) {option}\nKey: 1-a", option)) == ["Suez"]

  var sheet = Worksheet("1. Which?\n(✓) a) Giza\nb) Suez")
  sheet.rule(0, ruling => ruling.choice = Choice { stem: "Which?\n(✓)", answer: "Suez" })
  expect outcomes(sheet) == ["Suez"]
}

test "a choice of true that was saved without its label still stands" {
  (saved, option) = each(("صح", "صح (√)"), ("True.", "✓ True."))
  text = "1. Which? a) {option} b) False ✗"
  expect outcomes(chosen("{text}\nKey: 1-b", saved)) == [option]
  expect outcomes(chosen("{text}\nKey: 1-a", "False ✗")) == ["False ✗"]
}

test "a choice that was saved beside a tick between options still stands" {
  expect outcomes(chosen("1. Which? a) Giza * b) Suez", "Suez")) == ["Suez"]
  expect outcomes(chosen("1. Which? a) Giza, b) Suez, ✓ c) Qena", "Giza,")) == ["Giza"]
}

test "a choice isn't handed to another option when its comma is changed" {
  var sheet = chosen("1. Which?\na) Yes\nb) Yes,\nc) Yes, sir\nKey: 1-c", "Yes,")
  expect outcomes(sheet) == ["Yes,"]
  sheet.rewrite(sheet.text.replace("b) Yes,", "b) Yes!"))
  expect outcomes(sheet) == ["stale_choice"]
}

test "a choice settles skipped letters, unless an option refers to them" {
  expect outcomes(chosen("1. Which?\na) x\nc) y\nd) z", "z")) == ["z"]
  expect outcomes(chosen("1. Which?\na) x\nc) y\nd) a and c", "x")) == ["shifted_references"]
}

test "a question is held back if its passage was left out of the text" {
  var sheet = Worksheet("Read the passage:\n1. Why? a) x ✓ b) y")
  expect outcomes(sheet) == ["missing_passage"]
  sheet.rule(3, ruling => ruling.passage = :detached)
  expect outcomes(sheet) == ["x"]
}

test "boundaries may be put anywhere" (corrections: List<(u8, pieces.Kind?)>) {
  var sheet = Worksheet(samples.grammar)
  for (word, kind) in corrections {
    sheet.corrections[word] = if kind is some(begun) { :begins(begun) } else { :joins_previous }
  }

  review = Review(sheet)
  expect review.findings.size == review.layout.pieces.count(piece => piece.kind == :question)
}

test "a key that may mean a place or a value is held back, in either script's digits" {
  sums = """
    س١: ناتج ١+٢؟
    (١) ٣ (٢) ١ (٣) ٢
    س٢: ناتج ١+١؟
    (١) ٣ (٢) ٢ (٣) ٤
    س٣: ناتج ٤+٤؟
    (١) ٧ (٢) ٨ (٣) ٩
    الإجابات
    """
  expect outcomes(Worksheet("{sums}\n{each("١- ٣\n٢- ٢\n٣- ٢", "1- 3\n2- 2\n3- 2")}"))
    == ["conflicting", "٢", "٨"]
}
