// A browser mirrors a sign such as "<" in right-to-left text, so its direction is its meaning.
import test_tabs { BrowserTab, css }
import ../text/script { Direction }
import ./helpers { banked, open_pasted, step, word }

with test_tabs

// How many of the elements that match have just this text, left to right and right to left.
fn drawn(tab: BrowserTab, selector: Str, text: Str) -> (Size, Size) {
  (
    tab.count(css("{selector}:dir(ltr)", text: text)),
    tab.count(css("{selector}:dir(rtl)", text: text)),
  )
}

test "less-than points at the smaller number in the preview, on every paper and on every key" {
  tab = open_pasted("""
    اختر الإجابة الصحيحة:
    ١- ٣ ...... ٥
    أ) < ب) > ج) =
    ٢- قارن: 3 ...... 5
    أ) < ب) > ج) =
    3. 3 ...... 5
    a) < b) > c) =

    الإجابات: ١- أ ٢- أ ٣- أ
    """)
  expect drawn(tab, ".word", "<") == (1, 2)
  tab.click("Bank")
  tab.click("Download JSON")
  expect tab.texts(css("td:nth-child(2) .written")) == ["<", "<", "<"]
  expect tab.downloads()[0].text().count(`"answer_index": 0`) == 3
  expect tab.downloads()[0].text().words().list().join("").count(`"options":["<",">","="]`) == 3
  tab.click("Papers")
  for name in ["Paper A", "Paper B", "Paper C"] {
    tab.click(step(name))
    expect drawn(tab, ".item[dir=rtl] .written", "<") == (0, 2)
    expect drawn(tab, ".item[dir=ltr] .written", "<") == (1, 0)
    expect drawn(tab, ".key .written", "<") == (1, 2)
    for number in 1..=3 {
      is_arabic = tab.texts(css(".item .numeral"))[number - 1] != "{number}"
      expect drawn(tab, ".key li:nth-child({number}) .written", "<")
        == if is_arabic { (0, 1) } else { (1, 0) }
    }
  }

  tab.click("Key as text")
  expect tab.downloads()[1].text().count(") <\n") == 3
}

table Asked   | stem: Str             | letters: Str | direction: Direction {
  arabic      | "٣ ...... ٥"          | "أ ب"        | :rtl
  arabic_word | "قارن: 3 ...... 5"    | "a b"        | :rtl
  english     | "3 ...... 5"          | "a b"        | :ltr
  mixed       | "Compare: ٣ ...... ٥" | "أ ب"        | :ltr
}

// The letters go at A and B, and the sign at #. `quotes` is how often the tutor's answer repeats
// it.
table Typed   | pattern: Str                | quotes: Size {
  keyed       | "A) # B) ⊥\nKey: 1-A"       | 0
  key_sign    | "A) #\nB) ⊥\nKey\n1- #"     | 1
  arabic_key  | "A) # B) ⊥\nالإجابات: ١- #" | 1
  answer_line | "A) # B) ⊥\nAnswer: #"      | 1
  arabic_line | "A) # B) ⊥\nالإجابة: #"     | 1
  tick_first  | "✓ A) #\nB) ⊥"              | 0
  remark      | "A) # (correct) B) ⊥"       | 0
  bracketed   | "( # ✓ - ⊥ )"               | 0
}

fn Asked.write(self, pattern: Str) -> Text {
  (first, second) = @letters.cut(' ')
  options = pattern.replace("A)", "{first})").replace("-A", "-{first}")
  "1. {@stem}\n{options.replace("B)", "{second else ""})")}"
}

// Whatever shows just this text is counted, so a view that's added later is checked too.
fn expect_drawn(tab: BrowserTab, text: Str, direction: Direction, times: Size) {
  expect drawn(tab, ":not(:has(*))", text)
    == if direction == :ltr { (times, 0) } else { (0, times) }
}

test "wherever the page shows or prints an option that's only a sign, it faces its question's way" {
  set_time_limit(120s)
  (asked, typed) = (Asked.all[each(0..Asked.all.size)], Typed.all[each(0..Typed.all.size)])
  sign = ["<", "≥", "∈", "⊂"][(Int(asked) + Int(typed)) % 4]
  tab = open_pasted(asked.write(typed.pattern).replace("#", sign))
  in_preview = 1 + typed.quotes
  for (place, times) in [
    (step("Text"), 1),
    (step("Questions"), in_preview),
    (step("Options"), in_preview + 1),
    (step("Passages"), in_preview),
    (step("Key"), in_preview + 1 + typed.quotes),
    ("Bank", 1),
    ("Papers", 2),
  ] {
    tab.click(place)
    expect_drawn(tab, sign, asked.direction, times)
  }

  tab.set_printing(true)
  expect_drawn(tab, sign, asked.direction, 3)
}

test "a sign faces its question's way in a boundary's menu, and after a letter in the key" {
  asked = Asked.all[each(0..Asked.all.size)]
  tab = open_pasted(asked.write("A) < B) ⊥\nKey: 1- B) ⊥"))
  tab.click(step("Key"))
  expect tab.attribute(css(".clue .written"), "dir") == asked.direction.name
  tab.click(word("<"))
  expect_drawn(tab, "<", asked.direction, 3)
}

test "an option with a letter or a digit of any script keeps its own direction" {
  set_time_limit(120s)
  (stem, option, direction) = each(
    ("كم؟", "-5", Direction.ltr),
    ("كم؟", "-π", Direction.ltr),
    ("كم؟", "-½", Direction.ltr),
    ("كم؟", "<x", Direction.ltr),
    ("How many?", "<٥", Direction.rtl),
  )
  tab = open_pasted("1. {stem}\na) {option} ✓ b) ⊥")
  expect tab.attribute(css(".run[data-piece=option] > bdi", showing: "✓"), "dir") == direction.name
  tab.click("Papers")
  expect_drawn(tab, option, direction, 2)
}

const mixed = """
  ١- اختر الكلمة المناسبة لإكمال الجملة:
  ...... is your name?
  أ) What ب) Who
  ٢- اختر العلامة المناسبة:
  3 ...... 5
  أ) < ب) >
  ٣- اختر العلامة المناسبة:
  3 cm ...... 5 cm
  أ) < ب) >
  4. Choose the word that completes the sentence:
  ...... الولد إلى المدرسة
  a) ذهب b) ذهبت
  الإجابات: ١- أ ٢- أ ٣- أ ٤- أ
  """

// The direction of a line, in each place where it's drawn as one run.
fn expect_line(tab: BrowserTab, line: Str, direction: Direction, times: Size) {
  expect drawn(tab, "bdi:not(:has(bdi))", line)
    == if direction == :ltr { (times, 0) } else { (0, times) }
}

test "a question's line in the other language, and its signs, read the same way everywhere" {
  tab = open_pasted(mixed)
  for (place, times) in [(step("Key"), 2), ("Bank", 1), ("Papers", 1)] {
    tab.click(place)
    expect_line(tab, "...... is your name?", :ltr, times)
    expect_line(tab, "3 ...... 5", :rtl, times)
    expect_line(tab, "3 cm ...... 5 cm", :ltr, times)
    expect_line(tab, "...... الولد إلى المدرسة", :rtl, times)
    signs = if place == "Bank" { 1 } else { 2 }
    expect drawn(tab, ":not(:has(*))", "<") == (signs, signs)
  }

  expect banked(tab) == [
    "اختر الكلمة المناسبة لإكمال الجملة:\n...... is your name? = What",
    "اختر العلامة المناسبة:\n3 ...... 5 = <",
    "اختر العلامة المناسبة:\n3 cm ...... 5 cm = <",
    "Choose the word that completes the sentence:\n...... الولد إلى المدرسة = ذهب",
  ]
}

table Lead | text: Str                                      | direction: Direction {
  arabic   | "اختر العلامة المناسبة لإكمال الجملة الآتية:"  | :rtl
  english  | "Choose the sign that completes the sentence:" | :ltr
}

// A line with no letters has no direction of its own. `has_blank` says whether the signs follow it.
table Below | text: Str            | direction: Direction? | has_blank: Bool {
  numbers   | "3 ...... 5"         | none                  | true
  indic     | "٣ ☐ ٥"              | none                  | true
  sum       | "8 + 3 ...... 5"     | none                  | true
  measures  | "3 cm ...... 5 cm"   | :ltr                  | true
  lengths   | "٣ سم ____ ٥ سم"     | :rtl                  | true
  greek     | "π ☐ 5"              | :ltr                  | true
  remark    | "x is 3, and y is 5" | :ltr                  | false
}

test "each line of a question and each sign has one direction, wherever the page draws it" {
  set_time_limit(120s)
  (lead, below) = (Lead.all[each(0..Lead.all.size)], Below.all[each(0..Below.all.size)])
  own = below.direction else lead.direction
  of_sign = if below.has_blank { own } else { lead.direction }
  asked = "{lead.text}\n{below.text}\na) < b) ⊥"

  // The second is held back, so the bank lists it apart.
  tab = open_pasted("1. {asked}\nAnswer: <\n2. {asked} c) ∥")
  for (place, lines, signs) in [(step("Key"), 4, 6), ("Bank", 2, 1), ("Papers", 1, 2)] {
    tab.click(place)
    if place == "Bank" { tab.click(css("summary")) }
    expect_line(tab, lead.text, lead.direction, lines)
    expect_line(tab, below.text, own, lines)
    expect_drawn(tab, "<", of_sign, signs)
  }
}
