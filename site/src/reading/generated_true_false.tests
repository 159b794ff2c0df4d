// Labels true and false with a tick and a cross in every way that README.md allows.
import ./review { Finding, Review }
import ./worksheet { Worksheet }

// The options go at # and %.
table Layout | pattern: Str {
  inline     | " a) # b) %"
  lines      | "\nA. #\nB. %"
  columns    | "\n( أ ) #\t( ب ) %"
  commas     | "\nأ- # ، ب- %"
  numbered   | "\n(1) #\n(2) %"
}

table Wording | yes: Str | no: Str {
  english     | "True"   | "False"
  capitals    | "TRUE"   | "FALSE"
  lower       | "true"   | "false"
  arabic      | "صح"     | "خطأ"
  formal      | "صواب"   | "خطا"
}

// The word goes at #, and the mark at %.
const placings = ["# %", "#%", "% #", "%#"]
const brackets = ["%", "(%)", "[%]", "( % )"]
const ticks = ["✓", "✔", "✔\u{fe0f}", "✅", "√"]
const crosses = ["×", "✗", "✘", "❌", "x", "X"]

data Marking { placing: u8, bracket: u8, mark: u8 }

fn pick(choices: [Str], drawn: Size) -> Text { choices[drawn % choices.size] }

fn Marking.label(self, word: Str, marks: [Str]) -> Text {
  mark = pick(brackets, @bracket).replace("%", pick(marks, @mark))
  pick(placings, @placing).replace("#", word).replace("%", mark)
}

fn asked(layout: Str, options: [Text], key: Str = "") -> Finding {
  listed = layout.replace("#", options[0]).replace("%", options[1])
  Review(Worksheet("7. The moon is a star.{listed}\n{key}")).findings[0]
}

test "only the key says whether it's true or false, by a letter or a word" (
  layout: Layout,
  wording: Wording,
  tick: Marking,
  cross: Marking,
  is_false_first: Bool,
) {
  var words: List<Text> = [wording.yes, wording.no]
  var options: List<Text> = [tick.label(wording.yes, ticks), cross.label(wording.no, crosses)]
  if is_false_first {
    words.reverse()
    options.reverse()
  }

  expect asked(layout.pattern, options).hold() == :missing_answer
  for answer, letter in ["a", "b"] {
    for said in [Text(letter), words[answer], "{letter}) {words[answer]}", options[answer]] {
      ready = asked(layout.pattern, options, "Key: 7- {said}").question()
      expect (said, ready?.options, ready?.answer) == (said, some(options), some(answer))
    }
  }
}

test "with no cross, a tick on true or false is the answer" (layout: Layout, wording: Wording) {
  for answer in 0..2 {
    for tick in ticks {
      var options: List<Text> = [wording.yes, wording.no]
      options[answer].add(" {tick}")
      ready = asked(layout.pattern, options).question()
      expect ready?.options == [wording.yes, wording.no] and ready?.answer == answer
    }
  }
}

test "the marks give no answer before the letters, in one pair of brackets or beside a full stop" {
  (listed, expected) = each(
    ("\n✓ a) True\n✗ b) False", "✓ True|✗ False"),
    ("\n✓ a) True ✗ b) False", "✓ True|✗ False"),
    ("\n(×) أ) خطأ (√) ب) صح", "(×) خطأ|(√) صح"),
    ("\n( × ) أ) خطأ\n( √ ) ب) صح", "( × ) خطأ|( √ ) صح"),
    (" (صح √ - خطأ ×)", "صح √|خطأ ×"),
    ("\na) True (✓), b) False (x).", "True (✓)|False (x)."),
    ("\na) True. ✓\nb) False. ✗", "True. ✓|False. ✗"),
  )
  found = asked(listed, ["", ""])
  expect found.hold() == :missing_answer and found.draft.options.join("|") == expected
}

test "one more tick, besides the two labels, is an answer and is taken off" {
  labeled = each(["صح (√)", "خطأ (×)"], ["✓ True", "✗ False"], ["√ True", "x False"])
  answer = each(0..2)
  var options = labeled.map(option => Text(option))
  options[answer] = each("# ✅", "[✔] #", "# *").replace("#", labeled[answer])
  ready = asked(Layout.lines.pattern, options).question()
  expect ready?.options == labeled.map(option => Text(option)) and ready?.answer == answer
}

test "a tick is still the answer beside a cross on any other options" {
  listed = each(
    "\na) Yes ✓ b) No ✗",
    "\na) True ✓ b) False ✗ c) Not given",
    "\na) True north ✓ b) False ✗",
    "\na) False ✓ b) True ✗",
  )
  ready = asked(listed, ["", ""]).question()
  expect ready?.answer == 0 and ready?.answer_text().contains("✓") == false
}

test "before full stops, the two marks are still labels, and one more tick is an answer" {
  layout = Layout.all[each(0..Layout.all.size)].pattern
  labeled = each(["True (✓)", "False (×)"], ["صح ✓", "خطأ ✗"], ["✓ True", "✗ False"])
  stopped = labeled.map(option => "{option}.")
  expect asked(layout, stopped).hold() == :missing_answer
  for answer in 0..2 {
    var options = copy stopped
    options[answer] = "{labeled[answer]} [✔]."
    ready = asked(layout, options).question()
    expect ready?.options == stopped and ready?.answer == answer
  }
}
