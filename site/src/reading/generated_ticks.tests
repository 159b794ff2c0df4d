// Ticks one option in every way that README.md allows, in every layout of options.
import ../bank/paper { make_papers }
import ../bank/paper_text { write_paper }
import ./review { Review }
import ./worksheet { Worksheet }

// The options go at #, % and &.
const layouts = [
  "\na) #\nb) %\nc) &", " a) # b) % c) &", "\n(a)# (b)% (c)&", "\nA. #\tC. &\nB. %",
  "\n( أ ) #   ( ب ) %   ( ج ) &", "\nأ- # ، ب- % ، ج- &", "\n(1) #\n(2) %\n(3) &",
  "\n(١) # (٢) % (٣) &", " (# - % - &)", " ( # – % – & ) today.", " (#، %، &)",
]

const wordings = [["Juba", "Port Said", "الخرطوم"], ["√2", "2√2", "√ 3"]]

fn asked(layout: Str, options: [Text], key: Str) -> Review {
  listed = layout.replace("#", options[0]).replace("%", options[1]).replace("&", options[2])
  Review(Worksheet("7. Which?{listed}\n{key}"))
}

// Each has a # for the option's words.
fn tickings() -> List<Text> {
  var all: List<Text> = ["# √", "# *", "#*", "* #", "*#"]
  for mark in ["✓", "✔", "✔\u{fe0f}", "✅", "☑", "√"] {
    var ticks: List<Text> = ["({mark})", "[{mark}]", "( {mark} )", "[ {mark} ]", "({mark} )"]
    if mark != "√" { ticks.push(mark) }
    for tick in ticks {
      all += ["# {tick}", "#{tick}", "{tick} #", "{tick}#", "{tick} # {tick}"]
    }
  }

  all
}

test "a tick is one of the tutor's answers, and leaves no trace in the bank or on a paper" {
  layout = layouts[each(0..layouts.size)]
  plain = wordings[each(0..wordings.size)].map(option => Text(option))
  letters = ["a", "b", "c"]
  for answer, letter in letters {
    keyed = asked(layout, plain, "Key: 7-{letter}").ready()
    expect keyed.map(question => (copy question.options, question.answer)) == [(plain, answer)]
    printed = write_paper(make_papers(keyed, 1, 1, 0)[0], "Quiz")
    for ticking in tickings() {
      var options = copy plain
      options[answer] = ticking.replace("#", plain[answer])
      bank = asked(layout, options, "").ready()
      expect (ticking, bank) == (ticking, keyed)
      expect write_paper(make_papers(bank, 1, 1, 0)[0], "Quiz") == printed
      expect asked(layout, options, "Key: 7-{letter}").ready() == keyed
      contradicted = asked(layout, options, "Key: 7-{letters[(answer + 1) % 3]}")
      expect contradicted.findings.map(found => found.hold()) == [:conflicting]
    }
  }
}

test "a tick that begins a line is on the option that follows it" {
  tick = each("✓", "✅", "(✓)", "(√)", "[ ✔ ]") + each("", " ", "\t")
  labels = each(["a)", "b)", "c)"], ["( أ )", "( ب )", "( ج )"], ["(1)", "(2)", "(3)"])
  answer = each(0..3)
  layout = "\n{labels[0]} #\n{labels[1]} %\n{labels[2]} &"
  ticked = layout.replace(labels[answer], "{tick}{labels[answer]}")
  bank = asked(ticked, ["x", "y", "z"], "").ready()
  expect bank.size == 1
  expect bank == asked(layout, ["x", "y", "z"], "Key: 7-{["a", "b", "c"][answer]}").ready()
}

const letterings = [
  ["a)", "b)", "c)"],
  ["A.", "B.", "C."],
  ["(a)", "(b)", "(c)"],
  ["أ-", "ب-", "ج-"],
  ["( أ )", "( ب )", "( ج )"],
  ["(1)", "(2)", "(3)"],
]

test "a tick that stands apart between two options is on the first, whatever the mark and the gaps" {
  labels = letterings[each(0..letterings.size)]
  separator = each("", ",", " -")
  answer = each(0..2)
  gaps = [" ", "    ", "\t", "\u{a0}"]
  for tick in ["*", "**", "✓", "✔\u{fe0f}", "✅", "√", "(✓)", "[ √ ]"] {
    for before in gaps {
      for after in gaps {
        var between = List.filled(2, "{separator}{after}")
        between[answer] = "{separator}{before}{tick}{after}"
        line = "\n{labels[0]} #{between[0]}{labels[1]} %{between[1]}{labels[2]} &"
        bank = asked(line, ["x", "y", "z"], "").ready()
        expect (line, bank.map(it => (it.options.join("|"), it.answer)))
          == (line, [("x|y|z", answer)])
      }
    }
  }
}

test "a star that's joined to an option's letter is on that option" {
  labels = letterings[each(0..letterings.size)]
  gap = each(" ", "\t", "\n")
  answer = each(1..3)
  layout = "\n{labels[0]} #{gap}{labels[1]} %{gap}{labels[2]} &"
  bank = asked(layout.replace(labels[answer], "*{labels[answer]}"), ["x", "y", "z"], "").ready()
  expect bank.map(it => (it.options.join("|"), it.answer)) == [("x|y|z", answer)]
}

test "a mark that's the whole option is its text, and can itself be ticked" {
  mark = each("*", "✓", "√", "✅", "(√)", "( ✓ )", "[✔\u{fe0f}]")
  tick = each("", " ✓", " (✓)", " [ √ ]", " √")
  for layout in layouts[..8] {
    draft = asked(layout, ["{mark}{tick}", "(×)", "maybe"], "").findings[0].draft
    expect draft.options == [mark, "(×)", "maybe"]
    expect draft.ticked.size == (if tick.is_empty() { 0 } else { 1 })
  }
}

test "a remark that an option is right is a tick, however it's spelled" {
  remark = each(
    "correct",
    "CORRECT",
    "Correct Answer",
    "the right answer",
    "answer",
    "الصحيحة",
    "الإجابة الصحيحة",
    "الاجابه الصحيحه",
  )
  options: List<Text> = ["Juba ({remark})", "turn (right)", ">"]
  ready = asked(layouts[each(0..6)], options, "").ready()
  expect ready.map(it => (it.options.join("|"), it.answer)) == [("Juba|turn (right)|>", 0)]
  for layout in layouts {
    for answer in 0..3 {
      var remarked: List<Text> = ["x", "y", "z"]
      remarked[answer].add(" ({remark})")
      expect asked(layout, remarked, "").ready().map(it => (it.options.join("|"), it.answer))
        == [("x|y|z", answer)]
    }
  }
}

test "whatever is read at an option's end is read the same just before its final full stop" {
  layout = layouts[each(0..layouts.size)]
  stop = each(".", " .")
  answer = each(0..3)
  for ticking in tickings() + ["# (correct answer)", "# (الإجابة الصحيحة)", "#√", "# ✓ too"] {
    var options = wordings[0].map(option => Text(option))
    options[answer] = ticking.replace("#", options[answer])
    plain = asked(layout, options, "").findings[0].draft
    stopped = asked(layout, options.map(option => "{option}{stop}"), "").findings[0].draft
    expect (ticking, stopped.options, stopped.ticked)
      == (ticking, plain.options.map(option => "{option}{stop}"), plain.ticked)
  }
}

test "a mark that's the whole option but for its full stop is its text" {
  mark = each("✓", "*", "(√)")
  draft = asked(layouts[each(0..2)], ["{mark}.", "✗.", "maybe."], "").findings[0].draft
  expect draft.options == ["{mark}.", "✗.", "maybe."] and draft.ticked.is_empty()
}
