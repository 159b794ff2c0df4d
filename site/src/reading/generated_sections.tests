// Writes worksheets whose sections each count from 1, with gaps in their questions and their keys.
import ./review { Review }
import ./worksheet { Worksheet }

// Each section's answers all have its own letter, so an answer says whose key it came from.
const letters = ["a", "b", "c"]

data Section { asked: List<Int>, keyed: List<Int> }

fn asked(number: Int) -> Text { "{number}. Which? a) red b) green c) blue\n" }

// Each question's answer, beside the position of its section.
fn answers(sections: [Section], is_named: Bool, is_backward: Bool = false) -> List<(Size?, Size)> {
  var text = "", key = "Answers\n", owners = List<Size>()
  for at, section in sections {
    name = if is_named { "Section {letters[at].upper_ascii()}\n" } else { "" }
    text.add("{name}{section.asked.map(number => asked(number)).join("")}")
    owners.grow_by(section.asked.size, at)
    var row = section.keyed.map(number => "{number}-{letters[at]}")
    if is_backward { row.reverse() }
    if not row.is_empty() { key.add("{name}{row.join(" ")}\n") }
  }

  found = Review(Worksheet(text + key)).findings
  expect found.size == owners.size
  List.filled_by(found.size, at => (found[at].question()?.answer, owners[at]))
}

const gapped: List<List<Int>> = [[], [1], [2], [1, 2], [2, 3], [1, 3], [1, 2, 3]]
const from_one: List<List<Int>> = [[1], [1, 2], [1, 3], [1, 2, 3]]

test "whichever questions and entries are missing, none is ready with another section's answer" {
  first = gapped[each(1..gapped.size)]
  second = from_one[each(0..from_one.size)]
  is_named = each(true, false)
  for first_key in gapped {
    for second_key in gapped {
      sections = [
        Section { asked: first, keyed: first_key },
        Section { asked: second, keyed: second_key },
      ]

      // With no names, these are the very words of a key that has only its first section.
      if not is_named and second_key.first() != 1 { continue }
      for (answer, section) in answers(sections, is_named) {
        expect (sections, answer else section) == (sections, section)
      }
    }
  }
}

test "a section that isn't in the worksheet answers no other" {
  whole = Section { asked: [1, 2], keyed: [1, 2] }
  sections = [whole, Section { ..whole, keyed: [] }, Section { ..whole, asked: [] }]
  expect answers(sections, true) == [(0, 0), (0, 0), (none, 1), (none, 1)]
}

test "sections whose keys have just their numbers are all ready" {
  first = gapped[each(1..gapped.size)]
  is_named = each(true, false)
  for second in from_one {
    for third in from_one {
      sections = [first, second, third].map(it => Section { asked: it, keyed: it })
      expect answers(sections, is_named).all(((answer, section)) => answer == section)
    }
  }
}

test "a key's rows may run from their last number down to 1" {
  whole = Section { asked: [1, 2, 3], keyed: [1, 2, 3] }
  expect answers([whole, whole], each(true, false), is_backward: true)
    .all(((answer, section)) => answer == section)
}

test "a number that's merely doubled holds back only its two questions" {
  numbers = each([1, 2, 2, 3, 4], [1, 2, 3, 3, 5], [2, 2, 3, 4, 5], [1, 2, 3, 2, 5])
  found = answers([Section { asked: numbers, keyed: [1, 2, 3, 4, 5] }], false)
  expect found.map(((answer, _)) => answer is none)
    == numbers.map(number => numbers.count(other => other == number) == 2)
}

test "an entry under one section's name answers no other, even if the numbers don't go back to 1" {
  first = gapped[each(1..gapped.size)]
  second: List<Int> = each([2], [3], [2, 3], [3, 4])
  for first_key in gapped {
    for second_key in gapped {
      sections = [
        Section { asked: first, keyed: first_key },
        Section { asked: second, keyed: second_key },
      ]
      for (answer, section) in answers(sections, true) {
        expect (sections, answer else section) == (sections, section)
      }
    }
  }
}

test "a key's section may have the questions of its subsections" {
  text = "Question One:\n{asked(1)}Part B\n{asked(2)}Answers\nQuestion One: 1-a 2-b"
  expect Review(Worksheet(text)).ready().map(question => question.answer) == [0, 1]
}
