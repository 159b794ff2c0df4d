import ../reading/helpers { shown }
import ../reading/worksheet { Worksheet }

const star = 6
const after_star = 7

fn starred(gap: Str) -> Worksheet { Worksheet("1. Which? a) x b) y *{gap}c) z") }

test "corrections that were saved when an option began at its star still stand" {
  joins = Correction.joins_previous
  option = Correction.begins(:option)
  cases: List<(Str, List<(Size, Correction)>, Str)> = [
    (" ", [(star, joins), (after_star, option)], "option[b) y *] option[c) z]"),
    (" ", [(star, joins), (star - 1, option)], "option[b)] option[y * c) z]"),
    (" ", [(star, joins)], "option[b) y * c) z]"),
    (" ", [(star, :begins(:note))], "option[b) y] note[* c) z]"),
    ("\t", [(star, joins)], "option[b) y *] option[c) z]"),
    ("\t", [(after_star, joins)], "option[b) y] option[* c) z]"),
    ("\t", [(star, :begins(:note))], "option[b) y] note[*] option[c) z]"),
  ]
  for (gap, corrections, expected) in cases {
    var sheet = starred(gap)
    for (word, correction) in corrections { sheet.corrections[word] = correction }
    expect shown(sheet) == "question[1. Which?] option[a) x] {expected}"
  }
}

test "a new correction beside a star changes only its own boundary" {
  sheet = starred(each(" ", "\t"))
  var removed = copy sheet, added = copy sheet, moved = copy sheet
  removed.remove_boundary(after_star)
  expect shown(removed).ends_with("option[b) y * c) z]")
  added.begin(star, :note)
  expect shown(added).ends_with("option[b) y] note[*] option[c) z]")
  moved.move_boundary(after_star, after_star + 1)
  expect shown(moved).ends_with("option[b) y * c)] option[z]")
}
