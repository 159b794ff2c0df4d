// Edits the text of worksheets that the editor has ruled on, and looks at where her rulings end up.
import ./review { Review }
import ./worksheet { Choice, Ruling, Worksheet }

// Most of these begin every question with the same word, so an edit could be read in two ways.
table Numbering | pattern: Str {
  dot           | "#. "
  dash          | "# - "
  word          | "Question #: "
  arabic_word   | "س #: "
  unnumbered    | ""
}

// Every question has the options "is" and "are", so a choice that strays would still fit.
data Asked { id: Int, number: Int, has_own_stem: Bool, rewordings: Int = 0 }

fn Asked.stem(self) -> Text {
  "Which fits{if @has_own_stem { " gap{@id}" } else { "" }}{" best".repeat(@rewordings)}?"
}

fn write(all: [Asked], numbering: Numbering) -> Text {
  written = all.map(it => {
    "{numbering.pattern.replace("#", "{it.number}")}{it.stem()}\na) is ✓ b) are c) be{it.id}"
  })

  written.join("\n")
}

type Place = Int where 0 <= it < 4
type Edit = delete(Place) | insert(Place) | swap(Place, Place) | reword(Place)
type Edits = List<(Edit, Bool)> where it.size <= 4

fn apply(edit all: List<Asked>, change: Edit, take fresh: Asked) {
  match change {
    :insert(at) => all.insert(min(at, all.size), fresh)
    :delete(at) if at < all.size => { _ = all.remove(at) }
    :swap(one, other) if max(one, other) < all.size => all.swap(one, other)
    :reword(at) if at < all.size => all[at].rewordings += 1
    else => {}
  }
}

test "each ruling stays with its question as others are added, deleted, moved and renumbered" (
  numbering: Numbering,
  has_own_stem: Bool,
  ruled: List<Place>,
  edits: Edits,
) {
  var all = List.filled_by(4, id => Asked { id, number: id + 1, has_own_stem })
  var sheet = Worksheet(write(all, numbering))
  starts = Review(sheet).findings.map(found => found.start)
  for id in ruled {
    choice = Choice { stem: all[id].stem(), answer: "are" }
    sheet.rulings[starts[id]] = Ruling { choice, is_pinned: true }
  }

  for step, (change, renumbers) in edits {
    apply(edit all, change, Asked { id: 4 + step, number: 5 + step, has_own_stem })

    // A question that gets new words and a new number at one stroke is a new question.
    if renumbers and change is not :reword(_) {
      for at in 0..all.size { all[at].number = at + 1 }
    }

    sheet.rewrite(write(all, numbering))
    found = Review(sheet).findings
    is_ruled = all.map(it => ruled.any(id => id == it.id))
    expect found.map(it => it.ruling.is_pinned) == is_ruled
    for at, asked in all {
      if is_ruled[at] and asked.rewordings > 0 {
        expect found[at].hold() == :stale_choice
      } else {
        expect found[at].question()?.answer_text() == if is_ruled[at] { "are" } else { "is" }
      }
    }
  }
}

test "a question that's typed above a ruled one, and rubbed out again, never takes its ruling" {
  numbering = Numbering.all[each(0..Numbering.all.size)]
  has_own_stem = each(true, false)
  [first, typed, last] = [(0, 1), (1, 2), (2, 2)].map(((id, number)) => {
    write([Asked { id, number, has_own_stem }], numbering)
  }) else panic("there are three")

  var sheet = Worksheet("{first}\n{last}")
  ruled = Review(sheet).findings[1]
  sheet.rule(ruled.start, it => it.choice = Choice { stem: ruled.draft.stem, answer: "are" })
  for (counts, expected) in [
    (List.filled_by(typed.char_count() + 1, at => at), "is is are"),
    (List.filled_by(typed.char_count(), at => at).reversed(), "is are"),
  ] {
    for count in counts { sheet.rewrite("{first}\n{typed.first_chars(count)}\n{last}") }
    expect Review(sheet).ready().map(it => Text(it.answer_text())).join(" ") == expected
  }
}
