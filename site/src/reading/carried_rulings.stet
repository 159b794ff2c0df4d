// Carries the editor's rulings over to a text that she has edited.
import ./drafts { Draft }
import ./edits { Change, Landmark, Trail, are_apart, are_the_same }
import ./saved_rulings { in_force, up_to_date }
import ./worksheet { Attachment, Layout, Ruling, Worksheet }

// Both are none, or they have the same choice and lock, and `leads` ties one's passage to the
// other's.
spec fn is_carried(was: Ruling?, now: Ruling?, leads: fn(Size, Size) -> Bool) -> Bool {
  (some(before), some(after)) = (was, now) else return was is none and now is none
  after.choice == before.choice
    and after.is_pinned == before.is_pinned
    and if before.passage is :to(from) {
      after.passage is :to(to) and leads(from, to)
    } else {
      after.passage == before.passage
    }
}

// If the passage at `from` can be known in the new layout, it's at `to`.
spec fn is_same_passage(from: Size, to: Size, before: Layout, after: Layout) -> Bool {
  (here, there) = (passages_in(before), passages_in(after))
  every was in here {
    every now in there {
      if was.start == from and are_the_same(was, now, here, there) { now.start == to }
    }
  }
}

// Each question that can be known in the new text has the ruling that it had, or still has none.
pub spec fn questions_keep(rulings: Map<Size, Ruling>, sheet: Worksheet, after: Layout) -> Bool {
  before = sheet.layout()
  every was in before.drafts() {
    every now in after.drafts() {
      if are_the_same(landmark(now), landmark(was), questions_in(after), questions_in(before)) {
        is_carried(
          in_force(was, sheet, before),
          rulings.get(now.start),
          (from, to) => is_same_passage(from, to, before, after),
        )
      }
    }
  }
}

// Each word that's still in the text has the ruling that it had, or still has none.
pub spec fn words_keep(
  rulings: Map<Size, Ruling>,
  sheet: Worksheet,
  change: Change,
  size: Size,
) -> Bool {
  every word: Size {
    if change.follow(word) is some(moved) and moved < size {
      is_carried(
        sheet.rulings.get(word),
        rulings.get(moved),
        (from, to) => to == (change.follow(from) else size),
      )
    }
  }
}

// The rulings of `sheet`, at their places in `edited`, which has `size` words.
pub fn carry_rulings(
  sheet: Worksheet,
  edited: Worksheet,
  change: Change,
  size: Size,
) -> Map<Size, Ruling> {
  claim if is_clear_of_rulings(change, sheet) {
    words_keep(result, sheet, change, size)
  } else {
    questions_keep(result, sheet, edited.layout())
  }

  // Reading both texts at each keystroke would slow her typing.
  if is_clear_of_rulings(change, sheet) {
    return carry(sheet.rulings, Trail(change.undone(), [], []), Trail(change, [], []), size)
  }

  carry_by_questions(sheet, edited.layout(), change)
}

fn carry_by_questions(sheet: Worksheet, after: Layout, change: Change) -> Map<Size, Ruling> {
  claim questions_keep(result, sheet, after)

  before = sheet.layout()
  origins = Trail(change.undone(), questions_in(after), questions_in(before))
  passages = Trail(change, passages_in(before), passages_in(after))
  rulings = up_to_date(sheet, before)
  size = after.words.size
  carried = carry(rulings, origins, passages, size)
  prove every from: Size {
    is_same_passage(from, passages.follow(from) else size, before, after)
  }

  prove every now in after.drafts() {
    takes_ruling(now.start, carried, rulings, origins, passages, size)
  }

  prove every was in before.drafts() {
    every now in after.drafts() {
      if are_the_same(landmark(now), landmark(was), questions_in(after), questions_in(before)) {
        origins.follow(now.start) == some(was.start)
      }
    }
  }

  carried
}

pub fn is_clear_of_rulings(change: Change, sheet: Worksheet) -> Bool {
  sheet.rulings.all((word, ruling) => {
    change.is_keystroke_clear_of(word)
      and change.is_keystroke_clear_of(if ruling.passage is :to(start) { start } else { word })
  })
}

fn landmark(draft: Draft) -> Landmark {
  Landmark { start: draft.start, text: draft.stem, label: draft.label, options: draft.options }
}

fn questions_in(layout: Layout) -> List<Landmark> {
  claim result == layout.drafts().map(draft => landmark(draft))
  claim are_apart(result)
  claim every draft in layout.drafts() { result.has(landmark(draft)) }

  layout.drafts().map(draft => landmark(draft))
}

fn passages_in(layout: Layout) -> List<Landmark> {
  claim are_apart(result)

  passages = layout.pieces.filter(piece => piece.kind == :passage)
  passages.map(piece => Landmark { start: piece.start, text: piece.text(layout.words) })
}

spec fn takes_ruling(
  word: Size,
  carried: Map<Size, Ruling>,
  rulings: Map<Size, Ruling>,
  origins: Trail,
  passages: Trail,
  size: Size,
) -> Bool {
  was = if origins.follow(word) is some(origin) { rulings.get(origin) } else { none }
  is_carried(was, carried.get(word), (from, to) => to == (passages.follow(from) else size))
}

// Each word of the new text takes the ruling from where `origins` says it was, so no two collide.
fn carry(
  rulings: Map<Size, Ruling>,
  origins: Trail,
  passages: Trail,
  size: Size,
) -> Map<Size, Ruling> {
  claim every word in 0..size { takes_ruling(word, result, rulings, origins, passages, size) }

  var carried = Map<Size, Ruling>()
  if rulings.is_empty() { return carried }
  for word in 0..size {
    invariant every done in 0..word {
      takes_ruling(done, carried, rulings, origins, passages, size)
    }

    invariant every later in word..size { not carried.has(later) }

    var ruling = copy (rulings.get(origins.follow(word) else continue) else continue)

    // No passage begins past the last word, so a question whose passage is gone is held back.
    if ruling.passage is :to(start) { ruling.passage = :to(passages.follow(start) else size) }
    carried[word] = ruling
  }

  carried
}
