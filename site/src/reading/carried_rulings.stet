// Carries the editor's rulings over to a text that she has edited.
import ../older/saved_rulings { in_force, up_to_date }
import ../text/labels { read_label }
import ./drafts { Draft }
import ./edits { Change, Landmark, Trail, are_apart, are_the_same }
import ./pieces { Piece }
import ./tasks
import ./worksheet { Attachment, Layout, Ruling, Worksheet }

// Both are none, or they have the same choice and lock, and `leads` ties one's passage and task
// to the other's.
spec fn is_carried(was: Ruling?, now: Ruling?, leads: fn(Size, Size) -> Bool) -> Bool {
  (some(before), some(after)) = (was, now) else return was is none and now is none
  after.choice == before.choice
    and after.is_pinned == before.is_pinned
    and is_attached_alike(before.passage, after.passage, (from, to) => leads(from, to))
    and is_attached_alike(before.task, after.task, (from, to) => leads(from, to))
}

spec fn is_attached_alike(was: Attachment, now: Attachment, leads: fn(Size, Size) -> Bool) -> Bool {
  if was is :to(from) { now is :to(to) and leads(from, to) } else { now == was }
}

// If the passage or task at `from` can be known in the new layout, it's at `to`.
spec fn is_same_shared(from: Size, to: Size, before: Layout, after: Layout) -> Bool {
  (here, there) = (shared_in(before), shared_in(after))
  every was in here {
    every now in there {
      if was.start == from and are_the_same(was, now, here, there) { now.start == to }
    }
  }
}

// Each question that can be known in the new text has the ruling that it had, or still has none.
pub spec fn questions_keep(rulings: Map<Size, Ruling>, sheet: Worksheet, after: Layout) -> Bool {
  before = sheet.layout()
  every was in before.drafts() {
    every now in after.drafts() {
      if are_the_same(landmark(now), landmark(was), questions_in(after), questions_in(before)) {
        is_carried(
          in_force(was, sheet, before),
          rulings.get(now.start),
          (from, to) => is_same_shared(from, to, before, after),
        )
      }
    }
  }
}

// Each word that's still in the text has the ruling that it had, or still has none.
pub spec fn words_keep(
  rulings: Map<Size, Ruling>,
  sheet: Worksheet,
  change: Change,
  size: Size,
) -> Bool {
  every word: Size {
    if change.follow(word) is some(moved) and moved < size {
      is_carried(
        sheet.rulings.get(word),
        rulings.get(moved),
        (from, to) => to == (change.follow(from) else size),
      )
    }
  }
}

// The rulings of `sheet`, at their places in `edited`, which has `size` words.
pub fn carry_rulings(
  sheet: Worksheet,
  edited: Worksheet,
  change: Change,
  size: Size,
) -> Map<Size, Ruling> {
  claim if is_clear_of_rulings(change, sheet) {
    words_keep(result, sheet, change, size)
  } else {
    questions_keep(result, sheet, edited.layout())
  }

  // Reading both texts at each keystroke would slow her typing.
  if is_clear_of_rulings(change, sheet) {
    return carry(sheet.rulings, Trail(change.undone(), [], []), Trail(change, [], []), size)
  }

  carry_by_questions(sheet, edited.layout(), change)
}

fn carry_by_questions(sheet: Worksheet, after: Layout, change: Change) -> Map<Size, Ruling> {
  claim questions_keep(result, sheet, after)

  before = sheet.layout()
  origins = Trail(change.undone(), questions_in(after), questions_in(before))
  shared = Trail(change, shared_in(before), shared_in(after))
  rulings = up_to_date(sheet, before)
  size = after.words.size
  carried = carry(rulings, origins, shared, size)
  prove every from: Size {
    is_same_shared(from, shared.follow(from) else size, before, after)
  }

  prove every now in after.drafts() {
    takes_ruling(now.start, carried, rulings, origins, shared, size)
  }

  prove every was in before.drafts() {
    every now in after.drafts() {
      if are_the_same(landmark(now), landmark(was), questions_in(after), questions_in(before)) {
        origins.follow(now.start) == some(was.start)
      }
    }
  }

  carried
}

pub fn is_clear_of_rulings(change: Change, sheet: Worksheet) -> Bool {
  sheet.rulings.all((word, ruling) => {
    change.is_keystroke_clear_of(word)
      and change.is_keystroke_clear_of(if ruling.passage is :to(start) { start } else { word })
      and change.is_keystroke_clear_of(if ruling.task is :to(start) { start } else { word })
  })
}

fn landmark(draft: Draft) -> Landmark {
  Landmark { start: draft.start, text: draft.stem, label: draft.label, options: draft.options }
}

pub fn questions_in(layout: Layout) -> List<Landmark> {
  claim result == layout.drafts().map(draft => landmark(draft))
  claim are_apart(result)
  claim every draft in layout.drafts() { result.has(landmark(draft)) }

  layout.drafts().map(draft => landmark(draft))
}

// The passages and the tasks, which questions share.
fn shared_in(layout: Layout) -> List<Landmark> {
  claim are_apart(result)

  shared = layout.pieces.filter(piece => piece.kind is :passage | :task)
  shared.map(piece => shared_landmark(piece, layout))
}

// A task is known without its heading's name, which may be renumbered, and is never taken for a
// passage.
fn shared_landmark(piece: Piece, layout: Layout) -> Landmark {
  claim result.start == piece.start

  text = piece.text(layout.words)
  if piece.kind == :passage { return Landmark { start: piece.start, text } }
  label = "{piece.kind.name} {read_label(text)?.symbol else ""}"
  at = layout.piece_at(piece.start) else panic("it's one of the pieces")
  whole = tasks.text_of(at, layout.pieces, layout.words)
  Landmark { start: piece.start, text: whole, label, options: [piece.kind.name] }
}

spec fn takes_ruling(
  word: Size,
  carried: Map<Size, Ruling>,
  rulings: Map<Size, Ruling>,
  origins: Trail,
  shared: Trail,
  size: Size,
) -> Bool {
  was = if origins.follow(word) is some(origin) { rulings.get(origin) } else { none }
  is_carried(was, carried.get(word), (from, to) => to == (shared.follow(from) else size))
}

// Each word of the new text takes the ruling from where `origins` says it was, so no two collide.
fn carry(
  rulings: Map<Size, Ruling>,
  origins: Trail,
  shared: Trail,
  size: Size,
) -> Map<Size, Ruling> {
  claim every word in 0..size { takes_ruling(word, result, rulings, origins, shared, size) }

  var carried = Map<Size, Ruling>()
  if rulings.is_empty() { return carried }
  for word in 0..size {
    invariant every done in 0..word { takes_ruling(done, carried, rulings, origins, shared, size) }

    invariant every later in word..size { not carried.has(later) }

    var ruling = copy (rulings.get(origins.follow(word) else continue) else continue)

    // Nothing begins past the last word, so a question whose passage or task is gone is held back.
    if ruling.passage is :to(start) { ruling.passage = :to(shared.follow(start) else size) }
    if ruling.task is :to(start) { ruling.task = :to(shared.follow(start) else size) }
    carried[word] = ruling
  }

  carried
}
