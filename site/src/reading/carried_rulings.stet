// Carries the editor's rulings over to a text that she has edited.
import ./edits { Change, Landmark, Trail }
import ./saved_rulings { up_to_date }
import ./worksheet { Attachment, Layout, Ruling, Worksheet }

// The rulings of `sheet`, at their places in `edited`, which has `size` words.
pub fn carry_rulings(
  sheet: Worksheet,
  edited: Worksheet,
  change: Change,
  size: Size,
) -> Map<Size, Ruling> {
  // Reading both texts at each keystroke would slow her typing.
  if is_clear_of_rulings(change, sheet) {
    return carry(sheet.rulings, Trail(change.undone(), [], []), Trail(change, [], []), size)
  }

  (before, after) = (sheet.layout(), edited.layout())
  origins = Trail(change.undone(), questions_in(after), questions_in(before))
  passages = Trail(change, passages_in(before), passages_in(after))
  carry(up_to_date(sheet, before), origins, passages, size)
}

fn is_clear_of_rulings(change: Change, sheet: Worksheet) -> Bool {
  sheet.rulings.all((word, ruling) => {
    change.is_keystroke_clear_of(word)
      and change.is_keystroke_clear_of(if ruling.passage is :to(start) { start } else { word })
  })
}

fn questions_in(layout: Layout) -> List<Landmark> {
  layout.drafts()
    .map(it => Landmark { start: it.start, text: it.stem, label: it.label, options: it.options })
}

fn passages_in(layout: Layout) -> List<Landmark> {
  passages = layout.pieces.filter(piece => piece.kind == :passage)
  passages.map(piece => Landmark { start: piece.start, text: piece.text(layout.words) })
}

// Each word of the new text takes the ruling from where `origins` says it was, so no two collide.
fn carry(
  rulings: Map<Size, Ruling>,
  origins: Trail,
  passages: Trail,
  size: Size,
) -> Map<Size, Ruling> {
  var carried = Map<Size, Ruling>()
  if rulings.is_empty() { return carried }
  for word in 0..size {
    var ruling = copy (rulings.get(origins.follow(word) else continue) else continue)

    // No passage begins past the last word, so a question whose passage is gone is held back.
    if ruling.passage is :to(start) { ruling.passage = :to(passages.follow(start) else size) }
    carried[word] = ruling
  }

  carried
}
