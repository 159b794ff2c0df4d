// Passages that stand in a row travel as one. Each is still a passage of its own, so that a heading
// or the editor can give a question just that one.
import ./passages { Passage }

// The passages of a question for which the one at `start` was found.
pub fn row_at(all: [Passage], start: Size) -> List<Passage> {
  found = all.first_where(passage => passage.start == start) else return []

  // A text that's missing isn't made up for by the one before it.
  if found.text.is_empty() and not found.is_named { return [found] }
  all.filter(passage => passage.row == found.row)
}

// The passages of a question to which the editor attached the one at `start`. That's just one,
// unless she saw several as one.
pub fn attached_at(all: [Passage], start: Size) -> List<Passage> {
  all.filter(passage => passage.start == start or passage.once_part_of == start)
}

// The texts in order, each under its name if there's more than one.
pub fn joined(row: [Passage]) -> Text {
  texts = row.map(passage => passage.text).filter(text => not text.is_empty())
  if texts.size <= 1 { return texts.first() else "" }
  var whole = ""
  for passage in row {
    for part in [passage.name, passage.text] {
      if not part.is_empty() {
        whole.add(if whole.is_empty() { part } else { "\n{part}" })
      }
    }
  }

  whole
}
