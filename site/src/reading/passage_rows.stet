// Passages that stand in a row travel as one. Each is still a passage of its own, so that a heading
// or the editor can give a question just that one.
import ./passages { Passage, passage_for }

// The row of the passage that was found for a question, if one was.
pub fn row_for(all: [Passage], question: Size) -> List<Passage> {
  claim result.is_empty() == (passage_for(all, question) is none)
  claim if passage_for(all, question) is some(start) {
    any found in result { found.start == start }
  }

  // A question never has only part of a row, unless that's one passage with no text.
  claim (result is [only] and only.text == "")
    or every member in result { result == all.filter(passage => passage.row == member.row) }

  start = passage_for(all, question) else return []
  found = all.first_where(it => it.start == start and it.questions.has(question))
    else panic("it was found among them")

  // A text that's missing isn't made up for by the one before it.
  if found.text.is_empty() and not found.is_named { return [found] }
  all.filter(passage => passage.row == found.row)
}

// The passages of a question to which the editor attached the one at `start`. That's just one,
// unless she saw several as one.
pub fn attached_at(all: [Passage], start: Size) -> List<Passage> {
  all.filter(passage => passage.start == start or passage.once_part_of == start)
}

// The texts in order, each under its name if there's more than one.
pub fn joined(row: [Passage]) -> Text {
  claim every passage in row { result.contains(passage.text) }
  claim (result == "") == every passage in row { passage.text == "" }
  claim if row is [only] { result == only.text }

  texts = row.map(passage => passage.text).filter(text => not text.is_empty())
  if texts.size <= 1 { return texts.first() else "" }
  var whole = ""
  for passage in row {
    whole = with_line(with_line(whole, passage.name), passage.text)
  }

  whole
}

pub fn with_line(text: Str, line: Str) -> Text {
  claim result.starts_with(text) and result.contains(line)
  claim every part: Text {
    if text.contains(part) { result.contains(part) }
  }

  if text.is_empty() or line.is_empty() { "{text}{line}" } else { "{text}\n{line}" }
}
