// An earlier page left out the text under an instruction. A worksheet that it saved is brought
// forward once, so that what the editor had decided still means what it did.
import ../text/words { split_words }
import ./cues
import ./find_boundaries { find_boundaries }
import ./review { Review }
import ./texts_under
import ./worksheet { Choice, Ruling, TaskSeen, Worksheet }

pub fn brought_forward(older: Worksheet) -> Worksheet {
  claim result.title == older.title and result.text == older.text and not result.is_older

  var sheet = Worksheet { ..older, is_older: false }
  if not sheet.corrections.is_empty() { keep_her_pieces(edit sheet) }
  if not sheet.rulings.is_empty() { keep_her_rulings(edit sheet) }
  sheet
}

// A piece that she marked isn't cut at a boundary that she never saw.
fn keep_her_pieces(edit sheet: Worksheet) {
  words = split_words(sheet.text)
  seen = find_boundaries(words)
  var now = copy seen, is_hers = false
  texts_under.cut(words, edit now)
  for word in 0..words.size {
    correction = sheet.corrections.get(word)
    if seen[word] is not none or correction is some(:begins(_)) {
      is_hers = correction is not none
    } else if now[word] is not none and is_hers {
      sheet.corrections[word] = :joins_previous
    } else if now[word] is not none {
      // She may have moved another boundary past this word.
      _ = sheet.corrections.swap_remove(word)
    }
  }

  // She could leave something out by joining it to lines that were left out then.
  for piece in sheet.layout().pieces {
    if piece.kind != :rest_of_task or sheet.corrections.has(piece.start) { continue }
    for word in piece.start..piece.end {
      if seen[word] is none or not sheet.corrections.has(word) { continue }
      sheet.corrections[word] = :begins(:note)
      break
    }
  }
}

fn keep_her_rulings(edit sheet: Worksheet) {
  for finding in Review(sheet).findings {
    (some(choice), some(task)) = (finding.ruling.choice, finding.draft.task) else continue
    if not has_grown(choice.task, task) { continue }
    sheet.rulings[finding.start] = Ruling {
      ..finding.ruling,
      choice: Choice { ..choice, task: :task(task) },
    }
  }
}

// Whether this is the task that she saw, with more lines or without its marks.
fn has_grown(seen: TaskSeen, task: Str) -> Bool {
  :task(text) = seen else return false
  lines_of(task).starts_with(lines_of(text))
}

fn lines_of(task: Str) -> List<Text> {
  task.lines().filter(line => not cues.gives_only_marks(line)).map(line => Text(line))
}
