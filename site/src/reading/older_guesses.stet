// An earlier page saved a left-out question as a correction to each of its boundaries. Nor did it
// guess any of these, so a worksheet that it saved is read without them and brought forward once:
// - a list that follows letters and a blank
// - the text under "Read the letter:", "Questions 1 and 2 refer to the following:" or "The Key"
// - an option that begins at the tick in "✓(c)", or at "(ء)"
// - a task that has the number of the question above it
import ../text/labels { Lettering, hamza, read_label }
import ../text/words { Word, join }
import ./find_boundaries { find_boundaries, find_parts }
import ./find_options { Options, find_lettered, find_options, is_tick_on_bracket, label_reach }
import ./pieces { Kind, Piece, is_part }
import ./worksheet { Layout, Worksheet }

pub fn with_new_guesses(older: Worksheet) -> Worksheet {
  var sheet = copy older
  if not sheet.corrections.is_empty() { mark_left_out(edit sheet) }
  sheet.guesses_as_before = false
  sheet
}

pub fn find_options_as_before(words: [Word]) -> Options? {
  var starts = find_lettered(words) else return find_options(words)
  for position in 0..starts.size {
    first = words[starts[position]]
    was_apart = not first.starts_line() and (first.text != "*" or position == 0)
    if was_apart and is_tick_on_bracket(words[starts[position]..]) { starts[position] += 1 }
  }

  starts.retain(start => read_label(join(words[start..].first_items(label_reach)))?.symbol != hamza)
  Options { starts }
}

fn mark_left_out(edit sheet: Worksheet) {
  seen = sheet.layout()
  guessed = find_boundaries(seen.words, as_before: true)
  for at, piece in seen.pieces {
    if not is_left_out_question(at, seen, guessed, sheet) { continue }
    sheet.corrections[piece.start] = :leaves_out
    var end = piece.end
    for below in seen.pieces[at + 1..] {
      is_given = is_part(below.kind) and sheet.corrections.has(below.start)
      if below.kind == :question or is_given { break }
      if below.kind == :rest_of_task { sheet.corrections[below.start] = :begins(:rest_of_task) }
      end = below.end
    }

    for word in piece.start + 1..end {
      took_part_along = match (sheet.corrections.get(word) else continue) {
        :joins_previous => guessed[word] is none or is_part(guessed[word])
        :begins(:note) => is_part(guessed[word])
        else => false
      }

      if took_part_along { _ = sheet.corrections.swap_remove(word) }
    }
  }
}

fn is_left_out_question(at: Size, seen: Layout, guessed: [Kind?], sheet: Worksheet) -> Bool {
  piece = seen.pieces[at]
  if sheet.corrections.get(piece.start) != :begins(:note) { return false }
  took_options = find_parts(seen.words[piece.start..piece.end], as_before: true)
    .any(((offset, _)) => sheet.corrections.get(piece.start + offset) == :joins_previous)
  took_options or (guessed[piece.start] == :question and not interrupts_question(at, seen, sheet))
}

// She may have removed a stray line's boundary before she left it out, to keep the options under it
// for the question above.
fn interrupts_question(at: Size, seen: Layout, sheet: Worksheet) -> Bool {
  (some(above), some(below)) =
    (seen.pieces.get(Int(at) - 1), seen.pieces.get(at + 1)) else return false
  letter = read_label(below.text(seen.words))?.symbol else ""
  below.kind == :option
    and not sheet.corrections.any((word, _) => seen.pieces[at].start < word < below.start)
    and (above.kind == :question or (Lettering.lower.position_of(letter) else 0) > 0)
}
