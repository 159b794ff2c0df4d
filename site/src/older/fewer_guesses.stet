// The third edition lacked the guesses that are turned off below, and saved a left-out question as
// a correction to each of its boundaries. Its worksheets gain the new guesses only where the editor
// had left the words alone.
import ../reading/find_boundaries { find_boundaries, find_parts }
import ../reading/find_options {
  Options, find_lettered, find_options, is_tick_on_bracket, label_reach,
}
import ../reading/guesses { Guesses }
import ../reading/passages { is_only_heading }
import ../reading/pieces { Kind, is_part }
import ../reading/review { Finding, Review }
import ../reading/worksheet { Choice, Layout, Worksheet }
import ../text/labels { Lettering, hamza, read_label }
import ../text/words { Span, Word, join }
import ./choices { revise_choices }

pub fn without_new_guesses() -> Guesses {
  Guesses {
    requests_to_read: false,
    referring_headings: false,
    titles_like_keys: false,
    lists_under_dialogues: false,
    repeated_numbers: false,
    cut_options: cut_at_letters,
  }
}

// Letters always outranked a list, and no option began at the tick in "✓(c)", or at "(ء)".
fn cut_at_letters(words: [Word]) -> Options? {
  var starts = find_lettered(words) else return find_options(words)
  for position in 0..starts.size {
    first = words[starts[position]]
    was_apart = not first.starts_line() and (first.text != "*" or position == 0)
    if was_apart and is_tick_on_bracket(words[starts[position]..]) { starts[position] += 1 }
  }

  starts.retain(start => read_label(join(words[start..].first_items(label_reach)))?.symbol != hamza)
  Options { starts }
}

pub fn with_new_guesses(older: Worksheet) -> Worksheet {
  claim result.title == older.title and result.text == older.text
  claim result.edition == :current

  var sheet = copy older
  if not sheet.corrections.is_empty() { mark_left_out(edit sheet) }
  var forward = Worksheet { ..sheet, edition: :current }
  if sheet.corrections.is_empty() and sheet.rulings.is_empty() { return forward }
  seen = Review(sheet)
  keep_what_she_touched(edit forward, seen)
  if seen.findings.any(finding => finding.ruling.choice is not none) {
    by_start = Map.of(Review(forward).findings, finding => (finding.start, finding))
    revise_choices(edit forward.rulings, seen.findings, (choice, was) => {
      in_new_words(choice, was, try by_start.get(was.start))
    })
  }

  forward
}

// Between two boundaries that both readings have, the new guesses count only if she had left those
// words alone.
fn keep_what_she_touched(edit sheet: Worksheet, seen: Review) {
  layout = sheet.layout()
  (then, now) = (marks_of(seen.layout), marks_of(layout))
  var start: Size = 0
  for end in 1..=now.size {
    is_in_both = end == now.size
      or (then[end] is not none
        and now[end] is not none
        and (then[end] == now[end] or not is_part(now[end])))
    if not is_in_both { continue }
    if then[start..end] != now[start..end] and is_hers(Span { start, end }, sheet, layout, seen) {
      for word in start..end {
        if then[word] == now[word] { continue }
        sheet.corrections[word] = if then[word] is some(kind) {
          :begins(kind)
        } else {
          :joins_previous
        }
      }
    }

    start = end
  }
}

fn marks_of(layout: Layout) -> List<Kind?> {
  var marks = List<Kind?>.filled(layout.words.size, none)
  for piece in layout.pieces { marks[piece.start] = piece.kind }
  marks
}

fn is_hers(span: Span, sheet: Worksheet, layout: Layout, seen: Review) -> Bool {
  now = layout.pieces.filter(piece => span.has(piece.start))

  // Saying where a question begins says nothing of its options.
  is_one_question = now[0].kind == :question and now[1..].all(piece => is_part(piece.kind))
  is_corrected = sheet.corrections.any(
    (word, _) => span.has(word) and (word > span.start or not is_one_question)
  )
  is_attached = seen.findings.any(finding => {
    finding.ruling.passage is :to(word)
      and span.has(word)
      and not now.any(piece => piece.start == word and piece.kind == :passage)
  })

  // She may have marked the option or the text that the new guess would begin a little earlier.
  last = now[now.size - 1]
  is_continued = sheet.corrections.get(span.end) is some(next)
    and (next == :begins(:option)
      or (last.kind == :passage
        and (next == :begins(:passage) or is_only_heading(last.text(layout.words)))))
  is_corrected or is_attached or is_continued
}

// A choice stands where its option loses the letter "(ء)", or its task loses lines to a passage.
fn in_new_words(choice: Choice, was: Finding, now: Finding) -> Choice? {
  if not choice.is_for(was.draft) or now.draft.stem != was.draft.stem { return none }
  var kept = copy choice
  if read_label(choice.answer) is some(label)
      and label.symbol == hamza
      and not now.draft.options.has(choice.answer) {
    kept.answer = copy label.rest
  }

  if now.task == was.task and not choice.is_for(now.draft) { kept = Choice(now.draft, kept.answer) }
  if kept == choice { none } else { kept }
}

fn mark_left_out(edit sheet: Worksheet) {
  seen = sheet.layout()
  guessed = find_boundaries(seen.words, guesses: without_new_guesses())
  for at, piece in seen.pieces {
    if not is_left_out_question(at, seen, guessed, sheet) { continue }
    sheet.corrections[piece.start] = :leaves_out
    var end = piece.end
    for below in seen.pieces[at + 1..] {
      is_given = is_part(below.kind) and sheet.corrections.has(below.start)
      if below.kind == :question or is_given { break }
      if below.kind == :rest_of_task { sheet.corrections[below.start] = :begins(:rest_of_task) }
      end = below.end
    }

    for word in piece.start + 1..end {
      took_part_along = match (sheet.corrections.get(word) else continue) {
        :joins_previous => guessed[word] is none or is_part(guessed[word])
        :begins(:note) => is_part(guessed[word])
        else => false
      }

      if took_part_along { _ = sheet.corrections.swap_remove(word) }
    }
  }
}

fn is_left_out_question(at: Size, seen: Layout, guessed: [Kind?], sheet: Worksheet) -> Bool {
  piece = seen.pieces[at]
  if sheet.corrections.get(piece.start) != :begins(:note) { return false }
  took_options = find_parts(seen.words[piece.start..piece.end], guesses: without_new_guesses())
    .any(((offset, _)) => sheet.corrections.get(piece.start + offset) == :joins_previous)
  took_options or (guessed[piece.start] == :question and not interrupts_question(at, seen, sheet))
}

// She may have removed a stray line's boundary before she left it out, to keep the options under it
// for the question above.
fn interrupts_question(at: Size, seen: Layout, sheet: Worksheet) -> Bool {
  (some(above), some(below)) =
    (seen.pieces.get(Int(at) - 1), seen.pieces.get(at + 1)) else return false
  letter = read_label(below.text(seen.words))?.symbol else ""
  below.kind == :option
    and not sheet.corrections.any((word, _) => seen.pieces[at].start < word < below.start)
    and (above.kind == :question or (Lettering.lower.position_of(letter) else 0) > 0)
}
