// The second edition began a passage at its first long line. In its worksheets, a passage gains
// only the lines of its opening that the editor had left alone.
import ../reading/cues
import ../reading/find_boundaries { find_boundaries }
import ../reading/openings
import ../reading/pieces { Piece }
import ../reading/review { Finding, Review }
import ../reading/worksheet { Choice, Correction, Layout, Worksheet }
import ./choices { revise_choices }

pub fn with_openings(older: Worksheet) -> Worksheet {
  claim result.title == older.title and result.text == older.text
  claim result.edition == :fewer_guesses

  // Each boundary that she set or removed is as it was.
  claim every word, correction in older.corrections { result.corrections.get(word) == correction }

  seen = Worksheet { ..copy older, edition: :parted_openings }
  var corrections = copy older.corrections
  if not corrections.is_empty() {
    for (word, correction) in boundaries_to_keep(seen) {
      _ = corrections.get_or_insert(word, correction)
    }
  }

  var sheet = Worksheet { ..copy older, corrections, edition: :fewer_guesses }
  if sheet.rulings.any((_, ruling) => ruling.choice?.task is some(:task(_))) {
    tasks = Map.of(Review(sheet).findings, finding => (finding.start, copy finding.draft.task))
    revise_choices(
      edit sheet.rulings,
      Review(seen).findings,
      (it, was) => without_opening(it, was, tasks),
    )
  }

  sheet
}

// The boundaries of each opening that she had a hand in. Her lines stay in the pieces that she saw,
// and the others open the passage.
fn boundaries_to_keep(seen: Worksheet) -> List<(Size, Correction)> {
  (layout, unaided) = (seen.layout(), Worksheet { ..seen, corrections: Map() }.layout())
  var kept = List<(Size, Correction)>()
  for opening in openings.find(
    layout.words,
    pieces.cut(find_boundaries(layout.words, guesses: seen.edition.guesses())),
  ) {
    if not is_touched(opening, seen, layout, unaided) { continue }
    from = first_free_word(opening, seen, layout)
    var is_in_opening = false
    for line in opening.lines(layout.words) {
      piece = piece_with(line.start, layout)
      is_hers = line.start < from
        or seen.corrections.has(piece.start)
        or has_correction(max(piece.start, opening.start), line.start, seen)
        or (piece.kind == :note and piece_with(line.start, unaided).kind != :note)
      is_marks = cues.gives_only_marks(line.text(layout.words))
      correction = if is_hers or (is_marks and piece.start == line.start) {
        boundary_at(line.start, layout)
      } else if is_marks {
        Correction.begins(:note)
      } else if is_in_opening {
        Correction.joins_previous
      } else {
        Correction.begins(:opening)
      }

      kept.push((line.start, correction))
      is_in_opening = not is_hers and not is_marks
    }

    kept.push((opening.end, boundary_at(opening.end, layout)))
  }

  kept
}

// She may also have left out a task, which takes its lines along.
fn is_touched(opening: Piece, seen: Worksheet, layout: Layout, unaided: Layout) -> Bool {
  has_correction(piece_with(opening.start, layout).start, opening.end, seen)
    or opening.lines(layout.words)
      .any(line => piece_with(line.start, layout).kind != piece_with(line.start, unaided).kind)
}

// No line above a task that she marked opens the passage. None at all does if she set its boundary,
// or marked a question, a key or another passage above it.
fn first_free_word(opening: Piece, seen: Worksheet, layout: Layout) -> Size {
  if seen.corrections.has(opening.end) or piece_with(opening.end, layout).start != opening.end {
    return opening.end
  }

  above = layout.pieces.last_where(
    it => it.start < opening.end and it.kind is not :note | :rest_of_task | :answer
  ) else return opening.start
  is_between = match above.kind {
    :task => false
    :key => above.start >= opening.start
    else => above.end > opening.start
  }

  if is_between { opening.end } else { above.start }
}

fn has_correction(first: Size, last: Size, sheet: Worksheet) -> Bool {
  sheet.corrections.any((word, _) => first <= word <= last)
}

fn piece_with(word: Size, layout: Layout) -> Piece {
  layout.pieces[layout.piece_at(word) else panic("each word is in a piece")]
}

fn boundary_at(word: Size, layout: Layout) -> Correction {
  piece = piece_with(word, layout)
  if piece.start == word { :begins(piece.kind) } else { :joins_previous }
}

// A choice that was in force takes on its question's task as that reads without the opening.
// `tasks` has each question's new one.
fn without_opening(choice: Choice, was: Finding, tasks: Map<Size, Text?>) -> Choice? {
  some(some(task)) = tasks.get(was.start) else return none
  has_changed = choice.task is :task(seen) and seen == was.draft.task and seen != task
  if has_changed { Choice { ..choice, task: :task(task) } } else { none }
}
