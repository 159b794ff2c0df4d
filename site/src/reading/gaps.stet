// Notices a question that's only the options for a numbered gap, such as "Mona (1) ...... in
// Aswan". A paper would give it another number than its gap, so a task doesn't make up for its
// words.
import ../text/script { cut_while, dotted_lines, first_char, is_digit, read_number }
import ../text/words { Word, join, lines_of }
import ./drafts { Draft }
import ./pieces { Piece }

// The first word of each such question.
pub fn find_gap_fillers(words: [Word], pieces: [Piece], drafts: [Draft]) -> Set<Size> {
  var fillers = Set<Size>(), gaps = List<Int>(), is_in_question = false
  if drafts.all(draft => not draft.stem.is_empty()) { return fillers }
  by_start = Map.of(drafts, draft => (draft.start, draft))
  line_ends = Map.of(lines_of(words), line => (line.start, line.end))
  for piece in pieces {
    if by_start.get(piece.start) is some(draft) {
      // A line that has gaps may itself be read as a question, with no number or no options.
      is_in_question = draft.number() is not none and not draft.options.is_empty()
      if is_in_question and draft.number() is some(number) {
        if draft.stem.is_empty() and gaps.has(number) { fillers.add(draft.start) }
        gaps.retain(gap => gap > number)
      }
    }

    if piece.kind == :key or (is_in_question and not piece.is_between_questions()) { continue }
    for start in piece.start..piece.end {
      line = join(words[start..(line_ends.get(start) else continue)])
      gaps.extend(gaps_on(line, is_prose: piece.kind == :passage and start > piece.start))
    }
  }

  fillers
}

fn gaps_on(line: Str, is_prose: Bool = false) -> List<Int> {
  var gaps = List<Int>(), rest = line
  while not rest.is_empty() {
    from_number = cut_while(rest, char => not is_digit(char)).1
    (digits, after) = cut_while(from_number, is_digit)
    before = line[..line.size - from_number.size]
    if read_number(digits) is some(number) and is_gap(before, after, is_prose) { gaps.push(number) }
    rest = after
  }

  gaps
}

// Whether the number between these two texts is a gap's. That in "Unit (1)" isn't.
fn is_gap(before: Str, after: Str, is_prose: Bool) -> Bool {
  left = before.trim_end_chars(ascii_set(" (["))
  right = after.trim_start_chars(ascii_set(" )]"))
  is_bracketed = first_char(after.trim_start()) is some(')' | ']')
  is_in_sentence = is_prose or first_char(right) is some('a'..='z')
  dotted_lines.any(dots => left.ends_with(dots) or right.trim_prefix("- ").starts_with(dots))
    or (is_bracketed and is_in_sentence and not left.is_empty())
}
