// Finds the words of a worksheet that are drawn as a question's blank is, and not their own way: an
// option that's only a sign, and that sign again on an answer line or in the key.
import ../text/script { Direction, is_only_signs, read_number, terms }
import ./drafts { Draft }
import ./review { Review }

// A question with such options.
data Asked { number: Int?, direction: Direction, signs: List<Text> }

fn Asked.new(draft: Draft) -> Asked {
  signs = draft.options.filter(option => not option.is_empty() and is_only_signs(option))
  Asked { number: draft.number(), direction: draft.sign_direction(), signs }
}

fn Asked.is_quoted_by(self, word: Str) -> Bool { @signs.any(sign => word.contains(sign)) }

// The result is keyed by each word's position.
pub fn sign_directions(review: Review) -> Map<Size, Direction> {
  var directions = Map<Size, Direction>(), by_start = Map<Size, Asked>(), options = Set<Size>()
  for finding in review.findings {
    if finding.draft.sign_starts.is_empty() { continue }
    by_start[finding.start] = Asked(finding.draft)
    for start in finding.draft.sign_starts { options.add(start) }
  }

  if by_start.is_empty() { return directions }
  by_number = by_start.values().group_by(asked => asked.number)
  var question: Size = 0, number: Int? = none
  for piece in review.layout.pieces {
    if piece.kind == :question { question = piece.start }
    for at in piece.start..piece.end {
      word = review.layout.words[at].text
      if not is_only_signs(word) {
        if piece.kind == :key {
          number = terms(word).filter_map(read_number).last() else number
        }

        continue
      }

      direction = match piece.kind {
        :option if options.has(piece.start) => by_start.get(question)?.direction
        :answer if by_start.get(question) is some(asked) => quoted_direction(word, [asked])
        :key if by_number.get(number) is some(same) => quoted_direction(word, same)
        else => none
      }

      directions[at] = direction else continue
    }
  }

  directions
}

// Questions may share a number, and the word stays as it is unless they agree.
fn quoted_direction(word: Str, questions: [Asked]) -> Direction? {
  directions = questions.filter(asked => asked.is_quoted_by(word)).map(asked => asked.direction)
  first = try directions.first()
  if directions.all(direction => direction == first) { first } else { none }
}
