// Tells a sum such as "5 - 3 = ......" from question 5, by the questions around it.
import ../text/labels { Label, read_label }
import ../text/script { cut_while, first_char, is_digit, is_letter }
import ../text/words { Word }
import ./cues
import ./drafts { without_bold }
import ./pieces { Piece }

// Word makes a longer dash of a spaced one, and the stretching stroke is often typed for one.
const signs = ["-", "–", "—", "\u{640}", "/", ":"]

// What a question begins with, which may be its number or the start of a sum.
data Lead { start: Size, label: Label?, may_be_sum: Bool }

// The first word of each question whose leading number is one of its own words.
pub fn find_sums(words: [Word], pieces: [Piece]) -> Set<Size> {
  leads = pieces.filter_map(piece => read_lead(piece, words))
  var sums = Set<Size>(), first = 0
  for end in 1..=leads.size {
    if leads.get(end) is some(next) and follows(next, leads[end - 1]) { continue }
    run = leads[first..end]
    first = end
    if is_numbering(run) { continue }
    for lead in run {
      if lead.may_be_sum { sums.add(lead.start) }
    }
  }

  sums
}

// A numbered question still counts in its run after the editor has left it out.
fn read_lead(piece: Piece, words: [Word]) -> Lead? {
  if piece.kind is not :question | :note { return none }
  text = without_bold(piece.text(words))
  label = read_label(text)
  if piece.kind == :note and (not signs.has(label?.shape else "") or cues.is_instruction(text)) {
    return none
  }

  Lead { start: piece.start, label, may_be_sum: begins_as_sum(text) }
}

fn begins_as_sum(text: Str) -> Bool {
  (number, rest) = cut_while(text, is_digit)
  not number.is_empty() and signs.any(sign => {
    rest.strip_prefix(" {sign} ") is some(after) and is_digit(first_char(after) else ' ')
  })
}

// A 1 always begins a run.
fn follows(next: Lead, previous: Lead) -> Bool {
  number = next.label?.number() else return false
  number > 1
    and previous.label?.number() == number - 1
    and previous.label?.shape == next.label?.shape
}

fn is_numbering(run: [Lead]) -> Bool {
  has_words = run.any(lead => is_letter(first_char(lead.label?.rest else "") else ' '))
  run.size >= 2 and (run[0].label?.number() == 1 or has_words)
}
