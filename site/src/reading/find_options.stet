// Guesses where the options begin among one question's words.
import ../text/labels { Label, Lettering, hamza, read_label }
import ../text/script { first_line, has_blank, is_digit, is_letter, last_char, terms }
import ../text/words { Gap, Word, join }
import ./ticks { after_tick, before_tick }
import ./true_false { after_cross }

// `rest` is where the question goes on after its options, as in "He (go - goes) to school."
pub data Options { starts: List<Size>, rest: Size? = none }

pub fn find_options(words: [Word]) -> Options? {
  starts = find_lettered(words) else {
    return find_bracketed(words) else Options { starts: try find_labeled(words, is_numeric: true) }
  }

  list = find_list_after_blank(words, starts) else return Options { starts }
  if outranks_letters(list, words, starts) { list } else { Options { starts } }
}

// A list that ends the seeming options, which have a blank before it. It may be the real options,
// as in "Vitamin (A) and vitamin (B) are in ...... (milk - salt)", or only the end of the last.
pub fn find_list_after_blank(words: [Word], seeming: [Size]) -> Options? {
  list = try find_bracketed(words)
  (open, end) = (list.starts[0], list.rest else words.size)
  ends_line = end == words.size
    or words[end].starts_line()
    or terms(first_line(join(words[end..]))).is_empty()
  is_last = ends_line and seeming[0] < open and seeming[seeming.size - 1] < end
  if is_last and has_blank(join(words[seeming[0]..open])) { list } else { none }
}

// Whether such a list is the options, and the letters at `seeming` only the question's words.
pub fn outranks_letters(list: Options, words: [Word], seeming: [Size]) -> Bool {
  open = list.starts[0]
  letters = seeming.filter(start => start < open)
  has_blank(join(words[letters[letters.size - 1]..open]))
    or words[open].starts_line()
    or letters.all(start => label_at(words[start..])?.shape == ":")
}

pub fn find_lettered(words: [Word]) -> List<Size>? { find_labeled(words) }

// Something that looks like an option's label, and may not be one.
data Sighting { word: Size, symbol: Text, position: Size, shape: Text, gap: Gap }

fn Sighting.starts_line(self) -> Bool { @gap is :line | :paragraph }

// A question may itself mention "(a)", so every "a" is tried as the first of the list.
fn find_labeled(words: [Word], is_numeric: Bool = false) -> List<Size>? {
  var sightings = List<Sighting>()
  for at in 1..words.size {
    sighting = sight(words, at, is_numeric) else continue
    is_listed =
      not is_numeric and sightings.first() is some(first) and is_list_item(sighting, first, words)
    if not is_listed { sightings.push(sighting) }
  }

  if sightings.any(it => it.symbol == hamza) {
    sightings = sightings.filter(it => it.symbol != hamza or is_fourth_letter(it, sightings))
  }

  // After "ث", the letters go on in the alphabet's order, so "ج" is the fifth.
  if sightings.find_where(sighting => sighting.symbol == "ث") is some(fourth) {
    for edit sighting in sightings[fourth..] {
      sighting.position = Lettering.alphabet.position_of(sighting.symbol) else sighting.position
    }
  }

  var lists = List<List<Sighting>>()
  for at, first in sightings {
    if first.position == 0 or first.starts_line() { lists.push(follow(sightings[at..])) }
    if first.starts_line() { break }
  }

  best = try lists.filter(list => list.size >= 2).max_by(list => {
    (list[0].position == 0, list[0].starts_line(), list.size, list[0].word)
  })

  best.map(sighting => sighting.word)
}

// Where the options have a blank, the "c -" in "b) (b - c - d - ...)" is only an item of that list.
fn is_list_item(sighting: Sighting, first: Sighting, words: [Word]) -> Bool {
  at = sighting.word
  if sighting.starts_line() or not words[at - 1].text.ends_with(sighting.shape) { return false }
  open = words[..at].find_last_where(word => word.text.starts_with("(")) else return false
  close = open + (words[open..].find_where(word => word.text.ends_with(")")) else return false)
  first.word < open and at < close and has_blank(join(words[first.word..=close]))
}

// A question may be about the hamza. In the middle of a line it's a letter only after the third,
// and in place of the fourth.
fn is_fourth_letter(sighting: Sighting, all: [Sighting]) -> Bool {
  sighting.starts_line()
    or (all.any(it => it.word < sighting.word and it.position == 2 and it.shape == sighting.shape)
      and not all.any(it => it.word > sighting.word and it.position == 3))
}

// A label has at most this many words, as in "( a )", and one more shows that text follows it.
pub const label_reach = 4

// A tick has at most this many, as in "( ✓ )".
const tick_reach = 3

fn sight(words: [Word], at: Size, is_numeric: Bool) -> Sighting? {
  word = words[at]
  if not word.starts_line() and continues(words[at - 1], word) { return none }
  label = try label_at(words[at..])
  if follows_leading_mark(words, at) or follows_joined_tick(words, at, is_numeric) { return none }
  if (label.number() is not none) != is_numeric { return none }
  if label.rest.is_empty() and not word.starts_line() { return none }
  if label.symbol == hamza and (label.rest == "." or after_tick(label.rest) == "") { return none }
  position = try Lettering.lower.position_of(label.symbol)
  Sighting { word: at, symbol: label.symbol, position, shape: label.shape, gap: word.gap }
}

// A tick that stands apart between two options on one line is on the first of them.
fn label_at(words: [Word]) -> Label? {
  first = words[0]
  owns_tick = first.starts_line() or begins_with_joined_tick(words)
  nearby = join(words.first_items(if owns_tick { tick_reach + label_reach } else { label_reach }))
  line = first_line(nearby)
  if first.starts_line() and after_cross(line) is some(labeled) { return read_label(labeled) }
  read_label(if owns_tick { after_tick(line) else line } else { line })
}

// "✓c)" is one word, but "✓(c)" is two.
fn begins_with_joined_tick(words: [Word]) -> Bool {
  rest = after_tick(words[0].text) else return false
  not rest.is_empty() or is_tick_on_bracket(words)
}

// One that's in brackets itself, or is joined to the word before as well, ends that word's option.
pub fn is_tick_on_bracket(words: [Word]) -> Bool {
  tick = words[0]
  words.get(1)?.gap == :glued
    and after_tick(tick.text) == ""
    and last_char(tick.text) is not some(')' | ']')
    and (tick.gap != :glued or tick.text == "*")
}

// The label in "✓(a)" has been sighted already, at its tick.
fn follows_joined_tick(words: [Word], at: Size, is_numeric: Bool) -> Bool {
  at > 1 and is_tick_on_bracket(words[at - 1..]) and sight(words, at - 1, is_numeric) is not none
}

// The label in a line such as "✓ b) Cairo" or "✗ b) False" has been sighted already, at its mark.
fn follows_leading_mark(words: [Word], at: Size) -> Bool {
  if words[at].starts_line() { return false }
  before = words[..at].last_items(tick_reach)
  start = before.find_last_where(word => word.starts_line()) else return false
  lead = join(before[start..])
  labeled = first_line(join(words[at..].first_items(label_reach)))
  after_tick(lead) == "" or after_cross("{lead} {labeled}") == labeled
}

// Whether a word belongs with the one before, as in "( a )", "f(a)" and "U.S.A."
fn continues(previous: Word, word: Word) -> Bool {
  if previous.text is "(" | "[" { return true }
  word.gap == :glued
    and previous.text.char_count() <= 2
    and previous.text.char_list().any(is_letter)
}

// The list that begins with the first sighting.
fn follow(sightings: [Sighting]) -> List<Sighting> {
  first = sightings[0]
  var list: List<Sighting> = [first]
  for at in 1..sightings.size {
    sighting = sightings[at]
    due = list[list.size - 1].position + 1
    is_after_typo = sighting.position == due + 1
      and sighting.shape == first.shape
      and sightings[at..].all(later => later.position != due)
    is_next = sighting.position == due or is_after_typo
    is_column = sighting.gap == :wide and sighting.shape == first.shape and sighting.position > 0

    // A label at the start of a line or a column is kept even out of turn, to be checked later.
    if sighting.starts_line() or is_column or (is_next and is_likeliest(sightings[at..], first)) {
      list.push(sighting)
    }
  }

  list
}

// In "أ) د. زويل", the "د." is a doctor. A later sighting of that letter will fit the list better.
fn is_likeliest(sightings: [Sighting], first: Sighting) -> Bool {
  this = sightings[0]
  not sightings[1..].any(later => {
    later.position == this.position
      and (later.starts_line() or (later.shape == first.shape and this.shape != first.shape))
  })
}

// Egyptian schoolbooks list options in brackets, with no letters: "(القاهرة - الجيزة - أسوان)".
fn find_bracketed(words: [Word]) -> Options? {
  places = List.filled_by(words.size, at => Size(at))
  open = try places.last_where(at => opens_bracket(words[at..]))
  end = (try places[open..].first_where(at => closes_bracket(words[..at + 1]))) + 1
  if words[end..].any(word => word.text.starts_with("(")) { return none }
  cuts = find_separators(words[open..end])
  if open == 0 or cuts.is_empty() { return none }

  // Two numbers are more likely a range or a sum than a choice.
  if cuts.size == 1 and join(words[open..end]).char_list().any(is_digit) { return none }
  var starts: List<Size> = [open]
  for offset in cuts { starts.push(open + offset) }
  Options { starts, rest: if end < words.size { end } else { none } }
}

// A tick's own brackets don't open or close a list.
fn opens_bracket(words: [Word]) -> Bool {
  if not words[0].text.starts_with("(") { return false }
  nearby = join(words.first_items(tick_reach))
  is_remark = nearby.cut(')') is (inside, some(_)) and before_tick("{inside})") == ""
  after_tick(nearby) is none and not is_remark
}

fn closes_bracket(words: [Word]) -> Bool {
  words[words.size - 1].text.ends_with(")") and not ends_in_tick(words)
}

fn ends_in_tick(words: [Word]) -> Bool {
  before_tick(join(words.last_items(tick_reach))) is not none
}

// Where each item after the first begins. A hyphen or a comma only counts if no dash stands alone.
fn find_separators(words: [Word]) -> List<Size> {
  var alone = List<Size>(), attached = List<Size>(), item = if words[0].text == "(" { 1 } else { 0 }
  for at in 1..words.size {
    before = words[at - 1].text
    if not is_separator(last_char(before) else continue) { continue }

    // A dash or a slash that begins an item is part of it, as in "(+ ، - ، ×)".
    if at - 1 == item and before.trim_prefix("(").char_list().all(is_separator) { continue }
    is_glued = words[at - 1].gap == :glued
    if before.char_count() > 1 or (is_glued and ends_in_tick(words[..at - 1])) {
      attached.push(at)
      if before.ends_with("،") { item = at }
    } else if words[at].gap != :glued {
      // In "-،" the comma is a word of its own, and goes with either kind.
      if is_glued { attached.push(at) }
      alone.push(at)
      item = at
    }
  }

  if attached.size >= 2 and alone.all(at => attached.has(at)) { attached } else { alone }
}

pub fn is_separator(char: Char) -> Bool { char is '-' | '–' | '—' | '/' | '،' | '\u{640}' }
