// Carries the editor's boundaries over to a text that she has edited.
import ../text/labels { read_label }
import ../text/words { Word }
import ./edits { Change }
import ./worksheet { Correction }

// A paste may mend a word here and there, so a boundary between two such words is carried too.
// Questions that are left out are carried by left_out.stet.
pub fn carry_corrections(
  take corrections: Map<Size, Correction>,
  change: Change,
  before: [Text],
  after: [Text],
) -> Map<Size, Correction> {
  corrections.retain((_, correction) => correction != :leaves_out)
  var carried = Map<Size, Correction>()
  for word, correction in corrections { carried[change.follow(word) else continue] = correction }
  if carried.size == corrections.size { return carried }

  (here, there) = (without_numbers(before), without_numbers(after))
  for word, correction in corrections {
    if change.follow(word) is not none or word >= here.size { continue }

    // An option goes with the question before it, wherever that has moved.
    found = if correction is :begins(:option | :rest | :answer) | :joins_previous {
      find_by_previous(word, here, there) else find_by_next(word, here, there)
    } else {
      find_by_next(word, here, there)
    }

    _ = carried.get_or_insert(found else continue, correction)
  }

  carried
}

// Where a piece that began at this word begins now, if its first words are still there.
pub fn find_again(word: Size, before: [Word], after: [Word]) -> Size? {
  (here, there) = (before.map(it => copy it.text), after.map(it => copy it.text))
  find_by_next(word, without_numbers(here), without_numbers(there))
}

const any_number = "#"

// Questions are often renumbered, so their numbers all count as the same.
fn without_numbers(words: [Text]) -> List<Text> {
  words.map(word => if read_label(word)?.number() is none { copy word } else { Text(any_number) })
}

// A word is known by at least this many words, and no more than that many.
const least_context = 3
const most_context = 12

// Where a word is now, going by a run of words that it begins, and that each text has once.
fn find_by_next(word: Size, here: [Text], there: [Text]) -> Size? {
  for size in least_context..=min(most_context, here.size - word) {
    return only_place(here[word..word + size], here, there) else continue
  }

  none
}

// The same, by a run that it ends.
fn find_by_previous(word: Size, here: [Text], there: [Text]) -> Size? {
  for size in least_context..=min(most_context, word + 1) {
    start = only_place(here[word + 1 - size..=word], here, there) else continue
    return start + size - 1
  }

  none
}

fn only_place(run: [Text], here: [Text], there: [Text]) -> Size? {
  if places_of(run, there) is [start] and places_of(run, here).size == 1 { start } else { none }
}

fn places_of(run: [Text], words: [Text]) -> List<Size> {
  var places = List<Size>()
  for start in 0..words.size {
    if words[start] == run[0] and words[start..].first_items(run.size) == run { places.push(start) }
  }

  places
}
