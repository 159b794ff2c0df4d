// Reunites the key's entries with their questions, and their answers with options.
import unicode
import ../text/labels { cut_letter, hamza, read_label }
import ../text/script {
  cut_while, dotted_lines, fold, is_arabic_letter, read_number, terms, with_western_digits,
}
import ./drafts { Draft }
import ./key { Entry }
import ./statements
import ./ticks { without_ticks }
import ./true_false

spec fn numbered_as(draft: Draft, entries: [Entry]) -> [Entry] {
  if draft.number() is none {
    []
  } else {
    entries.filter(entry => entry.number() == draft.number())
  }
}

// A question numbered 1 comes after another that has a number.
spec fn goes_back_to_one(drafts: [Draft]) -> Bool {
  any later, draft in drafts {
    draft.number() == 1 and any earlier in 0..later { drafts[earlier].number() is not none }
  }
}

// The key has as many sections as the worksheet, and these are the question's entries in the one
// that's in the same place as its own.
spec fn are_from_its_section(
  own: [Entry],
  draft: Draft,
  sections: [List<Draft>],
  key_sections: [List<Entry>],
) -> Bool {
  sections.size == key_sections.size and any at, section in sections {
    section.any(it => it.start == draft.start) and own == numbered_as(draft, key_sections[at])
  }
}

// A question has all the entries with its number, unless they're under another section's name. If
// the numbers go back to 1, or another question has that number too, it has just those of its own
// section, or none can be told to be its own.
spec fn are_its_own(own: List<Entry>?, draft: Draft, drafts: [Draft], entries: [Entry]) -> Bool {
  same = numbered_as(draft, entries)
  is_unique = drafts.count(other => other.number() == draft.number()) == 1
  if are_under_another_name(same, draft, section_names(drafts)) {
    own is none
  } else if same.is_empty() or (is_unique and not goes_back_to_one(drafts)) {
    own is some(all) and all == same
  } else if own is some(taken) {
    are_from_its_section(taken, draft, sections_of(drafts), sections_of_key(entries))
      and every entry in taken { same.has(entry) }
  } else {
    true
  }
}

// The entries for each draft, or none if its own can't be told from another question's.
pub fn match_entries(drafts: [Draft], entries: [Entry]) -> List<List<Entry>?> {
  claim result.size == drafts.size
  claim every at, draft in drafts { are_its_own(result[at], draft, drafts, entries) }

  key_sections = sections_of_key(entries)
  paired = pair_sections(sections_of(drafts), key_sections)
  by_number = entries.group_by(entry => entry.number())
  numbers = drafts.map(draft => draft.number())
  starts_again = has_later_one(numbers)
  names = section_names(drafts)
  var matched = List<List<Entry>?>()
  for at, draft in drafts {
    invariant matched.size == at
    invariant every done in 0..at { are_its_own(matched[done], drafts[done], drafts, entries) }

    number = draft.number()
    same = if number is none { List<Entry>() } else { by_number.get(number) else List<Entry>() }
    prove number is none or same == entries.filter(entry => entry.number() == number)
    prove same == numbered_as(draft, entries)
    prove numbers.count(other => other == number) == drafts.count(other => other.number() == number)
    is_only_one = not starts_again and numbers.count(other => other == number) == 1
    own: List<Entry>? = if are_under_another_name(same, draft, names) {
      none
    } else if same.is_empty() or is_only_one {
      some(same)
    } else {
      paired.get(draft.start)
        .map(section => key_sections[section].filter(entry => entry.number() == number))
    }

    prove are_its_own(own, draft, drafts, entries)
    matched.push(own)
  }

  matched
}

fn has_later_one(numbers: [Int?]) -> Bool {
  claim result == any later, number in numbers {
    number == 1 and any earlier in 0..later { numbers[earlier] is not none }
  }

  first = numbers.find_where(number => number is not none) else return false
  numbers[first + 1..].has(1)
}

fn section_names(drafts: [Draft]) -> Set<Text> {
  Set.of(drafts.filter_map(draft => copy draft.section))
}

// "Section A" is another section than "Section B", but "Question One" may have a "Part B" in it.
fn are_under_another_name(entries: [Entry], draft: Draft, names: Set<Text>) -> Bool {
  own = draft.section else return false
  not entries.is_empty() and entries.all(entry => {
    entry.heading is some(name)
      and name != own
      and names.has(name)
      and series_of(name) == series_of(own)
  })
}

// Which of the key's sections is that of the question at each start, where the two line up.
fn pair_sections(sections: [List<Draft>], key_sections: [List<Entry>]) -> Map<Size, Size> {
  claim every start, at in result {
    sections.size == key_sections.size
      and at < sections.size
      and sections[at].any(it => it.start == start)
  }

  var paired = Map<Size, Size>()
  if key_sections.size != sections.size { return paired }

  // If only some keys are above their questions, those are more likely the section before's again.
  are_above = List.filled_by(sections.size, at => {
    key_sections[at].any(entry => sections[at].all(draft => entry.key_start <= draft.start))
  })

  if are_above.has(true) and are_above.has(false) { return paired }
  names = comparable_names(sections.flatten(), key_sections.flatten())
  for at, section in sections {
    if not is_key_of(key_sections[at], section, names) { continue }
    for draft in section { paired[draft.start] = at }
  }

  paired
}

fn sections_of(drafts: [Draft]) -> List<List<Draft>> {
  split_sections(drafts, draft => draft.number(), draft => draft.number() == 1)
}

fn sections_of_key(entries: [Entry]) -> List<List<Entry>> {
  split_sections(
    entries,
    entry => entry.number(),
    entry => entry.number() == 1 and not entry.counts_down,
  )
}

// Numbers often start again in each section, of the questions and of the key alike. Either end of a
// section may be missing, so one begins at a first number as well as at a repeated one.
fn split_sections<T: Copy + Owned + Equal>(
  items: [T],
  number_of: fn(T) -> Int?,
  is_first: fn(T) -> Bool,
) -> List<List<T>> {
  claim every section in result {
    every item in section { items.has(item) }
  }

  var sections = List<List<T>>(), seen = Set<Int>()
  for item in items {
    number = number_of(item)
    is_repeat = number is some(repeated) and seen.has(repeated)
    if sections.is_empty() or is_repeat or (is_first(item) and not seen.is_empty()) {
      sections.push([])
      seen = Set<Int>()
    }

    if number is some(new) { seen.add(new) }
    sections[sections.size - 1].push(item)
  }

  sections
}

// The names that mean just the section that has them. A key may say "Part 2" for Section B, but one
// that has the worksheet's "Section A" doesn't say "Section C" for it.
fn comparable_names(drafts: [Draft], entries: [Entry]) -> Set<Text> {
  var names = section_names(drafts)
  in_key = entries.filter_map(entry => copy entry.section)
  series = Set.of(in_key.filter(name => names.has(name)).map(name => series_of(name)))
  for name in in_key {
    if series.has(series_of(name)) { names.add(name) }
  }

  names
}

// "section" for "section b", and nothing for "ثانيا".
fn series_of(name: Str) -> Text {
  if name.cut(' ') is (word, some(_)) { word } else { "" }
}

// The same numbers aren't enough, since a key may list Section B before Section A, or the English
// section before the Arabic.
fn is_key_of(entries: [Entry], drafts: [Draft], names: Set<Text>) -> Bool {
  entries.size == drafts.size and drafts.all(draft => {
    entry = entries.first_where(it => it.number() == draft.number()) else return false
    if entry.section is some(name) and names.has(name) and draft.section != name { return false }
    if draft.is_statement { return true }
    (letter, _) = cut_letter(entry.answer.trim_prefix("(")) else return true
    letter.char_list().any(is_arabic_letter) == draft.lettering.is_arabic
  })
}

const alternatives = terms("or and أو و")
const reasons = terms("because since لأن لأنه لأنها بسبب")

// Every option that an answer could mean, with none for a part that fits no option. If those
// differ, the question is held back.
pub fn meanings(answer: Str, draft: Draft) -> List<Size?> {
  // An answer that can't be understood isn't passed over.
  claim result.size > 0

  if draft.is_statement { return statements.meanings(answer) }
  worded = find_wording(answer, draft.options)
  symbols = symbols_in(answer, draft)
  may_be_letter = symbols is [symbol] and (symbol != hamza or draft.symbols.has(hamza))
  if worded is not none and not may_be_letter { return [worded] }
  if symbols.is_empty() { return letter_with_words(answer, draft) }
  var meant = symbols.map(symbol => position(symbol, draft))

  // "A" may be the first option, or the one that says "A".
  if draft.options.any(option => is_same_wording(option, answer)) { meant.push(worded) }

  // In "a) >", the sign is a check on the letter.
  sign = read_label(answer)?.rest else cut_letter(answer)?.1.trim() else ""
  if symbols.size == 1 and not sign.is_empty() and find_wording(sign, draft.options) is some(at) {
    meant.push(at)
  } else if has_own_sign(answer) {
    meant.push(worded)
  }

  meant
}

// Tutors type any of these for a minus, and not always the same one.
const minus_signs = ["-", "−", "–", "—", "\u{640}"]

// The same, for an answer that may have lost its minus. A reading that fits no option counts only
// if neither does.
pub fn signed_meanings(answer: Str, may_be_negative: Bool, draft: Draft) -> List<Size?> {
  claim result.size > 0

  unsigned = meanings(answer, draft)
  if not may_be_negative { return unsigned }
  negative = minus_signs.map(sign => find_wording("{sign}{answer}", draft.options))
  if negative.all(option => option is none) { return unsigned }
  (unsigned + negative).filter(option => option is not none)
}

// "A+" and "b²" are more than letters. An arrow, a tick or a cross only sets a letter off.
fn has_own_sign(answer: Str) -> Bool {
  without_ticks(answer).char_list().any(char => {
    is_pointer = char is '=' | '<' | '>' | '×' | '|' | '~' | '←'..='⇿'
    char == '°' or (not is_pointer and unicode.category(char) is :math_symbol | :other_number)
  })
}

// Whether what follows "Answer:" is a space for the student, such as "......". A sign such as ">"
// has no letter or digit either, and may be the answer.
pub fn is_left_blank(answer: Str, draft: Draft) -> Bool {
  if not terms(answer).is_empty() { return false }
  if draft.is_statement and statements.is_answer(answer) { return false }
  if dotted_lines.any(line => answer.contains(line)) { return true }
  find_wording(answer, draft.options) is none and not true_false.has_tick_or_cross(answer)
}

// The letters of an answer that has nothing else, such as "(b)" or "a or c".
fn symbols_in(answer: Str, draft: Draft) -> List<Text> {
  var all = terms(answer)
  if all.size > 1 { all.retain(term => not alternatives.has(term)) }
  are_symbols = all.all(term => {
    cut_letter(term) is not none or (draft.lettering.is_numeric() and read_number(term) is not none)
  })

  if are_symbols { all } else { [] }
}

// In "b) Cairo", the words are a check on the letter, unless they only give the reason.
fn letter_with_words(answer: Str, draft: Draft) -> List<Size?> {
  (letter, after) = cut_letter(answer.trim_prefix("(").trim_start()) else return [none]
  lettered = position(letter, draft)
  said = cut_while(after, labels.is_closer).1.trim().trim_prefix(") ").trim_prefix("- ")
  if find_wording(said, draft.options) is some(worded) { return [lettered, worded] }
  all = terms(said)
  reason = all.find_where(term => reasons.has(term)) else return [lettered, none]
  agrees = reason == 0 or (lettered is some(at) and all[..reason] == terms(draft.options[at]))
  if agrees { [lettered] } else { [lettered, none] }
}

fn position(symbol: Str, draft: Draft) -> Size? {
  at = try draft.lettering.position_of(symbol)
  if at < draft.options.size { at } else { none }
}

fn is_same_wording(option: Str, answer: Str) -> Bool {
  with_western_digits(option) == with_western_digits(answer)
}

// Options may differ only in their digits' script, a capital or a vowel mark, so a match that
// overlooks those has to be the only one.
fn find_wording(answer: Str, options: [Text]) -> Size? {
  loose = loosen(answer)
  options.find(answer)
    else find_only(options, option => is_same_wording(option, answer))
    else find_only(options, option => loosen(option) == loose)
    else true_false.find_word(loose, options)
}

fn find_only(options: [Text], fits: fn(Text) -> Bool) -> Size? {
  if options.count(option => fits(option)) != 1 { return none }
  options.find_where(option => fits(option))
}

fn loosen(text: Str) -> Text {
  fold(text).trim_suffix(".").trim_prefix("(").trim_suffix(")").trim()
}
