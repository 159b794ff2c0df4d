// Notices options that have run together, or been cut in the wrong place. It looks at the pieces as
// the editor has left them, so that mending a boundary ends the doubt.
import ../bank/references { refers_to_others }
import ../text/labels { Label, Lettering, read_label, without_label }
import ../text/script { is_digit, is_letter, last_char }
import ../text/words { Word, join }
import ./drafts { Draft }
import ./find_options {
  find_lettered, find_list_after_blank, is_separator, label_reach, outranks_letters,
}
import ./pieces { Piece }
import ./ticks { without_ticks }

// "(هـ)" is as long as an option's label gets.
const label_size = 4

fn label_at(words: [Word], at: Size) -> Label? {
  read_label(join(words[at..].first_items(label_reach)))
}

// "1. Why? a) x b) y 2. How?", which has taken the second question's options for its own.
pub fn has_next_question(stem: [Word]) -> Bool {
  number = label_at(stem, 0)?.number() else return false
  starts = find_lettered(stem) else return false
  for at in starts[0]..stem.size {
    if label_at(stem, at)?.number() == number + 1 { return true }
  }

  false
}

// The first word of each numbered question that an unnumbered one follows directly, with another
// kind of letters. Its "A." and "B." may be statements that the second asks about.
pub fn find_cut_short(pieces: [Piece], drafts: [Draft]) -> Set<Size> {
  var starts = Set<Size>()
  for at in 1..drafts.size {
    (above, below) = (drafts[at - 1], drafts[at])
    (some(one), some(other)) = (above.letter_style, below.letter_style) else continue
    if above.label.is_empty() or not below.label.is_empty() or one == other { continue }
    if pieces.all(it => it.kind == :option or not above.start < it.start < below.start) {
      starts.add(above.start)
    }
  }

  starts
}

// Whether two lettered options may be only the question's words, and the list that ends them its
// real options, as in "Vitamin (A) is in ...... and vitamin (B) is in bread (milk - salt)".
pub fn has_rival_list(words: [Word], options: [Piece]) -> Bool {
  [first, second] = options else return false
  both = words[first.start..second.end]
  letters: List<Size> = [0, second.start - first.start]
  find_list_after_blank(both, letters) is some(list) and not outranks_letters(list, both, letters)
}

// Whether one of these lettered options has another inside it, as "c) z c) w" does.
pub fn has_stray_label(words: [Word], options: [Piece], lettering: Lettering) -> Bool {
  have_own_lines = options.all(option => words[option.start].starts_line())
  options.any(option => {
    own = read_label(option.text(words)) else return false

    // On a line of its own, "(a) the point (a) only" is just what it seems.
    if have_own_lines and own.shape != ")" { return false }
    inside = words[option.start..option.end]
    for at in 1..inside.size {
      if inside[at].gap == :glued or inside[at].text.char_count() > label_size { continue }
      label = label_at(inside, at) else continue
      if label.rest.is_empty() { continue }
      if label.shape != own.shape or not lettering.symbols.contains(label.symbol) { continue }
      position = lettering.position_of(label.symbol) else continue
      if position > options.size { continue }

      // The "c)" in "(x + c) y" only closes a bracket.
      before = without_label(join(inside[..at]))
      if before.count("(") > before.count(")") { continue }

      // An option may name the others, but not itself or one that isn't there.
      names_another = label.symbol != own.symbol and position < options.size
      if not (names_another and refers_to_others(own.rest, lettering)) { return true }
    }

    false
  })
}

type Parting = dash | hyphen | slash | comma

// Whether a list in brackets could be cut in another way, as "(x - 1 ، x + 1)" and "(go -goes -
// went)" could. `texts` are its options as they were read.
pub fn is_unevenly_parted(words: [Word], options: [Piece], texts: [Text]) -> Bool {
  partings = options[..options.size - 1].filter_map(option => parting_after(option, words))
  has_numbers = texts.any(text => text.char_list().any(is_digit))
  with_own = texts.count(text => has_own_parting(text) or (has_numbers and text.contains(", ")))
  partings.any(parting => parting != partings[0]) or 0 < with_own < texts.size
}

fn parting_after(option: Piece, words: [Word]) -> Parting? {
  match try last_char(without_ticks(option.text(words))) {
    '،' | ',' => :comma
    '/' => :slash
    end if is_separator(end) => if words[option.end].gap == :glued { :hyphen } else { :dash }
    else => none
  }
}

// A separator between two words that has a space on just one side.
fn has_own_parting(text: Str) -> Bool {
  chars = text.char_list()
  for at in 3..chars.size {
    [first, left, right, last] = chars[at - 3..=at] else panic("there are four")
    is_between_words = [first, last].all(char => is_letter(char) or is_digit(char))

    // A stretching stroke that ends a word is part of it, as in "بـ".
    is_parting = (left == ' ' and is_separator(right))
      or (right == ' ' and is_separator(left) and left != '\u{640}')
    if is_between_words and is_parting { return true }
  }

  false
}
