// What differs between Arabic and English writing: digits, spelling and direction.
import unicode

pub type Direction = ltr | rtl

const arabic_digits = ["٠", "١", "٢", "٣", "٤", "٥", "٦", "٧", "٨", "٩"]

// Some Arabic keyboards type the Persian forms of the digits, so those count too.
pub fn digit_value(char: Char) -> Int? {
  match char {
    '0'..='9' => Int(char) - 0x30
    '٠'..='٩' => Int(char) - 0x660
    '۰'..='۹' => Int(char) - 0x6f0
    else => none
  }
}

pub fn is_digit(char: Char) -> Bool { digit_value(char) is not none }

pub fn is_arabic_letter(char: Char) -> Bool {
  char is '\u{621}'..='\u{63f}' | '\u{641}'..='\u{64a}' | '\u{671}'..='\u{6d3}' or is_shaped(char)
}

// A PDF stores the shape that a letter has in its word, and some keyboards type "لا" as one of
// these.
fn is_shaped(char: Char) -> Bool { char is '\u{fb50}'..='\u{fbff}' | '\u{fe80}'..='\u{fefc}' }

fn is_unusual(char: Char) -> Bool { char >= 'ک' and (is_shaped(char) or char is 'ی' | 'ک' | 'ھ') }

// The text with Arabic's usual characters in place of others that draw the same letters.
pub fn with_usual_letters(text: Str) -> Text {
  var usual = ""
  for char in text.chars {
    if is_unusual(char) {
      usual.add(unicode.nfkc("{char}").replace("ی", "ي").replace("ک", "ك").replace("ھ", "ه"))
    } else {
      usual.push_char(char)
    }
  }

  usual
}

fn is_latin_letter(char: Char) -> Bool {
  char is 'a'..='z' | 'A'..='Z' | 'À'..='Ö' | 'Ø'..='ö' | 'ø'..='ž'
}

pub fn is_letter(char: Char) -> Bool { is_arabic_letter(char) or is_latin_letter(char) }

// A mathematical sign, a tick, a cross or another symbol, but not one that only parts a table's
// cells.
pub fn is_sign(char: Char) -> Bool {
  is_divider = char is '|' | '¦' | '｜' | '─'..='╿' | '~' | '★' | '☆' | '⭐'
  not is_divider and unicode.category(char) is :math_symbol | :other_symbol
}

// A vowel mark, or the stroke that stretches a letter.
fn is_ornament(char: Char) -> Bool { char is '\u{640}' | '\u{64b}'..='\u{65f}' | '\u{670}' }

pub fn first_char(text: Str) -> Char? {
  var rest = text
  rest.next_char()
}

pub fn last_char(text: Str) -> Char? {
  var rest = text
  rest.next_back()
}

pub fn first_line(text: Str) -> Str { text.cut('\n').0 }

// Cuts the text where `belongs` first fails.
pub fn cut_while(text: Str, belongs: fn(Char) -> Bool) -> (Str, Str) {
  var size = 0
  for char in text.chars {
    if not belongs(char) { break }
    size += char.utf8_size()
  }

  (text[..size], text[size..])
}

pub fn cut_word(text: Str) -> (Str, Str) {
  cut_while(text, char => is_letter(char) or is_ornament(char))
}

// Reads a number that's nothing but digits, in either script.
pub fn read_number(text: Str) -> Int? {
  var digits = ""
  for char in text.chars { digits.add("{try digit_value(char)}") }
  digits.to_int()
}

pub fn write_number(number: Int, direction: Direction) -> Text {
  var written = "{number}"
  if direction == :rtl {
    for value, digit in arabic_digits { written = written.replace("{value}", digit) }
  }

  written
}

pub fn with_western_digits(text: Str) -> Text {
  var western = ""
  for char in text.chars {
    if digit_value(char) is some(value) { western.add("{value}") } else { western.push_char(char) }
  }

  western
}

// Evens out what people spell in several ways: capitals, digits, vowel marks, stretched letters,
// the hamza on an alef, the dots on a final yeh or teh, and the characters that a letter is typed
// in.
pub fn fold(text: Str) -> Text {
  var folded = ""
  for char in text.chars {
    match char {
      'a'..='z' | ' ' => folded.push_char(char)
      _ if is_unusual(char) => folded.add(fold_unusual(char))
      _ if is_ornament(char) => {}
      'أ' | 'إ' | 'آ' => folded.add("ا")
      'ى' => folded.add("ي")
      'ة' => folded.add("ه")
      _ if digit_value(char) is some(value) => folded.add("{value}")
      else => folded.push_char(char.lower_ascii())
    }
  }

  folded
}

fn fold_unusual(char: Char) -> Text {
  usual = with_usual_letters("{char}")

  // A few shapes stand for no other letter.
  if usual == "{char}" { usual } else { fold(usual) }
}

// The runs of letters and the runs of digits in a text, folded, with no punctuation.
pub fn terms(text: Str) -> List<Text> {
  var spaced = "", was_digit = false
  for char in fold(text).chars {
    if is_digit(char) != was_digit { spaced.add(" ") }
    was_digit = is_digit(char)
    spaced.push_char(if was_digit or is_letter(char) { char } else { ' ' })
  }

  spaced.words().list().map(term => Text(term))
}

// A browser goes by the first letter alone, which turns an Arabic sentence around if it begins
// with a term such as "DNA". So the question mark decides, and otherwise the words do.
pub fn direction_of(text: Str) -> Direction {
  if text.contains("؟") { return :rtl }
  initials = terms(text).filter_map(term => first_char(term)).filter(is_letter)
  first = initials.first() else {
    return if arabic_digits.any(digit => text.contains(digit)) { :rtl } else { :ltr }
  }

  is_mostly_arabic = initials.count(is_arabic_letter) * 2 > initials.size
  if is_mostly_arabic or (is_arabic_letter(first) and not text.has('?')) { :rtl } else { :ltr }
}

// A question with no words of its own, such as an odd one out, reads the way that its options do.
pub fn question_direction(stem: Str, options: [Text]) -> Direction {
  if stem.is_empty() { direction_of(options.join(" ")) } else { direction_of(stem) }
}

// One line of a question's words. If it has no letters, in any script, it reads as the question
// does.
pub fn line_direction(line: Str, question: Direction) -> Direction {
  has_letters = line.char_list().any(char => unicode.is_letter(char) and not is_ornament(char))
  if has_letters { direction_of(line) } else { question }
}

// An option that's only a sign goes in the question's blank, so it's drawn as that line is.
pub fn sign_direction(stem: Str, options: [Text]) -> Direction {
  question = question_direction(stem, options)
  line_direction(stem.lines().last_where(line => has_blank(line)) else "", question)
}

// A line to write on. A box isn't one, since it may be an option, or the answer that names it.
pub const dotted_lines = ["..", "…", "__", "--", "ــ"]

const dots_and_boxes = [
  "..", "…", "__", "--", "( )", "()", "[ ]", "[]", "☐", "□", "◻", "⬜", "○", "◯",
]

// Whether a text has a space to fill in. Stretching strokes are one unless they're in a word.
pub fn has_blank(text: Str) -> Bool {
  dots_and_boxes.any(blank => text.contains(blank))
    or text.words().list().any(word => word.contains("ــ") and terms(word).is_empty())
}

// Whether a text has no letter or digit, in any script.
pub fn is_only_signs(text: Str) -> Bool {
  for char in text.chars {
    is_number = unicode.category(char) is :decimal_number | :letter_number | :other_number
    if is_number or unicode.is_letter(char) { return false }
  }

  true
}

// A browser mirrors "<" in right-to-left text, so a sign by itself only means what the tutor meant
// if it's drawn in the direction that its question gives to signs.
pub fn option_direction(option: Str, of_signs: Direction) -> Direction {
  if is_only_signs(option) { of_signs } else { direction_of(option) }
}
