// The numbers and letters in front of questions and options, such as "Q3.", "٤-" and "(ب)".
import ./script { cut_while, cut_word, first_char, fold, is_digit, is_letter, read_number }

// The ways to letter a list of options. Tutors use the abjad order, and Word the alphabet's.
pub table Lettering | symbols: Str       | is_arabic: Bool {
  lower             | "a b c d e f g h"  | false
  upper             | "A B C D E F G H"  | false
  abjad             | "أ ب ج د هـ و ز ح" | true
  alphabet          | "أ ب ت ث ج ح خ د"  | true
  digits            | "1 2 3 4 5 6 7 8"  | false
  arabic_digits     | "١ ٢ ٣ ٤ ٥ ٦ ٧ ٨"  | true
}

pub fn Lettering.is_numeric(self) -> Bool { self is :digits | :arabic_digits }

// What's printed before the option at this position. Past the last letter, it's a number.
pub fn Lettering.symbol(self, position: Size) -> Text {
  alphabets[Int(self)].get(position) else "{position + 1}"
}

const alphabets: List<List<Text>> =
  Lettering.all.map(lettering => lettering.symbols.words().list().map(symbol => Text(symbol)))

// No two options of a question are printed with the same symbol, however many there are.
pub proof fn symbols_differ(lettering: Lettering, one: Size, other: Size) {
  claim (lettering.symbol(one) == lettering.symbol(other)) == (one == other)
}

// Tutors type this for "د", which it looks like in handwriting.
pub const hamza = "ء"

// The position that a symbol stands for. One from another lettering counts too, so "c" and "ج"
// are both the third.
pub fn Lettering.position_of(self, symbol: Str) -> Size? {
  if symbol == hamza { return Lettering.abjad.find("د") }
  folded = fold(symbol)
  @find(folded) else Lettering.all.filter_map(other => other.find(folded)).first()
}

fn Lettering.find(self, folded: Str) -> Size? { fold(@symbols).words().list().find(folded) }

// The lettering that most of these symbols are from.
pub fn Lettering.of(symbols: [Text]) -> Lettering {
  Lettering.all.min_by(lettering => symbols.count(symbol => not lettering.symbols.contains(symbol)))
    else panic("there are letterings")
}

// `shape` is the label without its symbol, such as "()" or "q.", by which a list is told from
// another. `rest` is the text that follows.
pub data Label { symbol: Text, shape: Text, rest: Text }

pub fn Label.number(self) -> Int? { read_number(@symbol) }

// What may stand in front of a question's own number, as in "Q3".
pub const question_labels = ["q", "question", "س", "سؤال", "السؤال"]

const ordinals = [
  "الاول", "الثاني", "الثالث", "الرابع", "الخامس", "السادس", "السابع", "الثامن", "التاسع", "العاشر",
]

const english_ordinals = [
  "one", "two", "three", "four", "five", "six", "seven", "eight", "nine", "ten",
]

pub fn is_ordinal(term: Str) -> Bool { ordinal_value(term) is not none }

pub fn ordinal_value(term: Str) -> Int? {
  (try (ordinals.find(term) else english_ordinals.find(term))) + 1
}

// A longer number is a year or a quantity.
const max_digits = 3

// Reads the label that a text begins with.
pub fn read_label(text: Str) -> Label? { read_named_label(text) else read_plain_label(text) }

pub fn without_label(text: Str) -> Text { read_label(text)?.rest else text }

// A label such as "Question 3" or "س٣:" needs no punctuation after it.
fn read_named_label(text: Str) -> Label? {
  (word, after_word) = cut_word(text)
  name = fold(word)
  if not question_labels.has(name) { return none }
  (_, from_number) = cut_while(after_word, char => char is ' ' | '.' | '(')
  (symbol, after_number) = try (cut_number(from_number) else cut_ordinal(from_number))
  (_, rest) = cut_while(after_number.trim_start(), is_closer)
  Label { symbol, shape: name, rest: rest.trim() }
}

fn read_plain_label(text: Str) -> Label? {
  opener = if first_char(text) is some('(' | '[') { text[..1] } else { "" }
  inside = text[opener.size..].trim_start()
  (symbol, after_symbol) = try (cut_number(inside) else cut_letter(inside))
  var rest = after_symbol.trim_start()
  closer = try rest.next_char()
  if closer is not ')' | ']' {
    if not opener.is_empty() or not is_closer(closer) or runs_on(symbol, rest) { return none }
  }

  Label { symbol, shape: "{opener}{closer}", rest: rest.trim() }
}

// Whether the punctuation is inside something longer, such as "3.14", "1/2", "e.g." or "2....".
fn runs_on(symbol: Str, after_closer: Str) -> Bool {
  next = first_char(after_closer) else return false
  if next == '.' { return true }
  if read_number(symbol) is not none { return is_digit(next) }
  is_letter(next) and after_closer[next.utf8_size()..].starts_with(".")
}

// The stretching stroke, U+0640, is often typed for a dash.
pub fn is_closer(char: Char) -> Bool {
  char is ')' | ']' | '.' | '-' | '–' | '—' | ':' | '/' | '\u{640}'
}

fn cut_number(text: Str) -> (Text, Str)? {
  (digits, rest) = cut_while(text, is_digit)
  if 1 <= digits.char_count() <= max_digits { (digits, rest) } else { none }
}

fn cut_ordinal(text: Str) -> (Text, Str)? {
  (word, rest) = cut_word(text)
  if english_ordinals.find(fold(word)) is some(position) {
    // A wrapped sentence may begin "question one might ask".
    if first_char(rest.trim_prefix(" ")) is some('a'..='z' | '\'' | '’') { return none }
    return ("{position + 1}", rest)
  }

  if rest.starts_with(" عشر") { return none }
  (script.write_number((try ordinals.find(fold(word))) + 1, :rtl), rest)
}

// Cuts off an option's letter, if the text begins with one that stands alone.
pub fn cut_letter(text: Str) -> (Text, Str)? {
  (typed, rest) = cut_while(text, is_letter)
  if typed.char_count() != 1 or Lettering.lower.position_of(typed) is none { return none }
  letter = script.with_usual_letters(typed)

  // These two are written with a tail, which isn't a dash.
  (letter, if letter is "ه" | "ج" { rest.trim_prefix("\u{640}") } else { rest })
}
