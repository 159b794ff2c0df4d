// A worksheet as a list of words. A boundary can go before any of them.
import ./script { is_digit, last_char }

// What comes between a word and the one before. A `wide` gap is a tab or several spaces.
pub table Gap | text: Str {
  glued       | ""
  space       | " "
  wide        | " "
  line        | "\n"
  paragraph   | "\n"
}

pub data Word { text: Text, gap: Gap }

pub fn Word.starts_line(self) -> Bool { @gap is :line | :paragraph }

// The words from `start` up to, but not including, `end`.
pub data Span { key start: Size, end: Size }

pub fn Span.has(self, word: Int) -> Bool { @start <= word < @end }

// Words also end at punctuation, so that "(a)Cairo(b)Giza" can be cut between its options.
pub fn split_words(text: Str) -> List<Word> {
  var words = List<Word>(), gap = Gap.paragraph
  for char in text.replace("\r\n", "\n").chars {
    if is_invisible(char) { continue }
    if char.is_space() {
      gap = widen(gap, char)
      continue
    }

    if gap != :glued or is_break(words[words.size - 1].text, char) {
      words.push(Word { text: "", gap })
    }

    words[words.size - 1].text.push_char(char)
    gap = :glued
  }

  words
}

// Word and WhatsApp scatter direction marks through a text, even inside a label.
fn is_invisible(char: Char) -> Bool {
  char is '\u{61c}' | '\u{200b}' | '\u{200e}' | '\u{200f}' | '\u{feff}'
    or char is '\u{202a}'..='\u{202e}' | '\u{2066}'..='\u{2069}'
}

fn widen(gap: Gap, space: Char) -> Gap {
  is_newline = space is '\n' | '\r' | '\u{b}' | '\u{c}' | '\u{2028}' | '\u{2029}'
  match gap {
    :line | :paragraph => if is_newline { :paragraph } else { gap }
    _ if is_newline => :line
    :glued if space != '\t' => :space
    else => :wide
  }
}

fn is_break(word: Str, next: Char) -> Bool {
  last = last_char(word) else return false
  if next is '(' | '[' { return true }
  if next == last or next is ')' | ']' { return false }
  if last is '.' | ',' | '/' | ':' { return not is_digit(next) }
  last is ')' | ']' | '-' | '–' | '—' | '?' | '؟' | '،' | '…'
}

pub fn join(words: [Word]) -> Text {
  var text = ""
  for at, word in words {
    if at > 0 { text.add(word.gap.text) }
    text.add(word.text)
  }

  text
}

pub fn lines_of(words: [Word]) -> List<Span> {
  var lines = List<Span>(), start = 0
  for end in 1..=words.size {
    if end == words.size or words[end].starts_line() {
      lines.push(Span { start, end })
      start = end
    }
  }

  lines
}
