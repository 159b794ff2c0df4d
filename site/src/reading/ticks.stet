// The marks that tutors put on the right option, such as "✓", "(✓)" and "*".
import ../text/script { first_char, fold, last_char }

fn is_mark(char: Char) -> Bool { char is '✓' | '✔' | '✅' | '☑' | '√' }

pub fn has_mark(text: Str) -> Bool { text.char_list().any(is_mark) }

// Tutors type a square root's sign for a tick, so only its brackets or its place make it one.
const root = "√"

// Phones put this after a mark, to draw it in color.
const emoji_selector = "\u{fe0f}"

// What a tutor may write in brackets after the right option. Each is folded.
const remarks = [
  "correct", "answer", "correct answer", "right answer", "الصحيحه", "الاجابه الصحيحه",
]

// An option's text with no tick at either end, or just before its final full stop.
pub fn without_ticks(option: Str) -> Text {
  (words, stop) = cut_full_stop(trim_ticks(option))
  "{trim_ticks(words)}{stop}"
}

// The stop, which may be empty, has any space that comes before it.
pub fn cut_full_stop(option: Str) -> (Str, Str) {
  words = option.strip_suffix(".")?.trim_end() else option
  (words, option[words.size..])
}

// A mark that's the whole option means "true", so the last one standing stays.
fn trim_ticks(option: Str) -> Str {
  var rest = option.trim()
  loop {
    size = rest.size
    if before_tick(rest) is some(before) and not before.is_empty() { rest = before }
    if after_tick(rest) is some(after) and after is not "" | "." { rest = after }
    if rest.size == size { return rest }
  }
}

// What follows the tick that a text begins with, if it begins with one.
pub fn after_tick(text: Str) -> Str? {
  if text.starts_with(root) { return none }
  rest = match try first_char(text) {
    '*' => text.strip_prefix("*")
    '(' => after_mark(text[1..].trim_start())?.trim_start().strip_prefix(")")
    '[' => after_mark(text[1..].trim_start())?.trim_start().strip_prefix("]")
    else => after_mark(text)
  }

  rest?.trim_start()
}

// What comes before the tick that a text ends with, if it ends with one.
pub fn before_tick(text: Str) -> Str? {
  if text.ends_with(root) { return text.strip_suffix(" {root}") }
  if text.strip_suffix(")")?.cut_last('(') is some((before, some(remark)))
      and remarks.has(fold(remark).trim_prefix("the ")) {
    return before.trim_end()
  }

  rest = match try last_char(text) {
    '*' => text.strip_suffix("*")
    ')' => before_mark(text[..text.size - 1].trim_end())?.trim_end().strip_suffix("(")
    ']' => before_mark(text[..text.size - 1].trim_end())?.trim_end().strip_suffix("[")
    else => before_mark(text)
  }

  rest?.trim_end()
}

fn after_mark(text: Str) -> Str? {
  var rest = text
  if is_mark(try rest.next_char()) { rest.trim_prefix(emoji_selector) } else { none }
}

fn before_mark(text: Str) -> Str? {
  var rest = text.trim_suffix(emoji_selector)
  if is_mark(try rest.next_back()) { rest } else { none }
}
