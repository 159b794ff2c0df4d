// Tutors label the choices of true or false "صح (√)" and "خطأ (×)". Those marks give no answer.
import ../text/labels { read_label }
import ../text/script { cut_while, cut_word, fold, is_letter, terms }
import ./statements { false_words, true_words }
import ./ticks { after_tick, before_tick, cut_full_stop, has_mark, without_ticks }

// The options, each with its own mark, if they're such a pair.
pub fn labeled_pair(options: [Text]) -> List<Text>? {
  [first, second] = options else return none
  if are_labeled(options) { return [first, second] }

  // In "✓ a) True ✗ b) False", the second's mark comes before its letter.
  mark = cut_word(cut_while(first, char => is_usual_cross_or_x(char) or not is_letter(char)).1).1
  shifted: List<Text> = [first.trim_suffix(mark), "{mark.trim()} {second}"]
  if are_labeled(shifted) { shifted } else { none }
}

// Whether these are just true with a tick and false with a cross, in either order.
fn are_labeled(options: [Text]) -> Bool {
  options.size == 2
    and options.any(option => is_ticked_true(option))
    and options.any(option => is_crossed_false(option))
}

fn is_ticked_true(option: Str) -> Bool {
  // A star at each end makes an option bold.
  has_tick = has_mark(option) or option.count("*") == 1
  has_tick and word_of(option) is some(word) and true_words.has(word)
}

fn is_crossed_false(option: Str) -> Bool { has_cross(option) and is_false(option) }

fn is_false(option: Str) -> Bool { word_of(option) is some(word) and false_words.has(word) }

// Beside "False", a typed x is a cross too.
fn is_usual_cross_or_x(char: Char) -> Bool { char is '×' | '✗' | '✘' | '❌' | 'x' | 'X' }

fn has_cross(text: Str) -> Bool { text.char_list().any(is_usual_cross_or_x) }

pub fn has_tick_or_cross(text: Str) -> Bool { has_mark(text) or has_cross(text) }

// The one word that an option has besides its marks.
fn word_of(option: Str) -> Text? {
  [word] = terms(fold(without_ticks(option)).replace("x", " ")) else return none
  word
}

// One of a labeled pair, without any further tick that the tutor gave it as the answer.
pub fn with_label_only(option: Str, pair: [Text]) -> Text {
  if is_false(option) { return without_ticks(option) }

  // Of ticks at both ends, the label is at the same end as the cross.
  is_label_last = pair.any(it => false_words.any(word => fold(without_ticks(it)).starts_with(word)))
  var rest = option
  while is_label_last and after_tick(rest) is some(after) and has_mark(after) { rest = after }
  (words, stop) = cut_full_stop(without_last_ticks(rest))
  rest = without_last_ticks(words)
  while after_tick(rest) is some(after) and has_mark(after) { rest = after }
  "{rest}{stop}"
}

// The one mark that's left is the label.
fn without_last_ticks(option: Str) -> Str {
  var rest = option
  while before_tick(rest) is some(before) and has_mark(before) { rest = before }
  rest
}

pub spec fn have_same_word(one: Str, other: Str) -> Bool {
  word_of(one) is some(word) and word_of(other) == word
}

// The one of a labeled pair that an answer names by its word alone.
pub fn find_word(answer: Str, options: [Text]) -> Size? {
  claim if result is some(at) {
    at < options.size and options.size == 2 and have_same_word(options[at], answer)
  }

  if not are_labeled(options) or has_tick_or_cross(answer) { return none }
  options.find_where(option => word_of(option) == word_of(answer))
}

// What follows the cross in a line such as "✗ b) False".
pub fn after_cross(line: Str) -> Str? {
  var after = cut_while(line, char => char is '(' | '[' | ' ').1
  if not is_usual_cross_or_x(try after.next_char()) { return none }
  labeled = cut_while(after, char => char is ')' | ']' | ' ' | '\u{fe0f}').1
  word = try terms((try read_label(labeled)).rest).first()
  if false_words.has(word) { labeled } else { none }
}
