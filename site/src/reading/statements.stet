// Statements that a task asks to be marked true or false, and the answers that tutors give them.
import unicode
import ../text/labels
import ../text/script { cut_while, direction_of, is_digit, is_letter, is_sign, last_char, terms }
import ../text/words { join, split_words }
import ./cues
import ./drafts { Draft }
import ./find_options { label_reach }
import ./ticks { cut_full_stop, has_mark }

pub const true_words = terms("true صح صحيح صحيحة صواب")
pub const false_words = terms("false خطأ خاطئ خاطئة غلط")

fn is_tick(char: Char) -> Bool { has_mark("{char}") }

// No letter counts, since a statement may be about x.
fn is_any_cross_sign(char: Char) -> Bool { char is '×' | '✗' | '✘' | '❌' | '✕' | '✖' | '☒' | '❎' }

// "√" and "×" are signs of arithmetic too.
fn is_sure_mark(char: Char) -> Bool {
  char is not '√' | '×' and (is_tick(char) or is_any_cross_sign(char))
}

pub fn asks_true_or_false(task: Str) -> Bool {
  // Arabic joins "with" and "and" to the front of a word.
  all = terms(task).map(term => Text(term.trim_prefix("ب").trim_prefix("و")))
  has_words = all.any(term => true_words.has(term)) and all.any(term => false_words.has(term))
  has_tick = has_mark(task.replace("√", "")) or task.split_text("√")[1..].any(after => {
    cut_while(after, char => char == '(' or is_letter(char) or is_digit(char)).0.is_empty()
  })

  has_words
    or (all.has("t") and all.has("f"))
    or (has_tick and (all.has("x") or task.char_list().any(is_any_cross_sign)))
}

// A text's terms, with "t" for each tick and "f" for each cross.
pub fn spelled_out(text: Str) -> List<Text> {
  var spelled = ""
  for char in text.chars {
    spelled.add(
      if is_tick(char) { " t " } else if is_any_cross_sign(char) { " f " } else { "{char}" }
    )
  }

  terms(spelled)
}

// The position of the option that a term stands for.
pub fn option_for(term: Str) -> Size? {
  if term == "t" or true_words.has(term) { return 0 }
  if term is "f" | "x" or false_words.has(term) { 1 } else { none }
}

// Every option that an answer could mean. A letter such as "a" means none, since the tutor wrote
// none.
pub fn meanings(answer: Str) -> List<Size?> {
  claim result.size > 0

  meant = spelled_out(answer).map(term => option_for(term))
  if meant.is_empty() { [none] } else { meant }
}

pub fn is_answer(text: Str) -> Bool {
  meanings(text).all(option => option is not none) and not has_formula(text)
}

// "T 2- F" and "False, it's cold" are a key's, but "True friends help" is a statement.
pub fn begins_with_answer(text: Str) -> Bool {
  opening =
    cut_while(text, char => not is_digit(char) and char is not '-' | ',' | '،' | '.' | ':').0
  is_answer(opening)
}

// "1-T 2-✗ 3-a". "2. x = 3 (✓)" has such terms too, but is a statement.
pub fn is_key_row(line: Str) -> Bool { are_entries(spelled_out(line)) and not has_formula(line) }

pub fn has_formula(text: Str) -> Bool {
  text.char_list().any(char => {
    unicode.category(char) == :other_number
      or (is_sign(char) and not is_tick(char) and not is_any_cross_sign(char))
  })
}

// Numbers and their answers by turns, some of which are true or false.
pub fn are_entries(all: [Text]) -> Bool {
  all.any(term => option_for(term) is not none) and all.chunks(2).all(pair => {
    pair.size == 2 and cues.is_number(pair[0]) and is_cell(pair[1])
  })
}

pub fn is_cell(term: Str) -> Bool { option_for(term) is not none or cues.is_option_letter(term) }

// The answers in a table's row such as "Answer ✓ ✗ ✓", if there's one for each number above them.
pub fn table_row(top: Str, bottom: Str) -> List<Text>? {
  // "1. 2 ...... 3" over "a) < ✓ b) >" is a question.
  if not cues.is_number_row(top) or has_formula("{top}{bottom}") or cues.is_asking(top) {
    return none
  }

  all = bottom.split_in(ascii_set(" \t|,()[]-/")).filter(cell => not spelled_out(cell).is_empty())
  cells = all.last_items(terms(top).count(term => cues.is_number(term)))
  title = all[..all.size - cells.size].map(word => Text(word)).join(" ")
  is_row = cells.size == terms(top).count(term => cues.is_number(term))
    and (title.is_empty() or cues.names_answers(title))
    and cells.all(cell => spelled_out(cell) is [term] and is_cell(term))
    and cells.any(cell => is_answer(cell))
  if is_row and not cues.is_letter_row(bottom) { cells.map(cell => Text(cell)) } else { none }
}

// Whether this is a numbered statement with no options, under a task that asks for true or false.
pub fn is_statement(draft: Draft) -> Bool {
  draft.options.is_empty()
    and not draft.label.is_empty()
    and asks_true_or_false(draft.instruction)
    and not is_answer(draft.stem)
    and not cut_marks(draft.stem).0.is_empty()
}

pub fn with_options(draft: Draft) -> Draft {
  claim result.start == draft.start and result.task == draft.task and result.is_statement
  claim result.instruction == draft.instruction
  claim result.points_at_another == draft.points_at_another
  claim result.options == ["True", "False"] or result.options == ["صح", "خطأ"]

  // Each mark that's taken out of its words is one of the tutor's answers.
  claim result.stem == cut_marks(draft.stem).0
  claim result.answer_lines == cut_marks(draft.stem).1 + draft.answer_lines

  (stem, marks) = cut_marks(draft.stem)
  is_arabic = direction_of(stem) == :rtl
  lettering = if is_arabic { labels.Lettering.abjad } else { labels.Lettering.lower }
  Draft {
    ..draft,
    stem,
    options: if is_arabic { ["صح", "خطأ"] } else { ["True", "False"] },
    symbols: [lettering.symbol(0), lettering.symbol(1)],
    lettering,
    doubt: if has_next_statement(stem, draft.number()) { :miscut } else { none },
    answer_lines: marks + draft.answer_lines,
    is_statement: true,
  }
}

// In "1. Cats fly. 2. Dogs bark. (T)", the mark isn't the first one's.
fn has_next_statement(stem: Str, own: Int?) -> Bool {
  all = split_words(stem)
  for at in 1..all.size {
    label = labels.read_label(join(all[at..].first_items(label_reach))) else continue
    if label.number() == own.map(number => number + 1) and not label.rest.is_empty() { return true }
  }

  false
}

// A statement without the marks and the empty brackets that end it, and those marks.
pub fn cut_marks(statement: Str) -> (Text, List<Text>) {
  var rest = statement, marks = List<Text>(), has_stop = false
  loop {
    (words, stop) = cut_full_stop(rest)
    (before, mark) = cut_brackets(words) else cut_bare_mark(words) else break
    if not is_blank(mark) { marks.insert(0, mark) }
    has_stop = has_stop or not stop.is_empty()
    rest = before.trim_end()
  }

  needs_stop = has_stop and last_char(rest) is some(last) and last != '.'
  (if needs_stop { "{rest}." } else { rest }, marks)
}

// A space for the student, or both choices, as in "(T/F)".
fn is_blank(inside: Str) -> Bool {
  inside.char_list().all(char => char is ' ' | '.' | '…' | '_' | '-' | '\u{640}')
    or (inside.has('/') and meanings(inside) == [0, 1])
}

const functions = terms("sin cos tan log ln exp")

// What comes before the brackets that end a text, and the answer or the blank that's in them.
fn cut_brackets(text: Str) -> (Str, Str)? {
  opener = match try last_char(text) {
    ')' => "("
    ']' => "["
    else => return none
  }

  (before, some(written)) = text[..text.size - 1].cut_last_text(opener) else return none
  inside = (cues.after_answer_heading(written) else written).trim()

  // The brackets in "f(x)" are a formula's.
  name = if last_char(before) is some(char) and is_letter(char) {
    terms(before).last()
  } else {
    none
  }

  is_formula = inside.starts_with("-")
    or (inside.size == 1 and name is some(it) and (it.size == 1 or functions.has(it)))
  if is_blank(inside) or (is_answer(inside) and not is_formula) { (before, inside) } else { none }
}

fn cut_bare_mark(text: Str) -> (Str, Str)? {
  var before = text.trim_suffix("\u{fe0f}")
  mark = try before.next_back()
  is_after_stop = before.trim_end().ends_with(".") and (is_tick(mark) or is_any_cross_sign(mark))
  if is_sure_mark(mark) or is_after_stop { (before, text[before.size..]) } else { none }
}

// Whether this is true or false, and a paper would print its answer. The tutor may have written the
// two options too.
pub fn shows_answer(draft: Draft) -> Bool {
  is_true_or_false = draft.is_statement
    or (asks_true_or_false(draft.instruction) and draft.options.all(option => is_answer(option)))
  is_true_or_false and has_answer_inside(draft.stem)
}

fn has_answer_inside(stem: Str) -> Bool {
  if stem.char_list().any(is_sure_mark) or last_char(stem) is some('√' | '×') { return true }
  for at, byte in stem.bytes {
    if byte is ')' | ']' and cut_brackets(stem[..=at]) is some((_, mark)) and not is_blank(mark) {
      return true
    }
  }

  // A letter elsewhere may be an initial, and the one in "5 - x" is a number.
  parts = stem
    .replace("– ", ".")
    .replace("- ", ".")
    .split_in(ascii_set(".:\n"))
    .map(part => Text(part.trim()))
  said = parts.filter(part => not part.is_empty())
  ends_in_letter = said.last() is some(last)
    and spelled_out(last).size == 1
    and is_answer(last)
    and not stem.ends_with("- x")
  ends_in_letter or said.any(part => is_word_for_answer(part))
}

fn is_word_for_answer(text: Str) -> Bool {
  terms(text) is [word] and (true_words.has(word) or false_words.has(word))
}
