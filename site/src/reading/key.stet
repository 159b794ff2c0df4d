// Reads an answer key into entries.
import ../text/labels
import ../text/script { cut_while, first_char, is_digit, is_letter, last_char, read_number, terms }
import ./cues
import ./numbered_headings { is_plain_number, name_meant }
import ./statements

// `label` is the number in the tutor's digits, and `answer` is a letter, some words or both.
pub data Entry {
  label: Text,
  answer: Text,
  // A dash was taken off the answer that may be its sign.
  may_be_negative: Bool = false,
  // The first word of the key that it's in.
  key_start: Size = 0,
  // The name of the section that it's the first entry of, if the key gives one.
  section: Text? = none,
  // The last such name above it in its key.
  heading: Text? = none,
  // Its row runs backward, as one that's copied from right to left may.
  counts_down: Bool = false,
}

pub fn Entry.number(self) -> Int? { read_number(@label) }

pub fn Entry.quote(self) -> Text { "{@label}) {@answer}" }

// `exam_names` are those of the worksheet's sections, such as "question 2".
pub fn read_key(text: Str, key_start: Size = 0, exam_names: [Text] = []) -> List<Entry> {
  var entries = List<Entry>(), section: Text? = none, heading: Text? = none
  lines = text.lines()
  for at, line in lines {
    below = lines.get(at + 1) else ""
    named = cut_exam_name(line, below, exam_names)
    section = named?.0 else cues.section_name(line) else section
    heading = section else heading
    row = read_line(named?.1 else Text(line), below)
    for place, entry in row {
      counts_down = place > 0 and row[place - 1].number() == entry.number().map(it => it + 1)
      entries.push(Entry { ..entry, key_start, section: section.take(), heading, counts_down })
    }
  }

  entries
}

// The section that a line such as "س٢: ١- ب" names, and the rest of that line. "Q2: b" is an entry.
fn cut_exam_name(line: Str, below: Str, names: [Text]) -> (Text, Text)? {
  if names.is_empty() { return none }
  named = (cues.after_key_heading(line) else line).trim()
  rest = try cues.after_numbered_name(named)
  name = try name_meant(named, names)
  if begins_with_entry(rest) { return (name, rest) }
  is_above_entries = begins_with_entry(below) or cues.is_number_row(below)
  is_title = cues.is_trailer(rest)
    or (is_above_entries and not cues.is_lone_letter(rest) and read_row(named).size <= 1)
  if is_title { (name, "") } else { none }
}

fn begins_with_entry(text: Str) -> Bool {
  label = labels.read_label(text)
  (is_plain_number(label) and label?.rest != "") or (cues.is_key_row(text) and terms(text).size > 2)
}

fn read_line(line: Str, below: Str) -> List<Entry> {
  if cues.is_number_row(line) and cues.is_letter_row(below) { return read_table(line, below) }
  if statements.table_row(line, below) is some(answers) {
    numbers = terms(line).filter(term => read_number(term) is not none)
    return List.filled_by(numbers.size, at => Entry { label: numbers[at], answer: answers[at] })
  }

  if is_backward(line) or has_backward_marks(line) { return [] }
  read_row(cues.after_key_heading(line) else after_section_name(line) else line)
}

// The number in "Part 1: Grammar" is no question's. That in "Exercise 1: Cairo" may be.
fn after_section_name(line: Str) -> Str? {
  (name, some(rest)) = line.cut(':') else return none
  is_section = cues.is_bare_name(name) and terms(name) is [word, _] and word != "exercise"
  if is_section and not cues.is_lone_letter(rest) { rest } else { none }
}

// Copying from a PDF can put each letter before its number. Read forward, every answer in that row
// would go to its neighbor's question.
fn is_backward(line: Str) -> Bool {
  all = terms(line)
  after_heading = all.find_where(term => term.char_count() == 1 or read_number(term) is not none)
  cues.is_key_row(all[(after_heading else return false)..].reversed().join(" "))
}

// The same may happen to true and false.
fn has_backward_marks(line: Str) -> Bool {
  all = statements.spelled_out(line)
  first = all.find_where(term => statements.is_cell(term) or cues.is_number(term)) else return false
  statements.are_entries(all[first..].reversed())
}

fn read_table(top: Str, bottom: Str) -> List<Entry> {
  numbers = terms(top).filter(term => read_number(term) is not none)
  letters = terms(without_title(bottom, top)).filter(term => term.char_count() == 1)

  // With a cell missing, there's no telling which letter is under which number.
  if numbers.size != letters.size { return [] }
  List.filled_by(numbers.size, at => Entry {
    label: numbers[at],
    answer: letters[at].replace("ا", "أ"),
  })
}

// Under "Q" or "س", a first "A" or "ج" is the row's title, and no answer.
fn without_title(bottom: Str, top: Str) -> Str {
  cells = cut_while(bottom, char => not is_letter(char)).1
  match terms(top).first() else "" {
    "q" => cells.trim_prefix("A")
    "س" => cells.trim_prefix("ج")
    else => cells
  }
}

fn read_row(line: Str) -> List<Entry> {
  starts = find_entries(line)
  var entries = List<Entry>()
  for at, start in starts {
    var text = line[start..]
    if starts.get(at + 1) is some(next) {
      // The next entry's number may be written "Q2" or "س٢".
      text = line[start..next].trim_suffix(" Q").trim_suffix(" q").trim_suffix(" س")
    }

    entry = read_entry(text)
    if not entry.answer.is_empty() { entries.push(entry) }
  }

  entries
}

// The offsets at which entries begin. An answer may be a number too, as in "1- 4 - 2- 12", so an
// entry doesn't end until it has one.
pub fn find_entries(line: Str) -> List<Size> {
  is_compact = cues.is_key_row(line) or is_bare_row(line)
  var starts = List<Size>(), offset: Size = 0
  for char in line.chars {
    (before, from_here) = (line[..offset], line[offset..])
    if is_digit(char) and not is_digit(last_char(before) else ' ') {
      is_waiting = starts.last() is some(last) and read_entry(before[last..]).answer.is_empty()
      if is_compact or (not is_waiting and is_entry_number(before, from_here)) {
        starts.push(offset)
      }
    }

    offset += char.utf8_size()
  }

  starts
}

// "1 T 2 F". Its numbers need no punctuation.
fn is_bare_row(line: Str) -> Bool {
  statements.is_key_row(line) and statements.spelled_out(line).size > 2
}

fn is_entry_number(before: Str, from_here: Str) -> Bool {
  previous = last_char(before) else ' '
  if not is_between_entries(previous) and previous is not 'Q' | 'q' | 'س' { return false }
  var rest = cut_while(from_here, is_digit).1.trim_start()
  closer = rest.next_char() else return false
  is_fraction = closer is '.' | '/' | ':' and is_digit(first_char(rest) else ' ')
  is_closer(closer) and not is_fraction and not rest.is_empty()
}

fn read_entry(text: Str) -> Entry {
  (label, after) = cut_while(text, is_digit)
  var answer = after.trim_start()
  if is_closer(first_char(answer) else ' ') { _ = answer.next_char() }
  may_be_negative = cues.may_be_minus(after[..after.size - answer.size], answer)
  while last_char(answer) is some(end) and is_between_entries(end) { _ = answer.next_back() }
  answer = answer.trim()
  for dash in [" -", " –", " /"] { answer = answer.trim_suffix(dash) }
  Entry { label, answer, may_be_negative }
}

fn is_closer(char: Char) -> Bool { labels.is_closer(char) or char is '=' | '→' | '←' }

fn is_between_entries(char: Char) -> Bool { char is ' ' | ',' | '،' | ';' | '؛' | '|' | '(' | '[' }
