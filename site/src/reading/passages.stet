// Reads the passages, and works out which questions each belongs to.
import ../older/saved_corrections { may_have_been_inside }
import ../text/labels { without_label }
import ../text/script { first_char, first_line, is_digit, read_number, terms }
import ../text/words { Word }
import ./cues
import ./drafts { Draft, without_bold }
import ./passage_rows { with_line }
import ./pieces { Piece, are_in_order }
import ./texts_under { asks_to_read }

pub data Passage {
  key start: Size,
  // The heading is left off, since its question numbers would be wrong on a shuffled paper.
  text: Text,
  // The questions that the heading names, or else those that follow it.
  questions: List<Size>,
  is_named: Bool,
  // What its heading calls it, such as "Passage 2:". It may be empty.
  name: Text,
  // Where the first of the passages that it travels with begins.
  row: Size,
  // Where the passage begins that an earlier page read it as part of, or else its own start.
  once_part_of: Size,
}

// A passage's words, without its heading.
pub spec fn text_of(piece: Piece, words: [Word]) -> Text {
  opaque

  read_passage(piece.text(words)).text
}

fn names_questions(piece: Piece, words: [Word]) -> Bool {
  not named_numbers(read_passage(piece.text(words)).heading).is_empty()
}

// A heading such as "Answer:" with nothing under it is for the student, and ends no passage.
pub fn is_blank_key(piece: Piece, words: [Word]) -> Bool {
  piece.kind == :key and cues.names_answers(piece.text(words))
}

// A subheading, even one that asks for the passage to be read, a blank key, a task, or anything
// that's left out.
spec fn is_passed_over(piece: Piece, words: [Word]) -> Bool {
  lines = piece.text(words).lines()
  is_subheading = any line in lines { cues.begins_section(line) }
  (piece.kind is :note | :task | :rest_of_task | :opening
      or is_blank_key(piece, words)
      or (piece.kind == :passage and is_subheading and text_of(piece, words) == ""))
    and not piece.opens_with_exam_heading(words)
    and every line in lines { not cues.is_exam_heading(line) }
}

// The piece at `question` is a question, with no exam heading of its own or among those before it.
spec fn is_first_question(pieces: [Piece], question: Int, words: [Word]) -> Bool {
  0 <= question < pieces.size
    and pieces[question].kind == :question
    and not pieces[question].opens_with_exam_heading(words)
    and every at in 0..question { is_passed_over(pieces[at], words) }
}

// Only subheadings stand between these two pieces, a passage and a question. The passage has some
// text, and its heading names no questions.
pub spec fn leads_to(passage: Int, question: Int, words: [Word], pieces: [Piece]) -> Bool {
  0 <= passage < question < pieces.size
    and pieces[passage].kind == :passage
    and text_of(pieces[passage], words) != ""
    and not names_questions(pieces[passage], words)
    and is_first_question(pieces[passage + 1..], question - passage - 1, words)
}

pub spec fn is_read_from(passage: Passage, words: [Word], pieces: [Piece]) -> Bool {
  any at, piece in pieces {
    piece.kind == :passage
      and piece.start == passage.start
      and with_opening(text_of(piece, words), opening_of(at, pieces), words) == passage.text
      and (names_questions(piece, words) or not passage.is_named)
  }
}

pub spec fn lists(passages: [Passage], start: Size, question: Size) -> Bool {
  any passage in passages { passage.start == start and passage.questions.has(question) }
}

// `corrected` has the words at which the editor has corrected a boundary.
pub fn gather(
  words: [Word],
  pieces: [Piece],
  drafts: [Draft],
  corrected: [Size] = [],
) -> List<Passage> {
  claim every passage in result { is_read_from(passage, words, pieces) }

  // No subheading parts a passage from its first question.
  claim every passage in 0..pieces.size {
    every question in 0..pieces.size {
      if leads_to(passage, question, words, pieces) {
        lists(result, pieces[passage].start, pieces[question].start)
      }
    }
  }

  var passages = List<Passage>(), follows_question = false, rows = Rows {}
  first_exam_section = pieces.find_where(
    piece => piece.is_between_questions() and piece.opens_with_exam_heading(words)
  )
  for at, piece in pieces {
    invariant every passage in 0..at {
      every question in 0..pieces.size {
        if leads_to(passage, question, words, pieces) {
          lists(passages, pieces[passage].start, pieces[question].start)
        }
      }
    }

    follows_question =
      piece.kind == :question or (follows_question and not has_exam_heading_anywhere(piece, words))
    if rows != Rows {} and ends_row(piece, words) { rows = Rows {} }
    if piece.kind != :passage { continue }
    Parts { heading, name, text } = read_passage(piece.text(words))
    numbers = named_numbers(heading)
    opening = opening_of(at, pieces)
    before = pieces[..at].last_where(it => it.start < (opening.first() else piece).start)
    is_headed = has_heading(piece, words) or (before is some(it) and ends_in_heading(it, words))
    is_in_exam = first_exam_section is some(first) and first <= at
    sections = questions_after(
      words,
      pieces[at + 1..],
      is_in_exam,
      follows_question,
      has_text: not text.is_empty(),
      begins_row: is_headed and not (text.is_empty() and numbers.is_empty()),
      has_numbers: not numbers.is_empty(),
    )
    nearest = sections.first_where(section => not section.is_empty()) else sections[0]
    named = find_named(numbers, drafts, nearest, piece.start)
    is_named = not named.is_empty()
    questions = if is_named { named } else { sections[0] }

    // "Part A: Read the passage again" has no text of its own, and means the passage above it.
    above = passages.last()?.questions else []
    if text.is_empty() and not questions.is_empty() and questions.all(it => above.has(it)) {
      continue
    }

    if not is_headed { rows = Rows {} }
    row = if is_named {
      rows.add_named(piece.start, stands_over_names: text.is_empty() or is_about_several(heading))
    } else if is_headed {
      rows.add(piece.start, has_name: not name.is_empty())
    } else {
      piece.start
    }

    was_inside = may_have_been_inside(pieces, at, words) and not corrected.has(piece.start)
    once_part_of = if was_inside and passages.last() is some(last) {
      last.once_part_of
    } else {
      piece.start
    }

    passages.push(Passage {
      start: piece.start,
      text: with_opening(text, opening, words),
      questions,
      is_named,
      name,
      row,
      once_part_of,
    })
  }

  passages
}

// The pieces that open the passage at `at`, and are parted from it by what's left out.
fn opening_of(at: Size, pieces: [Piece]) -> List<Piece> {
  // It has each such piece since the last question, key or other passage, and nothing else.
  claim every above in 0..at {
    if pieces[above].kind == :opening
        and every between in above..at { not pieces[between].ends_opening() } {
      result.has(pieces[above])
    }
  }

  claim every piece in result { piece.kind == :opening }

  above = pieces[..at].find_last_where(piece => piece.ends_opening())
  pieces[(above.map(it => it + 1) else 0)..at].filter(piece => piece.kind == :opening)
}

// Where the passage begins that the piece at `at` opens, if it opens one.
pub fn opened_by(at: Size, pieces: [Piece]) -> Size? {
  if pieces[at].kind != :opening { return none }
  next = try pieces[at..].first_where(piece => piece.ends_opening())
  if next.kind == :passage { next.start } else { none }
}

// An opening doesn't make up for a text that's missing.
fn with_opening(text: Str, opening: [Piece], words: [Word]) -> Text {
  claim result.contains(text) and (result == "") == (text == "")
  claim if opening.is_empty() { result == text }
  claim text == "" or every piece in opening { result.contains(piece.text(words)) }

  if text.is_empty() { return "" }
  var lines = ""
  for piece in opening { lines = with_line(lines, piece.text(words)) }

  with_line(lines, text)
}

pub fn has_ordinal_name(piece: Piece, words: [Word]) -> Bool {
  cues.has_ordinal_name(without_label(first_line(piece.text(words))))
}

// Where the rows begin that the next passage may join. `requested` is that of a heading such as
// "Read the texts and answer questions 1-3:", which is about all the names under it.
data Rows { unnamed: Size? = none, requested: Size? = none }

// Each of these returns the row of the passage at `start`.
fn Rows.add(edit self, start: Size, has_name: Bool) -> Size {
  if has_name and @requested is some(row) { return row }
  row = @unnamed else start
  self = Rows { unnamed: row }
  row
}

fn Rows.add_named(edit self, start: Size, stands_over_names: Bool) -> Size {
  @requested = if stands_over_names { start } else { none }
  start
}

fn ends_row(piece: Piece, words: [Word]) -> Bool {
  match piece.kind {
    :question => true
    :key => not is_blank_key(piece, words)
    else => has_exam_heading_anywhere(piece, words)
  }
}

pub fn has_heading(piece: Piece, words: [Word]) -> Bool {
  cues.is_passage_heading(first_line(piece.text(words)))
}

// The editor may have begun a passage just under its heading. One always begins under "Read and
// choose:".
fn ends_in_heading(piece: Piece, words: [Word]) -> Bool {
  asks_to_read(piece, words)
    or (piece.text(words).lines().last() is some(line)
      and cues.is_passage_heading(line)
      and is_only_heading(line))
}

// A heading that names a question outranks a passage that only comes before it. Of two that are
// alike in that, the nearer one above the question wins.
spec fn outranks(one: Passage, other: Passage, question: Size) -> Bool {
  if one.is_named != other.is_named { return one.is_named }
  one.start < question and not one.start <= other.start < question
}

pub fn passage_for(passages: [Passage], question: Size) -> Size? {
  claim (result is none) == every passage in passages { not passage.questions.has(question) }
  claim if result is some(start) {
    any chosen in passages {
      chosen.start == start and chosen.questions.has(question) and every other in passages {
        if other.questions.has(question) { not outranks(other, chosen, question) }
      }
    }
  }

  claiming = passages.filter(passage => passage.questions.has(question))
  claiming.max_by(passage => (passage.is_named, passage.start < question, passage.start))?.start
}

// The questions up to the next passage or key, cut at each heading that would end this passage. So
// the first list is the passage's own. `follows_question` says that a question comes between the
// passage and any exam heading above it. If it `begins_row`, it reaches past the next in that row
// where just one of the two `has_numbers` of questions in its heading. Otherwise that one has the
// questions for both.
fn questions_after(
  words: [Word],
  later: [Piece],
  is_in_exam: Bool,
  follows_question: Bool,
  has_text: Bool,
  begins_row: Bool,
  has_numbers: Bool,
) -> List<List<Size>> {
  claim result.size > 0
  claim every question in 0..later.size {
    if has_text and is_first_question(later, question, words) {
      result[0].has(later[question].start)
    }
  }

  var sections: List<List<Size>> = [[]], has_other_questions = false, spans_subheadings = false
  var is_under_exam_heading = is_in_exam, may_join_next = follows_question, is_in_row = begins_row
  for at, piece in later {
    invariant every question in 0..later.size {
      if has_text and is_first_question(later, question, words) {
        if at <= question {
          sections.size == 1 and sections[0].is_empty()
        } else {
          sections[0].has(later[question].start)
        }
      }
    }

    has_no_question = sections.size == 1 and sections[0].is_empty()
    awaits_question = has_text and has_no_question
    heading = heading_at(words, later[at..], is_under_exam_heading, has_other_questions)
    if piece.kind == :key and not is_blank_key(piece, words) { break }
    is_in_row = is_in_row and not ends_row(piece, words)
    if piece.kind == :passage {
      is_passed = if lacks_text(piece.text(words)) {
        awaits_question and heading is not none
      } else {
        is_in_row and has_heading(piece, words) and names_questions(piece, words) != has_numbers
      }

      if not is_passed { break }
    }

    match heading {
      some(:exam_heading) if awaits_question and may_join_next => {
        may_join_next = false
        if piece.kind != :question { is_under_exam_heading = true }
      }
      some(:exam_heading) => if is_under_exam_heading or not awaits_question {
        sections.push([])
        spans_subheadings = false
      }
      some(:subheading) if has_no_question => spans_subheadings = is_under_exam_heading
      some(:subheading) if not spans_subheadings => sections.push([])
      else => {}
    }

    if piece.kind == :question {
      sections[sections.size - 1].push(piece.start)
      has_other_questions = has_other_questions or not piece.opens_with_exam_heading(words)
    }
  }

  sections
}

pub type Heading = exam_heading | subheading

// The heading with which the first of these pieces begins a section, if it does.
pub fn heading_at(
  words: [Word],
  pieces: [Piece],
  is_in_exam: Bool,
  has_other_questions: Bool,
) -> Heading? {
  piece = pieces[0]
  match piece.kind {
    :note | :passage | :task => {
      text = piece.text(words)
      if has_exam_heading_anywhere(piece, words) { return :exam_heading }
      if text.lines().any(line => cues.begins_section(line)) { :subheading } else { none }
    }
    :question if piece.opens_with_exam_heading(words) => {
      // Once "Question One" has headed a section, "Question Two" is outside it, options or not.
      is_heading = has_other_questions and piece.text(words).has('\n')
      if is_in_exam or is_heading or pieces.get(1)?.kind != :option { :exam_heading } else { none }
    }
    else => none
  }
}

// Whether any of the piece's lines is one, and not just the first.
fn has_exam_heading_anywhere(piece: Piece, words: [Word]) -> Bool {
  piece.text(words).lines().any(line => cues.is_exam_heading(line))
    or (piece.is_between_questions() and piece.opens_with_exam_heading(words))
}

// Where numbers start again in each section, a number means the question under the passage, or
// else the nearest.
pub fn find_named(numbers: [Int], drafts: [Draft], following: [Size], passage: Size) -> List<Size> {
  numbers.filter_map(number => {
    starts = drafts.filter(draft => draft.number() == number).map(draft => draft.start)
    starts.min_by(start => (not following.has(start), (Int(start) - passage).abs()))
  })
}

pub fn is_only_heading(passage: Str) -> Bool {
  cues.after_exam_heading(passage) == "" or cut_heading(passage).1.is_empty()
}

// What comes before a passage's text, with any label that it has.
pub fn written_heading(passage: Str) -> Str { passage.trim_suffix(cut_heading(passage).1) }

fn lacks_text(passage: Str) -> Bool {
  is_only_heading(passage) or read_passage(passage).text.is_empty()
}

// `heading` has a line for each of its parts.
data Parts { heading: Text, name: Text, text: Text }

fn read_passage(passage: Str) -> Parts {
  (heading, below) = cut_heading(passage)
  (name, text) = (name_in(heading), unless_only_subheadings(below))

  // If two passages are in one piece, the second's name is in its text, and so is the first's.
  if not name.is_empty() and text.lines().any(line => not name_in(cut_heading(line).0).is_empty()) {
    return Parts { heading, name: "", text: "{name}\n{text}" }
  }

  Parts { heading, name, text }
}

fn name_in(heading: Str) -> Text {
  heading.lines().filter(line => is_name(line)).map(line => without_bold(line)).join("\n")
}

const several_passages = terms("passages texts النصين النصوص")

// Whether a heading stands above a passage's own name, or says that there's more than one.
fn is_about_several(heading: Str) -> Bool {
  is_name(heading.lines().last() else "") or terms(heading).any(term => several_passages.has(term))
}

// Questions' numbers would be wrong on a paper.
fn is_name(line: Str) -> Bool {
  cues.names_passage(without_remarks(line)) and named_numbers(line).is_empty()
}

const max_passage_heading_terms = 20

fn cut_heading(passage: Str) -> (Text, Text) {
  var heading = "", text = passage, heads_section = false
  loop {
    line = first_line(text)
    said = cues.passage_heading(line) else cues.subheading_task(line) else {
      if not cues.is_instruction(line) { break }
      without_label(line)
    }

    var length = heading_length(said) else break
    goes_on = said[..length].ends_with(".") and cues.sets_task(said[length..])
    heads_section =
      heads_section or cues.begins_section(line) or cues.after_numbered_name(line) is not none
    if heads_section and (goes_on or cues.is_trailer(said[length..])) { length = said.size }

    // The star that ends a bold heading isn't the passage's text.
    if said[length..] == "*" { length = said.size }
    heading.add("{said[..length]}\n")
    text = text[line.size - said.size + length..].trim()
  }

  (heading, text)
}

// "Part A" or "Part B: Grammar" may be a line of a passage, but is never the whole of one.
fn unless_only_subheadings(text: Str) -> Text {
  has_own_line = text.lines().any(line => {
    not (cues.is_instruction(line)
      or cues.subheading_task(line) is not none
      or (cues.is_section_heading(line) and cues.is_bare_name(line.cut(':').0)))
  })

  if has_own_line { text } else { "" }
}

// The passage may begin on its heading's own line, after a colon or a full stop.
fn heading_length(line: Str) -> Size? {
  (colon, stop) = (end_after(':', line), end_after('.', line))

  // A colon in a later sentence is the passage's own, unless that sentence is about the questions.
  is_in_passage = stop is some(from)
    and colon is some(to)
    and from < to
    and not cues.sets_task(line[from..to])
    and not terms(line[from..to]).any(term => question_mentions.has(term))
  ends = [if is_in_passage { none } else { colon }, stop].filter_map(end => end) + [line.size]
  ends.first_where(end => terms(line[..end]).size <= max_passage_heading_terms)
}

const titles = terms("mr mrs ms dr prof st د")

// Where the first such mark ends, leaving out any in brackets, or in "7:30", "No. 2" or "Mr. Ali".
fn end_after(mark: u8, line: Str) -> Size? {
  for at, byte in line.bytes {
    if byte != mark { continue }
    (before, after) = (line[..at], line[at + 1..])
    word = terms(before).last() else ""
    is_bracketed = before.count("(") > before.count(")") and after.has(')')
    is_between_numbers =
      read_number(word) is not none and before.ends_with(" ") == after.starts_with(" ")
    is_in_number = is_digit(first_char(after.trim_start()) else ' ')
      and (is_between_numbers or (mark == '.' and word is "no" | "q"))
    if not (is_bracketed or is_in_number or (mark == '.' and titles.has(word))) { return at + 1 }
  }

  none
}

// How a heading speaks of the questions under it, as in "answer questions 4–6".
const question_mentions = terms("question questions q س الأسئلة للأسئلة السؤال السؤالين للسؤالين")
pub const range_words = terms("from to till until through and q no س من إلى حتى و رقم")

// Labels have at most three digits.
const max_number = 999

// The numbers in "answer questions 4–6 and 8" or "أجب عن السؤالين ٤ و٦".
pub fn named_numbers(heading: Str) -> List<Int> {
  var said = without_remarks(heading)
  for joiner in ["&", ",", "،"] { said = said.replace(joiner, " and ") }
  all = terms(said)
  from = all.find_where(term => question_mentions.has(term)) else return []
  var numbers = List<Int>(), previous: Int? = none
  for at in from + 1..all.size {
    term = all[at]
    if term is "and" | "و" { previous = none }
    if range_words.has(term) { continue }
    number = min(read_number(term) else break, max_number)
    if cues.mark_words.has(all.get(at + 1) else "") { break }

    // A range that was typed right to left may be stored backward.
    other_end = previous else number
    for named in min(other_end, number)..=max(other_end, number) { numbers.push(named) }
    previous = number
  }

  numbers.sort()
  numbers.dedup()
  numbers
}

// A heading without what it says in brackets of marks or time, such as "(2.5 pts)" or "(5 × 1)".
fn without_remarks(heading: Str) -> Text {
  bracketed = heading.replace("[", "(").replace("]", ")")
  (opening, some(rest)) = bracketed.cut('(') else return heading
  var kept = Text(opening)
  for part in rest.split('(') {
    (inside, after) = part.cut(')')
    all = terms(inside)
    are_numbers = all.all(term => read_number(term) is not none or range_words.has(term))
    is_naming =
      all.any(term => question_mentions.has(term)) or (are_numbers and not inside.contains("×"))
    kept.add(" {if is_naming { inside } else { "" }} {after else ""}")
  }

  kept
}

pub proof fn nearer_has_no_text(
  found: Passage,
  passage: Int,
  question: Int,
  words: [Word],
  pieces: [Piece],
) {
  require are_in_order(pieces) and is_read_from(found, words, pieces)
  require leads_to(passage, question, words, pieces)
  claim if pieces[passage].start <= found.start < pieces[question].start {
    found.text.contains(text_of(pieces[passage], words)) or found.text == ""
  }

  prove every at in passage + 1..question {
    pieces[at] == pieces[passage + 1..][at - passage - 1] and is_passed_over(pieces[at], words)
  }
}
