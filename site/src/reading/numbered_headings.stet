// "Question 2:" and "س٢:" usually label a question. They head an exam's section only if they give
// an instruction or head a passage, and have numbered questions under them.
import ../text/labels { Label, ordinal_value, read_label }
import ../text/script { first_char, is_arabic_letter, read_number, terms }
import ../text/words { Word, join }
import ./cues
import ./find_options { find_options }
import ./instructions { ends_in_colon, read_instruction, read_request }
import ./pieces { Piece }

// Whether a line says what such a heading does, or leaves that to the line `below`.
pub fn may_head_section(line: Str, below: Str) -> Bool {
  asked = cues.after_numbered_name(line) else return false
  directs(line) or (cues.is_trailer(asked) and directs(below))
}

fn directs(line: Str) -> Bool {
  (read_instruction(line) else read_request(line)) is not none
    or cues.is_instruction(line)
    or cues.is_passage_heading(line)
}

// "3." or "(٣)", and not "Question 3".
pub fn is_plain_number(label: Label?) -> Bool {
  label is some(it) and it.number() is not none and terms(it.shape).is_empty()
}

// Whether a piece that's no question begins with such a heading.
pub fn is_numbered_heading(piece: Piece, words: [Word]) -> Bool {
  line = line_at(piece.start, words)
  below = line_at(piece.start + line.size, words)
  if not may_head_section(join(line), join(below)) or is_left_out_question(piece, words) {
    return false
  }

  for at in piece.end..words.size {
    if not words[at].starts_line() { continue }
    label = read_label(join(line_at(at, words)))
    if label?.number() is not none { return is_plain_number(label) }
  }

  false
}

fn line_at(start: Size, words: [Word]) -> [Word] {
  if start == words.size { return [] }
  words[start..][
    ..(words[start + 1..].find_where(it => it.starts_line()) else words.size - start - 1) + 1
  ]
}

fn is_left_out_question(piece: Piece, words: [Word]) -> Bool {
  text = piece.text(words)
  piece.kind == :note
    and find_options(words[piece.start..piece.end]) is not none
    and not ends_in_colon(text)
    and read_instruction(text)?.is_task() != false
}

// What a piece calls the exam's section that it begins, such as "question 2" or "question two".
pub fn exam_name(piece: Piece, words: [Word]) -> Text? {
  if not piece.is_between_questions() or not piece.opens_with_exam_heading(words) { return none }
  terms(join(line_at(piece.start, words))).first_items(2).join(" ")
}

// Which of a worksheet's `names` a key means by "Q2" or "س٢".
pub fn name_meant(line: Str, names: [Text]) -> Text? {
  [word, number, ..] = terms(line) else return none
  alike = names.filter(name => {
    own = name.cut(' ').1 else ""
    (read_number(own) else ordinal_value(own)) == read_number(number)
  })

  alike.max_by(name => (name.cut(' ').0 == word, is_arabic(name) == is_arabic(word)))
}

fn is_arabic(text: Str) -> Bool { is_arabic_letter(first_char(text) else ' ') }
