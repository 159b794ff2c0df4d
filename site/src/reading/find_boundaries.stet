// Guesses where each question, option, passage, task and key begins. The editor corrects them.
import ../text/labels { Label, cut_letter, read_label, without_label }
import ../text/script {
  cut_while, first_char, has_blank, is_digit, is_sign, last_char, read_number, terms,
}
import ../text/words { Word, join, lines_of }
import ./cues
import ./drafts
import ./find_answers { find_bracketed_answer, find_inline_answer, with_answers_joined }
import ./find_options { find_lettered, find_list_after_blank, find_options }
import ./guesses { Guesses }
import ./instructions {
  Instruction, ends_in_colon, only_reads_directions, read_instruction, read_request,
}
import ./key { read_key }
import ./numbered_headings { is_plain_number, may_head_section }
import ./passages { is_only_heading }
import ./pieces { Kind }
import ./statements { asks_true_or_false }
import ./tasks { begins_anew }
import ./ticks { after_tick }
import ./true_false { after_cross }

part boundaries/questions
part boundaries/signs
part boundaries/statements
part boundaries/instructions
part boundaries/tasks
part boundaries/texts
part boundaries/keys

// What a line looks like, before it's known what surrounds it.
type Look = key | answer | passage_heading | heading | numbered_heading | numbered | option | plain

data Line {
  start: Size,
  end: Size,
  text: Text,
  label: Label?,
  look: Look,
  is_after_blank: Bool,
  // What it says, if it begins with a command.
  command: Instruction?,
  // The same, if it has questions under it too.
  instruction: Instruction? = none,
  // It's an instruction with a numbered line next, or after its text, so its brackets are no
  // earlier question's.
  closes_question: Bool = false,
  // It's a plain line that reads as a question. This and the next are kept here, or each command in
  // a long essay would work them out again.
  is_plain_question: Bool = false,
  // It's an instruction with nothing but text between it and its first question.
  is_over_text: Bool = false,
}

// A question's own words may quote "النص الأول:" and "النص الثاني:".
fn Line.may_be_quoted(self) -> Bool { @look == :passage_heading and cues.has_ordinal_name(@text) }

// Whether it would be more of a task that's above it.
fn Line.is_text(self) -> Bool {
  @instruction is none and (@look == :plain or cues.is_explanation(@text))
}

// Unlabeled text is taken for a passage once it has this many words.
pub const passage_length = 25

// A line of this many words may have been wrapped.
pub const full_line = 8

// Returns the kind of piece that begins at each word, if one does.
pub fn find_boundaries(words: [Word], guesses: Guesses = Guesses {}) -> List<Kind?> {
  claim result.size == words.size

  outline = Outline(words, guesses)
  var marks = List<Kind?>.filled(words.size, none)
  var block = Block { kind: :note, top: 0 }
  for at, line in outline.lines {
    kind = outline.begins(at, block) else continue
    marks[line.start] = kind
    block = block.followed_by(kind, at, line)
  }

  for piece in pieces.cut(marks) {
    if piece.kind != :question { continue }
    for (offset, kind) in find_parts(words[piece.start..piece.end], guesses: guesses) {
      marks[piece.start + offset] = kind
    }
  }

  marks
}

// The boundaries inside one question's words.
pub fn find_parts(words: [Word], guesses: Guesses = Guesses {}) -> List<(Size, Kind)> {
  answer = find_inline_answer(words)
  options = guesses.cut_options(words[..(answer else words.size)]) else return []
  var parts = options.starts.map(start => (start, Kind.option))
  if options.rest is some(rest) { parts.push((rest, :rest)) }
  for start in [find_bracketed_answer(words[..options.starts[0]]), answer].filter_map(it => it) {
    parts.push((start, :answer))
  }

  parts
}

// The lines that are being gathered into one question, passage, task, key or note.
data Block {
  kind: Kind,
  top: Size,
  // Whether it's among the headings between a passage and its first question.
  is_under_passage: Bool = false,
  // Whether it's under a task that asks for true or false.
  is_true_or_false: Bool = false,
  // Whether it's a task or an instruction to read, or a text between that and its first question.
  awaits_question: Bool = false,
}

fn Block.followed_by(self, kind: Kind, at: Size, line: Line) -> Block {
  is_under_passage = (@kind == :passage and cues.begins_section(line.text)) or @is_under_passage
  is_text = @awaits_question and match kind {
    :note => line.is_text()
    :passage => not begins_anew(line.text)
    else => false
  }

  is_true_or_false = if is_text {
    @is_true_or_false
  } else if line.instruction is some(said) {
    kind == :task and asks_true_or_false(said.text)
  } else {
    @is_true_or_false and (kind is :question | :answer or (kind == :note and line.look == :plain))
  }

  Block {
    kind,
    top: at,
    is_true_or_false,
    is_under_passage: kind is :note | :task and is_under_passage,
    awaits_question: kind == :task
      or is_text
      or (kind == :note and line.instruction?.asks_to_read() == true),
  }
}

type Outline { words: [Word], lines: List<Line>, guesses: Guesses }

fn Outline.new(words: [Word], guesses: Guesses) -> Outline {
  var outline = Outline { words, lines: [], guesses }
  for span in with_answers_joined(lines_of(words), words) {
    text = join(words[span.start..span.end])
    is_after_blank = words[span.start].gap == :paragraph
    label = read_label(after_tick(text) else after_cross(text) else text)
    is_plain = not guesses.referring_headings and cues.only_refers_to_text(text)
    look = if is_plain { Look.plain } else { look_of(text, label, is_after_blank) }
    command = read_instruction(text)
    outline.lines.push(Line {
      start: span.start,
      end: span.end,
      text,
      label,
      look,
      is_after_blank,
      command,
    })
  }

  for at in 0..outline.lines.size { outline.spot_sign_question(at) }
  for at in 0..outline.lines.size {
    outline.spot_text(at)
    if guesses.requests_to_read { outline.spot_request(at) }
  }

  for at in reverse 0..outline.lines.size { outline.spot_subheading(at) }
  for at in reverse 0..outline.lines.size {
    outline.spot_numbered_heading(at)
    outline.spot_instruction(at)
    outline.lines[at].is_plain_question =
      outline.lines[at].look == :plain and outline.is_unnumbered_question(at)
  }

  outline.spot_true_or_false_keys()
  for at in 0..outline.lines.size { outline.spot_numbered_list(at) }
  for at in 0..outline.lines.size { outline.spot_repeated_number(at) }
  for at in 0..outline.lines.size { outline.spot_lettered_key(at) }
  for at in 0..outline.lines.size { outline.spot_answer(at) }
  outline
}

fn look_of(text: Str, label: Label?, is_after_blank: Bool) -> Look {
  if cues.is_key_heading(text) or cues.is_key_row(text) { return :key }
  if cues.is_answer_line(text) { return :answer }
  if cues.is_explanation(text) { return :heading }
  if label?.number() is not none or cues.is_exam_heading(text) { return :numbered }

  // Exams letter their sections too, as in "B) Read the following:".
  may_be_heading = label is none or is_after_blank or text.ends_with(":")
  if may_be_heading and cues.is_passage_heading(text) { return :passage_heading }
  if may_be_heading and (cues.is_section_heading(text) or cues.is_instruction(text)) {
    return :heading
  }

  if label is none { :plain } else { :option }
}

// "أولًا: أكمل ما يأتي." is a subheading if questions follow it, though it looks like a sentence.
fn Outline.spot_subheading(edit self, at: Size) {
  if @lines[at].look is not :plain | :option { return }
  task = cues.subheading_task(@lines[at].label?.rest else @lines[at].text) else return
  if @is_unnumbered_question(at) and not cues.ends_by_naming_letters(task) { return }
  is_above_questions = @lines.get(at + 1) is some(next)
    and (next.look is :numbered | :heading or @is_unnumbered_question(at + 1))
  if is_above_questions or cues.is_instruction(task) { @lines[at].look = :heading }
}

// "Question 2: Choose the opposite:" heads a section if the numbered lines under it are questions,
// and not its own options.
fn Outline.spot_numbered_heading(edit self, at: Size) {
  if @lines[at].look is :key | :answer { return }
  if not may_head_section(@lines[at].text, @lines.get(at + 1)?.text else "") { return }
  first = @numbered_under(at) else return
  if not is_plain_number(@lines[first].label) or @has_options_of_its_own(at, first) { return }
  is_question = @has_any_options(first)
    or @heads_statements(at, first)
    or (cues.is_asking(@lines[first].text)
      and first + 1 < @lines.size
      and @has_own_options(first + 1))
  has_passage = @lines[at..first - 1].any(line => cues.is_passage_heading(line.text))
  if is_question or has_passage { @lines[at].look = :numbered_heading }
}

// The next numbered line, unless options or answers come first.
fn Outline.numbered_under(self, heading: Size) -> Size? {
  for at in heading + 1..@lines.size {
    match @lines[at].look {
      :numbered => return at
      :option | :answer | :key | :numbered_heading => break
      :plain if @lines[at].instruction is none and @is_unnumbered_question(at) => break
      else => {}
    }
  }

  none
}

// "Read the following and mark true or false:" asks for only the statements under it to be read.
fn Outline.asks_for_reading(self, at: Size, heading: Str) -> Bool {
  cues.is_passage_heading(heading)
    and (cues.mentions_passage(heading) or not @heads_statements(at, at + 1))
}

// Whether this is an exam's heading whose numbered lines are questions, and not its own options.
fn Outline.heads_numbered_questions(self, heading: Size) -> Bool {
  asked = cues.after_exam_heading(@lines[heading].text) else return false
  if cues.is_trailer(asked) { return true }
  for at in heading + 1..@lines.size {
    line = @lines[at]
    if line.label?.number() != at - heading or cues.is_exam_heading(line.text) { break }
    if @has_own_options(at) { return true }
    if cues.has_question_mark(asked) { continue }
    has_list = @lines.get(at + 1) is some(next) and next.label?.number() == 1 and next.look != :key
    if cues.is_asking(line.text) or @has_options(at) or has_list { return true }
  }

  false
}

// The kind of block that begins at this line, or none if the line belongs to the one before.
fn Outline.begins(self, at: Size, block: Block) -> Kind? {
  kind = @begins_by_look(at, block)
  said = @lines[at].instruction else return kind
  if block.awaits_question and block.kind != :passage and @is_title(at, said) { return :passage }
  stands_apart = match kind {
    some(:note) => true
    some(:passage) => @lines[at].look == :plain and @stands_over_text(at, said)
    some(:question) => @lines[at].look == :plain
    none => @parts_from_block(at, said, block)
    else => false
  }

  if not stands_apart { kind } else if said.is_task() { :task } else { :note }
}

fn Outline.begins_by_look(self, at: Size, block: Block) -> Kind? {
  line = @lines[at]
  if block.kind == :key and @continues_key(at) { return none }
  if @is_table(at) { return :key }
  if block.kind == :passage and @is_aside(at, block) { return none }
  match line.look {
    :key => :key
    :answer => :answer
    :numbered => @begins_numbered(at, block)
    :numbered_heading => if @heads_passage(at) { :passage } else { :note }
    :option => if block.kind is :key | :answer { :note } else { none }
    _ if block.kind == :question and @continues_question(at, block) => none
    :passage_heading => if @continues_passage_heading(at, block) { none } else { :passage }
    :heading => if block.kind == :passage and @is_mid_passage(at, block) { none } else { :note }
    :plain => @begins_plain(at, block)
  }
}

fn Outline.begins_numbered(self, at: Size, block: Block) -> Kind? {
  text = @lines[at].text
  if cues.after_exam_heading(text) is some(asked) { return @begins_exam_heading(at, asked) }
  if find_lettered(@words_from(at)) is not none { return :question }
  if cues.is_passage_heading(text) { return :passage }
  if cues.is_instruction(text) and not @has_own_options(at) { return :note }

  // A passage's heading is no task, but the marks that it asks for mustn't be printed with its
  // text.
  is_marked = block.kind == :passage
    and (block.is_true_or_false or asks_true_or_false(@lines[block.top].text))
    and statements.cut_marks(text).0 != text
  if is_marked or (block.is_true_or_false and terms(text).size < passage_length) {
    return :question
  }

  // Paragraphs and verses have numbers too.
  if block.kind == :passage and not cues.is_asking(text) and not @has_options(at) { return none }
  :question
}

fn Outline.begins_exam_heading(self, at: Size, asked: Str) -> Kind {
  line = @lines[at]
  block = @words_from(at)
  if @is_read_and_choose(at, asked) and not @has_own_options(at) { return :note }
  is_passage = @asks_for_reading(at, line.text)
  if line.instruction is not none and @is_above_numbered(at) and not is_passage { return :note }
  if cues.ends_by_naming_letters(asked) {
    if is_passage { return :passage }
    if cues.is_instruction(asked) { return :note }
  }

  // A passage has brackets and numbered lines of its own.
  may_be_prose = is_passage and (asked.has(':') or not @has_own_options(at))
  starts = if may_be_prose { find_lettered(block) } else { find_options(block)?.starts }
  if starts?.first() is some(first) and first <= line.end - line.start { return :question }
  if is_passage { return :passage }
  if starts is not none {
    return if @runs_on_to_options(at, asked) { :question } else { :note }
  }

  // A question whose options weren't found is held back, where the editor will see it.
  if cues.has_question_mark(asked) and not @heads_numbered_questions(at) {
    :question
  } else {
    :note
  }
}

// The text between them may have brackets. Those are the heading's own options if it's question 1
// and the numbered line is the only question 2.
fn Outline.is_above_numbered(self, heading: Size) -> Bool {
  below = @past_text(heading, @question_under(heading) else heading + 1)
  if @lines[below].look != :numbered { return false }
  own = @lines[heading].label?.number()
  below == heading + 1
    or @lines[below].label?.number() != own.map(number => number + 1)
    or @lines[..heading].any(line => is_plain_number(line.label) and line.label?.number() == own)
}

// Whether a heading asks for only the questions under it to be read.
fn Outline.is_read_and_choose(self, at: Size, asked: Str) -> Bool {
  below = if @lines.get(at + 1)?.look == :heading { at + 2 } else { at + 1 }
  @lines.get(below)?.look == :numbered and @has_options(below) and cues.is_read_and_choose(asked)
}

fn Outline.heads_passage(self, numbered_heading: Size) -> Bool {
  asked = cues.passage_heading(@lines[numbered_heading].text) else return false
  @asks_for_reading(numbered_heading, asked) and not @is_read_and_choose(numbered_heading, asked)
}

// Whether an exam's heading is only the first line of one question's words.
fn Outline.runs_on_to_options(self, heading: Size, asked: Str) -> Bool {
  is_instruction = cues.is_instruction(asked) and cues.is_trailer(asked.cut(':').1 else "")
  if is_instruction or @lines[heading].label is none or @is_prose(heading + 1) { return false }
  var questions = 0
  for at in heading + 1..@lines.size {
    if @lines[at].look is not :plain | :option { break }
    if @lines[at].look == :plain and @is_unnumbered_question(at) { questions += 1 }
  }

  questions <= 1
}

fn Outline.begins_plain(self, at: Size, block: Block) -> Kind? {
  if @is_unnumbered_question(at) { return :question }
  if block.kind == :passage { return none }
  if block.is_under_passage and cues.is_about_task(@lines[at].text) { return none }
  is_wrapped = block.kind == :task and @continues_task(at)
  if @is_prose(at) and not (is_wrapped and ends_in_colon(@lines[at].text)) { return :passage }
  if is_wrapped { return none }
  if block.kind == :note and at > 0 { none } else { :note }
}

// A heading may have two lines, such as "Passage 2" and "Read the text:".
fn Outline.continues_passage_heading(self, at: Size, block: Block) -> Bool {
  if block.kind != :passage or block.top != at - 1 { return false }
  (above, line) = (@lines[at - 1].text, @lines[at].text)
  if cues.has_ordinal_name(line) { return is_only_heading(above) }
  @is_short(at - 1) and (cues.subheading_task(line) is none or is_only_heading(above))
}

// Whether a line under a passage is more of it, though it quotes a verse or speaks of a solution.
fn Outline.is_aside(self, at: Size, passage: Block) -> Bool {
  line = @lines.get(at) else return false
  match line.look {
    :passage_heading => cues.introduces_verse(line.text)
      and (@lines[passage.top].look != :plain or not line.is_after_blank)
    :answer => terms(cues.after_answer_heading(line.text) else "").size > 1
    :key if @lines[passage.top].look is not :plain | :key and @is_title_of_text(at) => true
    :key => terms(line.text) is ["solution" | "solutions" | "الحل" | "الحلول"]
      and @lines.get(at + 1) is some(next)
      and next.look == :plain
      and not terms(next.text).is_empty()
      and (next.text.ends_with(".") or not @is_short(at + 1))
      and read_key(next.text).is_empty()
      and not (@is_table(at + 1) or @is_unnumbered_question(at + 1))
    else => false
  }
}

// Whether a line such as "The Key" stands over text, and no entries come before the next question.
// "Answer:" with no text under it is a space for the student.
fn Outline.is_title_of_text(self, at: Size) -> Bool {
  if not @guesses.titles_like_keys { return false }
  next = @lines.get(at + 1) else return false
  if next.look is not :plain | :option | :numbered or terms(next.text).is_empty() { return false }

  for below in at..@lines.size {
    line = @lines[below]
    if @is_table(below) or cues.is_only_answers(line.text) { return false }
    if @is_question_or_statement(at, below) { return below > at + 1 }
    may_be_entry = match line.look {
      :plain => is_digit(first_char(line.text) else ' ')
      :numbered => @is_short(below) or read_key(line.text).size > 1
      else => true
    }

    if may_be_entry and not read_key(line.text).is_empty() { return false }
  }

  false
}

// The lines from `above` on may ask for true or false.
fn Outline.is_question_or_statement(self, above: Size, at: Size) -> Bool {
  line = @lines[at]
  if line.look != :numbered { return line.look == :plain and @is_unnumbered_question(at) }
  not @continues_key(at)
    or cues.is_asking(line.text)
    or has_blank(line.text)
    or @heads_statements(above, at)
}

// A passage may have a line that looks like a heading, such as "أولًا: الزراعة".
fn Outline.is_mid_passage(self, at: Size, block: Block) -> Bool {
  line = @lines[at]
  above = @lines[at - 1]
  if @is_bare_subheading(at, block) { return false }
  if cues.subheading_task(line.text) is not none { return is_only_heading(above.text) }
  is_subheading = cues.is_section_heading(line.text)
  if above.look == :passage_heading and (not is_subheading or is_only_heading(above.text)) {
    return true
  }

  if cues.is_instruction(line.text) or (is_subheading and @leads_to_questions(at)) { return false }
  not line.is_after_blank
    or @lines.get(at + 1)?.look is some(:plain | :heading)
    or @is_aside(at + 1, block)
}

// Whether this is only a section's name, between a passage's text and a question.
fn Outline.is_bare_subheading(self, at: Size, passage: Block) -> Bool {
  next = @lines.get(at + 1) else return false
  if not cues.is_bare_name(@lines[at].text) or @is_table(at + 1) { return false }
  if is_only_heading(join(@words[@lines[passage.top].start..@lines[at].start])) { return false }

  match next.look {
    :numbered => @begins_numbered(at + 1, passage) == :question
    :plain => @is_unnumbered_question(at + 1)
    else => false
  }
}

// Whether a subheading stands apart from a passage, with an instruction or a question under it.
fn Outline.leads_to_questions(self, at: Size) -> Bool {
  line = @lines[at]
  next = @lines.get(at + 1) else return false
  is_apart = line.is_after_blank and @lines[at - 1].look != :heading
  is_above_task = cues.is_instruction(next.text)
    or (cues.sets_task(next.text) and @is_short(at + 1))
    or cues.subheading_task(next.text) is not none
  if is_above_task {
    is_apart or cues.is_section_name(line.text)
  } else {
    is_apart and @is_unnumbered_question(at + 1)
  }
}

fn Outline.is_short(self, at: Size) -> Bool { terms(@lines[at].text).size < full_line }

fn Outline.is_prose(self, at: Size) -> Bool {
  end = @lines[at + 1..].first_where(line => line.look != :plain)?.start else @words.size
  text = join(@words[@lines[at].start..end].first_items(4 * passage_length))
  not @is_short(at) and terms(text).size >= passage_length
}
