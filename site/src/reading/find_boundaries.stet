// Guesses where each question, option, passage, task and key begins. The editor corrects them.
import ../text/labels { Label, cut_letter, read_label, without_label }
import ../text/script {
  cut_while, first_char, has_blank, is_digit, is_sign, last_char, read_number, terms,
}
import ../text/words { Word, join, lines_of }
import ./cues
import ./drafts
import ./find_answers { find_bracketed_answer, find_inline_answer, with_answers_joined }
import ./find_options { find_lettered, find_list_after_blank, find_options }
import ./guesses { Guesses }
import ./instructions {
  Instruction, ends_in_colon, only_reads_directions, read_instruction, read_request,
}
import ./key { read_key }
import ./numbered_headings { is_plain_number, may_head_section }
import ./passages { is_only_heading }
import ./pieces { Kind }
import ./statements { asks_true_or_false }
import ./tasks { begins_anew }
import ./ticks { after_tick }
import ./true_false { after_cross }

part boundaries/questions
part boundaries/signs
part boundaries/statements
part boundaries/keys

// What a line looks like, before it's known what surrounds it.
type Look = key | answer | passage_heading | heading | numbered_heading | numbered | option | plain

data Line {
  start: Size,
  end: Size,
  text: Text,
  label: Label?,
  look: Look,
  is_after_blank: Bool,
  // What it says, if it begins with a command.
  command: Instruction?,
  // The same, if it has questions under it too.
  instruction: Instruction? = none,
  // It's an instruction with a numbered line next, or after its text, so its brackets are no
  // earlier question's.
  closes_question: Bool = false,
  // It's a plain line that reads as a question. This and the next are kept here, or each command in
  // a long essay would work them out again.
  is_plain_question: Bool = false,
  // It's an instruction with nothing but text between it and its first question.
  is_over_text: Bool = false,
}

// A question's own words may quote "النص الأول:" and "النص الثاني:".
fn Line.may_be_quoted(self) -> Bool { @look == :passage_heading and cues.has_ordinal_name(@text) }

// Whether it would be more of a task that's above it.
fn Line.is_text(self) -> Bool {
  @instruction is none and (@look == :plain or cues.is_explanation(@text))
}

// Unlabeled text is taken for a passage once it has this many words.
pub const passage_length = 25

// A line of this many words may have been wrapped.
pub const full_line = 8

// An instruction that has no text of its own is at most this many lines above its first question.
pub const max_lines_under_instruction = 6

// Returns the kind of piece that begins at each word, if one does.
pub fn find_boundaries(words: [Word], guesses: Guesses = Guesses {}) -> List<Kind?> {
  claim result.size == words.size

  outline = Outline(words, guesses)
  var marks = List<Kind?>.filled(words.size, none)
  var block = Block { kind: :note, top: 0 }
  for at, line in outline.lines {
    kind = outline.begins(at, block) else continue
    marks[line.start] = kind
    block = block.followed_by(kind, at, line)
  }

  for piece in pieces.cut(marks) {
    if piece.kind != :question { continue }
    for (offset, kind) in find_parts(words[piece.start..piece.end], guesses: guesses) {
      marks[piece.start + offset] = kind
    }
  }

  marks
}

// The boundaries inside one question's words.
pub fn find_parts(words: [Word], guesses: Guesses = Guesses {}) -> List<(Size, Kind)> {
  answer = find_inline_answer(words)
  options = guesses.cut_options(words[..(answer else words.size)]) else return []
  var parts = options.starts.map(start => (start, Kind.option))
  if options.rest is some(rest) { parts.push((rest, :rest)) }
  for start in [find_bracketed_answer(words[..options.starts[0]]), answer].filter_map(it => it) {
    parts.push((start, :answer))
  }

  parts
}

// The lines that are being gathered into one question, passage, task, key or note.
data Block {
  kind: Kind,
  top: Size,
  // Whether it's among the headings between a passage and its first question.
  is_under_passage: Bool = false,
  // Whether it's under a task that asks for true or false.
  is_true_or_false: Bool = false,
  // Whether it's a task or an instruction to read, or a text between that and its first question.
  awaits_question: Bool = false,
}

fn Block.followed_by(self, kind: Kind, at: Size, line: Line) -> Block {
  is_under_passage = (@kind == :passage and cues.begins_section(line.text)) or @is_under_passage
  is_text = @awaits_question and match kind {
    :note => line.is_text()
    :passage => not begins_anew(line.text)
    else => false
  }

  is_true_or_false = if is_text {
    @is_true_or_false
  } else if line.instruction is some(said) {
    kind == :task and asks_true_or_false(said.text)
  } else {
    @is_true_or_false and (kind is :question | :answer or (kind == :note and line.look == :plain))
  }

  Block {
    kind,
    top: at,
    is_true_or_false,
    is_under_passage: kind is :note | :task and is_under_passage,
    awaits_question: kind == :task
      or is_text
      or (kind == :note and line.instruction?.asks_to_read() == true),
  }
}

type Outline { words: [Word], lines: List<Line>, guesses: Guesses }

fn Outline.new(words: [Word], guesses: Guesses) -> Outline {
  var outline = Outline { words, lines: [], guesses }
  for span in with_answers_joined(lines_of(words), words) {
    text = join(words[span.start..span.end])
    is_after_blank = words[span.start].gap == :paragraph
    label = read_label(after_tick(text) else after_cross(text) else text)
    is_plain = not guesses.referring_headings and cues.only_refers_to_text(text)
    look = if is_plain { Look.plain } else { look_of(text, label, is_after_blank) }
    command = read_instruction(text)
    outline.lines.push(Line {
      start: span.start,
      end: span.end,
      text,
      label,
      look,
      is_after_blank,
      command,
    })
  }

  for at in 0..outline.lines.size { outline.spot_sign_question(at) }
  for at in 0..outline.lines.size {
    outline.spot_text(at)
    if guesses.requests_to_read { outline.spot_request(at) }
  }

  for at in reverse 0..outline.lines.size { outline.spot_subheading(at) }
  for at in reverse 0..outline.lines.size {
    outline.spot_numbered_heading(at)
    outline.spot_instruction(at)
    outline.lines[at].is_plain_question =
      outline.lines[at].look == :plain and outline.is_unnumbered_question(at)
  }

  outline.spot_true_or_false_keys()
  for at in 0..outline.lines.size { outline.spot_numbered_list(at) }
  for at in 0..outline.lines.size { outline.spot_repeated_number(at) }
  for at in 0..outline.lines.size { outline.spot_lettered_key(at) }
  for at in 0..outline.lines.size { outline.spot_answer(at) }
  outline
}

fn look_of(text: Str, label: Label?, is_after_blank: Bool) -> Look {
  if cues.is_key_heading(text) or cues.is_key_row(text) { return :key }
  if cues.is_answer_line(text) { return :answer }
  if cues.is_explanation(text) { return :heading }
  if label?.number() is not none or cues.is_exam_heading(text) { return :numbered }

  // Exams letter their sections too, as in "B) Read the following:".
  may_be_heading = label is none or is_after_blank or text.ends_with(":")
  if may_be_heading and cues.is_passage_heading(text) { return :passage_heading }
  if may_be_heading and (cues.is_section_heading(text) or cues.is_instruction(text)) {
    return :heading
  }

  if label is none { :plain } else { :option }
}

// The text under a task may have lines that look like a question, an option, an answer or a key.
fn Outline.spot_text(edit self, at: Size) {
  line = @lines[at]
  if line.look == :option and @dialogue_end(at) is some(end) and @instruction_over(at) is not none {
    for edit speech in @lines[at..end] { speech.look = :plain }
    return
  }

  may_be_text = match line.look {
    :numbered => @is_data_row(at)
    :option => begins_with_initial(line)
    :answer => true
    :key => @is_aside(at, Block { kind: :passage, top: at })
      or (@is_to_be_read(at) and @is_title_of_text(at))
    else => false
  }

  task = (if may_be_text { @instruction_over(at) } else { none }) else return
  above = @lines[task + 1..at]
  is_text = line.look != :answer
    or above.any(it => cues.is_example(it.text))
    or (not above.is_empty() and cues.tells_of_solution(line.text))
    or (@is_aside(at, Block { kind: :passage, top: task })
      and (above.any(it => it.look == :passage_heading) or @is_prose(task + 1)))
  may_be_question = line.look != :numbered
    and (find_lettered(@words_from(task)) is not none
      or (@has_own_options(task)
        and not ends_in_colon(@lines[task].text)
        and not asks_true_or_false(@lines[task].text)))
  if is_text and not may_be_question { @lines[at].look = :plain }
}

// Whether a line is under an instruction to read, or in a task's passage that has a heading.
fn Outline.is_to_be_read(self, at: Size) -> Bool {
  above = @instruction_over(at) else return false
  @lines[above..at].any(
    line => line.command?.asks_to_read() == true or line.look == :passage_heading
  )
}

// "Read the letter:" is an instruction, unless it's in another one's text.
fn Outline.spot_request(edit self, at: Size) {
  text = @lines[at].text
  if read_request(text) is some(said) and @instruction_over(at) is none {
    @lines[at].command = said
  } else if @lines[at].look == :passage_heading and only_reads_directions(text) {
    @lines[at].look = :heading
  }
}

// The task or the instruction to read that's above a line, with only text between them.
fn Outline.instruction_over(self, at: Size) -> Size? {
  for above in reverse 0..at {
    line = @lines[above]
    if line.look == :numbered and is_plain_number(line.label) { break }
    if line.command is some(said) {
      return if said.keeps_text() { above } else { none }
    }

    if not line.is_text() and line.look != :passage_heading { break }
  }

  none
}

// "3 - 5 - 7 - 9" isn't question 3, unless it has options or question 4 is next.
fn Outline.is_data_row(self, at: Size) -> Bool {
  line = @lines[at]
  (some(label), some(own)) = (line.label, line.label?.number()) else return false
  label.rest.contains(label.shape)
    and terms(line.text).all(term => cues.is_number(term))
    and not (cues.is_asking(line.text) or statements.has_formula(line.text) or @has_options(at))
    and @lines.get(at + 1) is some(next)
    and not (next.label?.number() == own + 1 and next.label?.shape == label.shape)
    and next.look != :answer
}

// "د. أحمد" or "E. coli". A first letter may be all that's left of a question's options.
fn begins_with_initial(line: Line) -> Bool {
  line.label is some(label)
    and label.shape is "." | "/"
    and labels.Lettering.lower.position_of(label.symbol) != 0
}

// Where a talk between "A:" and "B:" ends, above a numbered question. Options don't take turns, or
// ask.
fn Outline.dialogue_end(self, at: Size) -> Size? {
  if not is_speech(@lines[at]) { return none }
  end = at + try @lines[at..].find_where(line => not is_speech(line))
  turns = @lines[at..end]
  is_talk = turns.size > 2 or turns.any(line => cues.has_question_mark(line.text))
  next = end + try @lines[end..].find_where(line => line.look != :plain)
  if is_talk and is_plain_number(@lines[next].label) { end } else { none }
}

fn is_speech(line: Line) -> Bool {
  line.look == :option
    and line.label is some(label)
    and label.shape == ":"
    and labels.Lettering.lower.position_of(label.symbol) is some(0 | 1)
}

// "أولًا: أكمل ما يأتي." is a subheading if questions follow it, though it looks like a sentence.
fn Outline.spot_subheading(edit self, at: Size) {
  if @lines[at].look is not :plain | :option { return }
  task = cues.subheading_task(@lines[at].label?.rest else @lines[at].text) else return
  if @is_unnumbered_question(at) and not cues.ends_by_naming_letters(task) { return }
  is_above_questions = @lines.get(at + 1) is some(next)
    and (next.look is :numbered | :heading or @is_unnumbered_question(at + 1))
  if is_above_questions or cues.is_instruction(task) { @lines[at].look = :heading }
}

// "Question 2: Choose the opposite:" heads a section if the numbered lines under it are questions,
// and not its own options.
fn Outline.spot_numbered_heading(edit self, at: Size) {
  if @lines[at].look is :key | :answer { return }
  if not may_head_section(@lines[at].text, @lines.get(at + 1)?.text else "") { return }
  first = @numbered_under(at) else return
  if not is_plain_number(@lines[first].label) or @has_options_of_its_own(at, first) { return }
  is_question = @has_any_options(first)
    or @heads_statements(at, first)
    or (cues.is_asking(@lines[first].text)
      and first + 1 < @lines.size
      and @has_own_options(first + 1))
  has_passage = @lines[at..first - 1].any(line => cues.is_passage_heading(line.text))
  if is_question or has_passage { @lines[at].look = :numbered_heading }
}

// The next numbered line, unless options or answers come first.
fn Outline.numbered_under(self, heading: Size) -> Size? {
  for at in heading + 1..@lines.size {
    match @lines[at].look {
      :numbered => return at
      :option | :answer | :key | :numbered_heading => break
      :plain if @lines[at].instruction is none and @is_unnumbered_question(at) => break
      else => {}
    }
  }

  none
}

// Whether it stands apart from the lines above it is decided when those have been read.
fn Outline.spot_instruction(edit self, at: Size, repeats_number: Bool = false) {
  line = @lines[at]
  if line.look is :key | :answer or @lines.get(at + 1)?.look == :option { return }
  said = line.command else return
  first = @question_under(at) else return
  if not (said.keeps_text() or @is_near(at, first)) or @has_options_of_its_own(at, first) { return }
  is_instruction = match line.look {
    :numbered => cues.is_exam_heading(line.text) or @is_numbered_apart(at, first, repeats_number)
    :numbered_heading => not @asks_for_reading(at, line.text)
    :option => ends_in_colon(line.text) or @is_lettered_apart(at, said)

    // "Questions 1-2: Find each word in the passage" heads none.
    :passage_heading => first == at + 1 and not @asks_for_reading(at, said.text)
    else => true
  }

  if not is_instruction { return }
  if line.look is not :plain | :numbered_heading and not cues.is_exam_heading(line.text) {
    @lines[at].look = :heading
  }

  @lines[at].instruction = said
  @lines[at].is_over_text = @has_only_text_between(at, first)
  below = @past_text(at, first)

  // No question above could reach a list that's under a hint or a heading.
  end = min(@lines[below].start, @lines[at].start + @words_from(at).size)
  @lines[at].closes_question = @lines[below].look == :numbered
    and (asks_true_or_false(said.text) or find_options(@words[@lines[at].end - 1..end]) is none)
}

// The line under an instruction, or its first question if that's numbered and only text comes
// first.
fn Outline.past_text(self, at: Size, first: Size) -> Size {
  is_past = first > at + 1
    and is_plain_number(@lines[first].label)
    and @lines[at].command?.keeps_text() == true
    and @has_only_text_between(at, first)
  if is_past { first } else { at + 1 }
}

fn Outline.has_only_text_between(self, instruction: Size, first: Size) -> Bool {
  for at in instruction + 1..first {
    line = @lines[at]
    if line.instruction is some(said) { return line.is_over_text and @is_title(at, said) }
    if not line.is_text() and line.look != :passage_heading { return false }
  }

  true
}

// "Read the following and mark true or false:" asks for only the statements under it to be read.
fn Outline.asks_for_reading(self, at: Size, heading: Str) -> Bool {
  cues.is_passage_heading(heading)
    and (cues.mentions_passage(heading) or not @heads_statements(at, at + 1))
}

// The first line of the first question, if only headings and text come before it.
fn Outline.question_under(self, instruction: Size) -> Size? {
  for at in instruction + 1..@lines.size {
    line = @lines[at]
    if line.instruction is not none { continue }
    match line.look {
      :numbered => return at
      :plain if line.is_plain_question => return at
      :plain | :heading | :numbered_heading | :passage_heading => {}
      else => break
    }
  }

  none
}

// Whether only headings and a few short lines come between an instruction and its first question.
fn Outline.is_near(self, instruction: Size, first: Size) -> Bool {
  if first - instruction > max_lines_under_instruction { return false }
  for at in instruction + 1..first {
    line = @lines[at]
    if line.instruction is not none or line.look is :heading | :numbered_heading { continue }
    if line.look != :plain or @is_prose(at) { return false }
  }

  true
}

// No option ends in a colon, so "Choose (> ، < ، =):" only names them.
fn Outline.has_options_of_its_own(self, at: Size, first: Size) -> Bool {
  if not @has_own_options(at) { return false }
  (text, below) = (@lines[at].text, @past_text(at, first))
  names_letters = cues.is_instruction(text) and cues.ends_by_naming_letters(without_label(text))
  names_signs = (ends_in_colon(text) and @lines[below].look != :plain)
    or (@heads_statements(at, below) and find_lettered(@words_from(at)) is none)
  not names_letters and not names_signs
}

// "B) Choose the synonym" may follow a question's options, but "b) Find a doctor" is one of them.
fn Outline.is_lettered_apart(self, at: Size, said: Instruction) -> Bool {
  if at == 0 or @lines[at - 1].look is :heading | :key | :answer { return true }
  var head = at - 1
  while head > 0 and (@lines[head].look == :option or @is_rest_of_option(head)) { head -= 1 }
  words = @words[@lines[head].start..@lines[at].end]
  position = labels.Lettering.lower.position_of(@lines[at].label?.symbol else "")
  is_in_turn = find_lettered(words) is some(starts) and position == starts.size - 1
  not is_in_turn and (cues.sets_task(said.text) or asks_true_or_false(said.text))
}

fn Outline.is_rest_of_option(self, at: Size) -> Bool {
  @lines[at].look == :plain and @lines[at - 1].look == :option and not @is_unnumbered_question(at)
}

// "2- Choose the opposite:" over "1. hot" is no question, as "2. Find x:" over "3. Why?" is.
fn Outline.is_numbered_apart(self, at: Size, first: Size, repeats_number: Bool) -> Bool {
  (own, next) = (@lines[at].label?.number() else 0, @lines[first].label?.number())
  (first == at + 1 or (first == @past_text(at, first) and not @has_options(at)))
    and next is some(number)
    and (repeats_number
      or (ends_in_colon(@lines[at].text)
        and number != own + 1
        and (number == 1 or @lines[at].label?.shape != @lines[first].label?.shape)))
    and (@has_any_options(first) or @heads_statements(at, first))
}

// Nor is it one under question 2. This waits until numbered options have been told from questions.
fn Outline.spot_repeated_number(edit self, at: Size) {
  if @lines[at].look != :numbered or @lines[at].command is none { return }
  above = @lines[..at].find_last_where(line => line.look == :numbered) else return
  if @repeats_number(at, above) { @spot_instruction(at, repeats_number: true) }
}

// Whether a line reads as an instruction, and has the number of the question at `above`.
fn Outline.repeats_number(self, at: Size, above: Size) -> Bool {
  line = @lines[at]
  @guesses.repeated_numbers
    and line.label?.number() == @lines[above].label?.number()
    and line.command is some(said)
    and (ends_in_colon(line.text)
      or (said.is_worded_as_task() and terms(said.text).size > 2 and not cues.is_asking(line.text)))
}

// Whether this is an exam's heading whose numbered lines are questions, and not its own options.
fn Outline.heads_numbered_questions(self, heading: Size) -> Bool {
  asked = cues.after_exam_heading(@lines[heading].text) else return false
  if cues.is_trailer(asked) { return true }
  for at in heading + 1..@lines.size {
    line = @lines[at]
    if line.label?.number() != at - heading or cues.is_exam_heading(line.text) { break }
    if @has_own_options(at) { return true }
    if cues.has_question_mark(asked) { continue }
    has_list = @lines.get(at + 1) is some(next) and next.label?.number() == 1 and next.look != :key
    if cues.is_asking(line.text) or @has_options(at) or has_list { return true }
  }

  false
}

// The kind of block that begins at this line, or none if the line belongs to the one before.
fn Outline.begins(self, at: Size, block: Block) -> Kind? {
  kind = @begins_by_look(at, block)
  said = @lines[at].instruction else return kind
  if block.awaits_question and block.kind != :passage and @is_title(at, said) { return :passage }
  stands_apart = match kind {
    some(:note) => true
    some(:passage) => @lines[at].look == :plain and @stands_over_text(at, said)
    some(:question) => @lines[at].look == :plain
    none => @parts_from_block(at, said, block)
    else => false
  }

  if not stands_apart { kind } else if said.is_task() { :task } else { :note }
}

// A task's passage may have a title such as "Choose Your Friends".
fn Outline.is_title(self, at: Size, said: Instruction) -> Bool {
  @lines[at].look == :plain
    and said.is_task()
    and (@is_prose(at) or (@is_prose(at + 1) and not @lines[at + 1].is_plain_question))
    and not (ends_in_colon(@lines[at].text) or said.is_worded_as_task())
}

// A passage has no such line, though it may have commands of its own.
fn Outline.is_unmistakable(self, at: Size, said: Instruction) -> Bool {
  ends_in_colon(@lines[at].text)
    or not said.numbers.is_empty()
    or (@question_under(at) is some(first) and @heads_statements(at, first))
}

// Text with no heading may be a passage that begins with a command.
fn Outline.stands_over_text(self, at: Size, said: Instruction) -> Bool {
  (line, next) = (@lines[at].text, @lines[at + 1].text)
  first = @question_under(at) else return false
  if ends_in_colon(line) and @is_near(at, first) { return true }

  // Another instruction would end the task, and part its text from the questions.
  if not @lines[at].is_over_text { return false }
  if ends_in_colon(line) { return true }
  if not said.is_task() or terms(line).size >= passage_length { return false }
  is_wrapped = @continues_task(at + 1)
  if is_wrapped and ends_in_colon(next) { return true }
  is_likely = said.is_worded_as_task()
  if is_wrapped {
    is_likely and first_char(next) is not some('a'..='z')
  } else {
    is_likely or not said.text.contains(". ")
  }
}

// Whether an instruction is one, though it could be more of the lines above it.
fn Outline.parts_from_block(self, at: Size, said: Instruction, block: Block) -> Bool {
  line = @lines[at]
  first = @question_under(at) else return false
  is_likely = cues.sets_task(said.text) and first_char(line.text) is not some('a'..='z')
  match block.kind {
    :key => @heads_statements(at, first) or @is_question_after_key(first)
    :passage => (@lines[at + 1..first].all(it => it.look != :plain or it.instruction is not none)
        or @has_lines_of_its_own(at, said, first, block))
      and (@is_unmistakable(at, said) or (is_likely and line.is_after_blank))
      and (@heads_statements(at, first)
        or @lines[first].look == :plain
        or @begins_numbered(first, block) == :question)
    :question if @has_options_before(at, block) => @is_unmistakable(at, said)
      or is_likely
      or first_char(line.text) is some('A'..='Z')
      or @lines[at - 1].text.ends_with(".")
    :question => @is_unmistakable(at, said)
      and @lines[first].look == :numbered
      and (not @has_options(at)
        or (line.closes_question and (block.is_true_or_false or @heads_statements(at, first)))
        or (block.is_true_or_false
          and find_lettered(@words_from(at)) is none
          and @past_text(at, first) == first))
    else => not cues.is_explanation(@lines[block.top].text) or @is_unmistakable(at, said)
  }
}

// "Write this down:" may be a passage's own words. So is a task above a second passage, which would
// otherwise take the questions from the first.
fn Outline.has_lines_of_its_own(
  self,
  at: Size,
  said: Instruction,
  first: Size,
  passage: Block,
) -> Bool {
  if not said.is_worded_as_task() and not cues.speaks_of_exercise(said.text) { return false }
  for below in at + 1..first {
    if not @lines[below].is_text() or @is_prose(below) { return false }
  }

  said.is_task() and not is_only_heading(join(@words[@lines[passage.top].start..@lines[at].start]))
}

fn Outline.begins_by_look(self, at: Size, block: Block) -> Kind? {
  line = @lines[at]
  if block.kind == :key and @continues_key(at) { return none }
  if @is_table(at) { return :key }
  if block.kind == :passage and @is_aside(at, block) { return none }
  match line.look {
    :key => :key
    :answer => :answer
    :numbered => @begins_numbered(at, block)
    :numbered_heading => if @heads_passage(at) { :passage } else { :note }
    :option => if block.kind is :key | :answer { :note } else { none }
    _ if block.kind == :question and @continues_question(at, block) => none
    :passage_heading => if @continues_passage_heading(at, block) { none } else { :passage }
    :heading => if block.kind == :passage and @is_mid_passage(at, block) { none } else { :note }
    :plain => @begins_plain(at, block)
  }
}

fn Outline.begins_numbered(self, at: Size, block: Block) -> Kind? {
  text = @lines[at].text
  if cues.after_exam_heading(text) is some(asked) { return @begins_exam_heading(at, asked) }
  if find_lettered(@words_from(at)) is not none { return :question }
  if cues.is_passage_heading(text) { return :passage }
  if cues.is_instruction(text) and not @has_own_options(at) { return :note }

  // A passage's heading is no task, but the marks that it asks for mustn't be printed with its
  // text.
  is_marked = block.kind == :passage
    and (block.is_true_or_false or asks_true_or_false(@lines[block.top].text))
    and statements.cut_marks(text).0 != text
  if is_marked or (block.is_true_or_false and terms(text).size < passage_length) {
    return :question
  }

  // Paragraphs and verses have numbers too.
  if block.kind == :passage and not cues.is_asking(text) and not @has_options(at) { return none }
  :question
}

fn Outline.begins_exam_heading(self, at: Size, asked: Str) -> Kind {
  line = @lines[at]
  block = @words_from(at)
  if @is_read_and_choose(at, asked) and not @has_own_options(at) { return :note }
  is_passage = @asks_for_reading(at, line.text)
  if line.instruction is not none and @is_above_numbered(at) and not is_passage { return :note }
  if cues.ends_by_naming_letters(asked) {
    if is_passage { return :passage }
    if cues.is_instruction(asked) { return :note }
  }

  // A passage has brackets and numbered lines of its own.
  may_be_prose = is_passage and (asked.has(':') or not @has_own_options(at))
  starts = if may_be_prose { find_lettered(block) } else { find_options(block)?.starts }
  if starts?.first() is some(first) and first <= line.end - line.start { return :question }
  if is_passage { return :passage }
  if starts is not none {
    return if @runs_on_to_options(at, asked) { :question } else { :note }
  }

  // A question whose options weren't found is held back, where the editor will see it.
  if cues.has_question_mark(asked) and not @heads_numbered_questions(at) {
    :question
  } else {
    :note
  }
}

// The text between them may have brackets. Those are the heading's own options if it's question 1
// and the numbered line is the only question 2.
fn Outline.is_above_numbered(self, heading: Size) -> Bool {
  below = @past_text(heading, @question_under(heading) else heading + 1)
  if @lines[below].look != :numbered { return false }
  own = @lines[heading].label?.number()
  below == heading + 1
    or @lines[below].label?.number() != own.map(number => number + 1)
    or @lines[..heading].any(line => is_plain_number(line.label) and line.label?.number() == own)
}

// Whether a heading asks for only the questions under it to be read.
fn Outline.is_read_and_choose(self, at: Size, asked: Str) -> Bool {
  below = if @lines.get(at + 1)?.look == :heading { at + 2 } else { at + 1 }
  @lines.get(below)?.look == :numbered and @has_options(below) and cues.is_read_and_choose(asked)
}

fn Outline.heads_passage(self, numbered_heading: Size) -> Bool {
  asked = cues.passage_heading(@lines[numbered_heading].text) else return false
  @asks_for_reading(numbered_heading, asked) and not @is_read_and_choose(numbered_heading, asked)
}

// Whether an exam's heading is only the first line of one question's words.
fn Outline.runs_on_to_options(self, heading: Size, asked: Str) -> Bool {
  is_instruction = cues.is_instruction(asked) and cues.is_trailer(asked.cut(':').1 else "")
  if is_instruction or @lines[heading].label is none or @is_prose(heading + 1) { return false }
  var questions = 0
  for at in heading + 1..@lines.size {
    if @lines[at].look is not :plain | :option { break }
    if @lines[at].look == :plain and @is_unnumbered_question(at) { questions += 1 }
  }

  questions <= 1
}

fn Outline.begins_plain(self, at: Size, block: Block) -> Kind? {
  if @is_unnumbered_question(at) { return :question }
  if block.kind == :passage { return none }
  if block.is_under_passage and cues.is_about_task(@lines[at].text) { return none }
  is_wrapped = block.kind == :task and @continues_task(at)
  if @is_prose(at) and not (is_wrapped and ends_in_colon(@lines[at].text)) { return :passage }
  if is_wrapped { return none }
  if block.kind == :note and at > 0 { none } else { :note }
}

// A long task may have been wrapped.
fn Outline.continues_task(self, at: Size) -> Bool {
  (above, line) = (@lines[at - 1], @lines[at])
  is_finished = ends_in_colon(above.text) or last_char(above.text) is some('.' | ')' | '*')
  may_go_on =
    not cues.announces_text(above.text) or ends_in_colon(line.text) or asks_true_or_false(line.text)
  is_wrapped = (not @is_short(at - 1) and may_go_on) or first_char(line.text) is some('a'..='z')
  is_wrapped and not (is_finished or line.is_after_blank or cues.gives_only_marks(line.text))
}

// A heading may have two lines, such as "Passage 2" and "Read the text:".
fn Outline.continues_passage_heading(self, at: Size, block: Block) -> Bool {
  if block.kind != :passage or block.top != at - 1 { return false }
  (above, line) = (@lines[at - 1].text, @lines[at].text)
  if cues.has_ordinal_name(line) { return is_only_heading(above) }
  @is_short(at - 1) and (cues.subheading_task(line) is none or is_only_heading(above))
}

// Whether a line under a passage is more of it, though it quotes a verse or speaks of a solution.
fn Outline.is_aside(self, at: Size, passage: Block) -> Bool {
  line = @lines.get(at) else return false
  match line.look {
    :passage_heading => cues.introduces_verse(line.text)
      and (@lines[passage.top].look != :plain or not line.is_after_blank)
    :answer => terms(cues.after_answer_heading(line.text) else "").size > 1
    :key if @lines[passage.top].look is not :plain | :key and @is_title_of_text(at) => true
    :key => terms(line.text) is ["solution" | "solutions" | "الحل" | "الحلول"]
      and @lines.get(at + 1) is some(next)
      and next.look == :plain
      and not terms(next.text).is_empty()
      and (next.text.ends_with(".") or not @is_short(at + 1))
      and read_key(next.text).is_empty()
      and not (@is_table(at + 1) or @is_unnumbered_question(at + 1))
    else => false
  }
}

// Whether a line such as "The Key" stands over text, and no entries come before the next question.
// "Answer:" with no text under it is a space for the student.
fn Outline.is_title_of_text(self, at: Size) -> Bool {
  if not @guesses.titles_like_keys { return false }
  next = @lines.get(at + 1) else return false
  if next.look is not :plain | :option | :numbered or terms(next.text).is_empty() { return false }

  for below in at..@lines.size {
    line = @lines[below]
    if @is_table(below) or cues.is_only_answers(line.text) { return false }
    if @is_question_or_statement(at, below) { return below > at + 1 }
    may_be_entry = match line.look {
      :plain => is_digit(first_char(line.text) else ' ')
      :numbered => @is_short(below) or read_key(line.text).size > 1
      else => true
    }

    if may_be_entry and not read_key(line.text).is_empty() { return false }
  }

  false
}

// The lines from `above` on may ask for true or false.
fn Outline.is_question_or_statement(self, above: Size, at: Size) -> Bool {
  line = @lines[at]
  if line.look != :numbered { return line.look == :plain and @is_unnumbered_question(at) }
  not @continues_key(at)
    or cues.is_asking(line.text)
    or has_blank(line.text)
    or @heads_statements(above, at)
}

// A passage may have a line that looks like a heading, such as "أولًا: الزراعة".
fn Outline.is_mid_passage(self, at: Size, block: Block) -> Bool {
  line = @lines[at]
  above = @lines[at - 1]
  if @is_bare_subheading(at, block) { return false }
  if cues.subheading_task(line.text) is not none { return is_only_heading(above.text) }
  is_subheading = cues.is_section_heading(line.text)
  if above.look == :passage_heading and (not is_subheading or is_only_heading(above.text)) {
    return true
  }

  if cues.is_instruction(line.text) or (is_subheading and @leads_to_questions(at)) { return false }
  not line.is_after_blank
    or @lines.get(at + 1)?.look is some(:plain | :heading)
    or @is_aside(at + 1, block)
}

// Whether this is only a section's name, between a passage's text and a question.
fn Outline.is_bare_subheading(self, at: Size, passage: Block) -> Bool {
  next = @lines.get(at + 1) else return false
  if not cues.is_bare_name(@lines[at].text) or @is_table(at + 1) { return false }
  if is_only_heading(join(@words[@lines[passage.top].start..@lines[at].start])) { return false }

  match next.look {
    :numbered => @begins_numbered(at + 1, passage) == :question
    :plain => @is_unnumbered_question(at + 1)
    else => false
  }
}

// Whether a subheading stands apart from a passage, with an instruction or a question under it.
fn Outline.leads_to_questions(self, at: Size) -> Bool {
  line = @lines[at]
  next = @lines.get(at + 1) else return false
  is_apart = line.is_after_blank and @lines[at - 1].look != :heading
  is_above_task = cues.is_instruction(next.text)
    or (cues.sets_task(next.text) and @is_short(at + 1))
    or cues.subheading_task(next.text) is not none
  if is_above_task {
    is_apart or cues.is_section_name(line.text)
  } else {
    is_apart and @is_unnumbered_question(at + 1)
  }
}

fn Outline.is_short(self, at: Size) -> Bool { terms(@lines[at].text).size < full_line }

fn Outline.is_prose(self, at: Size) -> Bool {
  end = @lines[at + 1..].first_where(line => line.look != :plain)?.start else @words.size
  text = join(@words[@lines[at].start..end].first_items(4 * passage_length))
  not @is_short(at) and terms(text).size >= passage_length
}
