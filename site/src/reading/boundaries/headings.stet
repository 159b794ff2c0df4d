// The headings of sections. An exam's, such as "Question Two:", may be a question or head a
// passage.
part of find_boundaries

// "أولًا: أكمل ما يأتي." is a subheading if questions follow it, though it looks like a sentence.
fn Outline.spot_subheading(edit self, at: Size) {
  if @lines[at].look is not :plain | :option { return }
  task = cues.subheading_task(@lines[at].label?.rest else @lines[at].text) else return
  if @is_unnumbered_question(at) and not cues.ends_by_naming_letters(task) { return }
  is_above_questions = @lines.get(at + 1) is some(next)
    and (next.look is :numbered | :heading or @is_unnumbered_question(at + 1))
  if is_above_questions or cues.is_instruction(task) { @lines[at].look = :heading }
}

// "Question 2: Choose the opposite:" heads a section if the numbered lines under it are questions,
// and not its own options.
fn Outline.spot_numbered_heading(edit self, at: Size) {
  if @lines[at].look is :key | :answer { return }
  if not may_head_section(@lines[at].text, @lines.get(at + 1)?.text else "") { return }
  first = @numbered_under(at) else return
  if not is_plain_number(@lines[first].label) or @has_options_of_its_own(at, first) { return }
  is_question = @has_any_options(first)
    or @heads_statements(at, first)
    or (cues.is_asking(@lines[first].text)
      and first + 1 < @lines.size
      and @has_own_options(first + 1))
  has_passage = @lines[at..first - 1].any(line => cues.is_passage_heading(line.text))
  if is_question or has_passage { @lines[at].look = :numbered_heading }
}

// The next numbered line, unless options or answers come first.
fn Outline.numbered_under(self, heading: Size) -> Size? {
  for at in heading + 1..@lines.size {
    match @lines[at].look {
      :numbered => return at
      :option | :answer | :key | :numbered_heading => break
      :plain if @lines[at].instruction is none and @is_unnumbered_question(at) => break
      else => {}
    }
  }

  none
}

fn Outline.begins_exam_heading(self, at: Size, asked: Str) -> Kind {
  line = @lines[at]
  block = @words_from(at)
  if @is_read_and_choose(at, asked) and not @has_own_options(at) { return :note }
  is_passage = @asks_for_reading(at, line.text)
  if line.instruction is not none and @is_above_numbered(at) and not is_passage { return :note }
  if cues.ends_by_naming_letters(asked) {
    if is_passage { return :passage }
    if cues.is_instruction(asked) { return :note }
  }

  // A passage has brackets and numbered lines of its own.
  may_be_prose = is_passage and (asked.has(':') or not @has_own_options(at))
  starts = if may_be_prose { find_lettered(block) } else { find_options(block)?.starts }
  if starts?.first() is some(first) and first <= line.end - line.start { return :question }
  if is_passage { return :passage }
  if starts is not none {
    return if @runs_on_to_options(at, asked) { :question } else { :note }
  }

  // A question whose options weren't found is held back, where the editor will see it.
  if cues.has_question_mark(asked) and not @heads_numbered_questions(at) {
    :question
  } else {
    :note
  }
}

// Whether this is an exam's heading whose numbered lines are questions, and not its own options.
fn Outline.heads_numbered_questions(self, heading: Size) -> Bool {
  asked = cues.after_exam_heading(@lines[heading].text) else return false
  if cues.is_trailer(asked) { return true }
  for at in heading + 1..@lines.size {
    line = @lines[at]
    if line.label?.number() != at - heading or cues.is_exam_heading(line.text) { break }
    if @has_own_options(at) { return true }
    if cues.has_question_mark(asked) { continue }
    has_list = @lines.get(at + 1) is some(next) and next.label?.number() == 1 and next.look != :key
    if cues.is_asking(line.text) or @has_options(at) or has_list { return true }
  }

  false
}

// Whether an exam's heading stands over a numbered question. The text between the two may have
// brackets, which are the heading's own options if it's question 1 and the numbered line is the
// only question 2.
fn Outline.is_above_numbered(self, heading: Size) -> Bool {
  below = @past_text(heading, @question_under(heading) else heading + 1)
  if @lines[below].look != :numbered { return false }
  own = @lines[heading].label?.number()
  below == heading + 1
    or @lines[below].label?.number() != own.map(number => number + 1)
    or @lines[..heading].any(line => is_plain_number(line.label) and line.label?.number() == own)
}

// Whether an exam's heading is only the first line of one question's words.
fn Outline.runs_on_to_options(self, heading: Size, asked: Str) -> Bool {
  is_instruction = cues.is_instruction(asked) and cues.is_trailer(asked.cut(':').1 else "")
  if is_instruction or @lines[heading].label is none or @is_prose(heading + 1) { return false }
  var questions = 0
  for at in heading + 1..@lines.size {
    if @lines[at].look is not :plain | :option { break }
    if @lines[at].look == :plain and @is_unnumbered_question(at) { questions += 1 }
  }

  questions <= 1
}

fn Outline.heads_passage(self, numbered_heading: Size) -> Bool {
  asked = cues.passage_heading(@lines[numbered_heading].text) else return false
  @asks_for_reading(numbered_heading, asked) and not @is_read_and_choose(numbered_heading, asked)
}

// "Read the following and mark true or false:" asks for only the statements under it to be read.
fn Outline.asks_for_reading(self, at: Size, heading: Str) -> Bool {
  cues.is_passage_heading(heading)
    and (cues.mentions_passage(heading) or not @heads_statements(at, at + 1))
}

// Whether a heading asks for only the questions under it to be read.
fn Outline.is_read_and_choose(self, at: Size, asked: Str) -> Bool {
  below = if @lines.get(at + 1)?.look == :heading { at + 2 } else { at + 1 }
  @lines.get(below)?.look == :numbered and @has_options(below) and cues.is_read_and_choose(asked)
}
