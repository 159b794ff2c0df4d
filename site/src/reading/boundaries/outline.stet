// A worksheet's lines, each with what it looks like among its neighbors.
part of find_boundaries

// What a line looks like. It's first judged alone, and then among its neighbors.
type Look = key | answer | passage_heading | heading | numbered_heading | numbered | option | plain

data Line {
  start: Size,
  end: Size,
  text: Text,
  label: Label?,
  look: Look,
  is_after_blank: Bool,
  // What it says, if it begins with a command.
  command: Instruction?,
  // Its command, if that has questions under it.
  instruction: Instruction? = none,
  // It's an instruction with a numbered line next, or after its text, so its brackets are no
  // earlier question's.
  closes_question: Bool = false,
  // It's a plain line that reads as a question. Each command in a long essay would ask that again.
  is_plain_question: Bool = false,
  // It's an instruction with nothing but text between it and its first question. That's slow to
  // work out in a long essay.
  is_over_text: Bool = false,
}

fn Line.new(span: Span, words: [Word], guesses: Guesses) -> Line {
  text = join(words[span.start..span.end])
  is_after_blank = words[span.start].gap == :paragraph
  label = read_label(after_tick(text) else after_cross(text) else text)
  is_plain = not guesses.referring_headings and cues.only_refers_to_text(text)
  look = if is_plain { Look.plain } else { look_of(text, label, is_after_blank) }
  command = read_instruction(text)
  Line { start: span.start, end: span.end, text, label, look, is_after_blank, command }
}

fn look_of(text: Str, label: Label?, is_after_blank: Bool) -> Look {
  if cues.is_key_heading(text) or cues.is_key_row(text) { return :key }
  if cues.is_answer_line(text) { return :answer }
  if cues.is_explanation(text) { return :heading }
  if label?.number() is not none or cues.is_exam_heading(text) { return :numbered }

  // Exams letter their sections too, as in "B) Read the following:".
  may_be_heading = label is none or is_after_blank or text.ends_with(":")
  if may_be_heading and cues.is_passage_heading(text) { return :passage_heading }
  if may_be_heading and (cues.is_section_heading(text) or cues.is_instruction(text)) {
    return :heading
  }

  if label is none { :plain } else { :option }
}

// A question's own words may quote "النص الأول:" and "النص الثاني:".
fn Line.may_be_quoted(self) -> Bool { @look == :passage_heading and cues.has_ordinal_name(@text) }

// Whether it would be more of a task that's above it.
fn Line.is_text(self) -> Bool {
  @instruction is none and (@look == :plain or cues.is_explanation(@text))
}

// A line of this many words may have been wrapped.
pub const full_line = 8

fn Line.is_short(self) -> Bool { terms(@text).size < full_line }

type Outline { words: [Word], lines: List<Line>, guesses: Guesses }

// Each line is first judged alone, and each pass then corrects some of those looks. A pass goes up
// if it needs its own verdict on the lines below, and otherwise down.
fn Outline.new(words: [Word], guesses: Guesses) -> Outline {
  lines = with_answers_joined(lines_of(words), words).map(span => Line(span, words, guesses))
  size = lines.size
  var outline = Outline { words, lines, guesses }

  // A key ends the later searches for an instruction or a question, so false keys are found first.
  for at in 0..size { outline.spot_sign_question(at) }

  // An instruction has to reach its questions across its text, so that's made plain before it's
  // looked for. A line is in that text only if those above it are, and "Read the letter:" both
  // depends on the text above it and begins one.
  for at in 0..size {
    outline.spot_text(at)
    if guesses.requests_to_read { outline.spot_request(at) }
  }

  // A subheading may stand over another. The next pass looks past them for a first question.
  for at in reverse 0..size { outline.spot_subheading(at) }

  // Each of these depends on the headings, instructions and questions under it.
  for at in reverse 0..size {
    outline.spot_numbered_heading(at)
    outline.spot_instruction(at)
    outline.spot_plain_question(at)
  }

  // This needs the instructions, and keeps the next pass from taking "1-T" for an option.
  outline.spot_true_or_false_keys()

  // Numbered lines under a heading or an instruction are its questions, so those have to be known.
  for at in 0..size { outline.spot_numbered_list(at) }

  // The last three look at a question's number or options, so they wait until numbered options
  // have been told from questions. Answer lines come after lettered keys, which would otherwise
  // make a key again of a line that was just found not to be one.
  for at in 0..size { outline.spot_repeated_number(at) }
  for at in 0..size { outline.spot_lettered_key(at) }
  for at in 0..size { outline.spot_answer(at) }
  outline
}
