// A worksheet's lines, each with what it looks like among its neighbors.
part of find_boundaries

// What a line looks like, before it's known what surrounds it.
type Look = key | answer | passage_heading | heading | numbered_heading | numbered | option | plain

data Line {
  start: Size,
  end: Size,
  text: Text,
  label: Label?,
  look: Look,
  is_after_blank: Bool,
  // What it says, if it begins with a command.
  command: Instruction?,
  // The same, if it has questions under it too.
  instruction: Instruction? = none,
  // It's an instruction with a numbered line next, or after its text, so its brackets are no
  // earlier question's.
  closes_question: Bool = false,
  // It's a plain line that reads as a question. This and the next are kept here, or each command in
  // a long essay would work them out again.
  is_plain_question: Bool = false,
  // It's an instruction with nothing but text between it and its first question.
  is_over_text: Bool = false,
}

// A question's own words may quote "النص الأول:" and "النص الثاني:".
fn Line.may_be_quoted(self) -> Bool { @look == :passage_heading and cues.has_ordinal_name(@text) }

// Whether it would be more of a task that's above it.
fn Line.is_text(self) -> Bool {
  @instruction is none and (@look == :plain or cues.is_explanation(@text))
}

// A line of this many words may have been wrapped.
pub const full_line = 8

fn Outline.is_short(self, at: Size) -> Bool { terms(@lines[at].text).size < full_line }

type Outline { words: [Word], lines: List<Line>, guesses: Guesses }

fn Outline.new(words: [Word], guesses: Guesses) -> Outline {
  var outline = Outline { words, lines: [], guesses }
  for span in with_answers_joined(lines_of(words), words) {
    text = join(words[span.start..span.end])
    is_after_blank = words[span.start].gap == :paragraph
    label = read_label(after_tick(text) else after_cross(text) else text)
    is_plain = not guesses.referring_headings and cues.only_refers_to_text(text)
    look = if is_plain { Look.plain } else { look_of(text, label, is_after_blank) }
    command = read_instruction(text)
    outline.lines.push(Line {
      start: span.start,
      end: span.end,
      text,
      label,
      look,
      is_after_blank,
      command,
    })
  }

  for at in 0..outline.lines.size { outline.spot_sign_question(at) }
  for at in 0..outline.lines.size {
    outline.spot_text(at)
    if guesses.requests_to_read { outline.spot_request(at) }
  }

  for at in reverse 0..outline.lines.size { outline.spot_subheading(at) }
  for at in reverse 0..outline.lines.size {
    outline.spot_numbered_heading(at)
    outline.spot_instruction(at)
    outline.lines[at].is_plain_question =
      outline.lines[at].look == :plain and outline.is_unnumbered_question(at)
  }

  outline.spot_true_or_false_keys()
  for at in 0..outline.lines.size { outline.spot_numbered_list(at) }
  for at in 0..outline.lines.size { outline.spot_repeated_number(at) }
  for at in 0..outline.lines.size { outline.spot_lettered_key(at) }
  for at in 0..outline.lines.size { outline.spot_answer(at) }
  outline
}

fn look_of(text: Str, label: Label?, is_after_blank: Bool) -> Look {
  if cues.is_key_heading(text) or cues.is_key_row(text) { return :key }
  if cues.is_answer_line(text) { return :answer }
  if cues.is_explanation(text) { return :heading }
  if label?.number() is not none or cues.is_exam_heading(text) { return :numbered }

  // Exams letter their sections too, as in "B) Read the following:".
  may_be_heading = label is none or is_after_blank or text.ends_with(":")
  if may_be_heading and cues.is_passage_heading(text) { return :passage_heading }
  if may_be_heading and (cues.is_section_heading(text) or cues.is_instruction(text)) {
    return :heading
  }

  if label is none { :plain } else { :option }
}
