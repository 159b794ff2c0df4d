// The text under an instruction, whose lines may look like anything else.
part of find_boundaries

// The text under a task may have lines that look like a question, an option, an answer or a key.
fn Outline.spot_text(edit self, at: Size) {
  line = @lines[at]
  if line.look == :option and @dialogue_end(at) is some(end) and @instruction_over(at) is not none {
    for edit speech in @lines[at..end] { speech.look = :plain }
    return
  }

  may_be_text = match line.look {
    :numbered => @is_data_row(at)
    :option => begins_with_initial(line)
    :answer => true
    :key => @is_aside(at, at) or (@is_to_be_read(at) and @is_title_of_text(at))
    else => false
  }

  task = (if may_be_text { @instruction_over(at) } else { none }) else return
  above = @lines[task + 1..at]
  is_text = line.look != :answer
    or above.any(it => cues.is_example(it.text))
    or (not above.is_empty() and cues.tells_of_solution(line.text))
    or (@is_aside(at, task)
      and (above.any(it => it.look == :passage_heading) or @is_prose(task + 1)))
  may_be_question = line.look != :numbered
    and (find_lettered(@words_from(task)) is not none
      or (@has_own_options(task)
        and not ends_in_colon(@lines[task].text)
        and not asks_true_or_false(@lines[task].text)))
  if is_text and not may_be_question { @lines[at].look = :plain }
}

// The task or the instruction to read that's above a line, with only text between them.
fn Outline.instruction_over(self, at: Size) -> Size? {
  for above in reverse 0..at {
    line = @lines[above]
    if line.look == :numbered and is_plain_number(line.label) { break }
    if line.command is some(said) {
      return if said.keeps_text() { above } else { none }
    }

    if not line.is_text() and line.look != :passage_heading { break }
  }

  none
}

// Whether a line is under an instruction to read, or in a task's passage that has a heading.
fn Outline.is_to_be_read(self, at: Size) -> Bool {
  above = @instruction_over(at) else return false
  @lines[above..at].any(
    line => line.command?.asks_to_read() == true or line.look == :passage_heading
  )
}

// "3 - 5 - 7 - 9" isn't question 3, unless it has options or question 4 is next.
fn Outline.is_data_row(self, at: Size) -> Bool {
  line = @lines[at]
  (some(label), some(own)) = (line.label, line.label?.number()) else return false
  label.rest.contains(label.shape)
    and terms(line.text).all(term => cues.is_number(term))
    and not (cues.is_asking(line.text) or statements.has_formula(line.text) or @has_options(at))
    and @lines.get(at + 1) is some(next)
    and not (next.label?.number() == own + 1 and next.label?.shape == label.shape)
    and next.look != :answer
}

// "د. أحمد" or "E. coli". A first letter may be all that's left of a question's options.
fn begins_with_initial(line: Line) -> Bool {
  line.label is some(label)
    and label.shape is "." | "/"
    and labels.Lettering.lower.position_of(label.symbol) != 0
}

// Where a talk between "A:" and "B:" ends, above a numbered question. Options don't take turns, or
// ask.
fn Outline.dialogue_end(self, at: Size) -> Size? {
  if not is_speech(@lines[at]) { return none }
  end = at + try @lines[at..].find_where(line => not is_speech(line))
  turns = @lines[at..end]
  is_talk = turns.size > 2 or turns.any(line => cues.has_question_mark(line.text))
  next = end + try @lines[end..].find_where(line => line.look != :plain)
  if is_talk and is_plain_number(@lines[next].label) { end } else { none }
}

fn is_speech(line: Line) -> Bool {
  line.look == :option
    and line.label is some(label)
    and label.shape == ":"
    and labels.Lettering.lower.position_of(label.symbol) is some(0 | 1)
}
