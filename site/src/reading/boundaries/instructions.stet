// Which commands are instructions, with questions under them.
part of find_boundaries

// An instruction that has no text of its own is at most this many lines above its first question.
pub const max_lines_under_instruction = 6

// "Read the letter:" is an instruction, unless it's in another one's text.
fn Outline.spot_request(edit self, at: Size) {
  text = @lines[at].text
  if read_request(text) is some(said) and @instruction_over(at) is none {
    @lines[at].command = said
  } else if @lines[at].look == :passage_heading and only_reads_directions(text) {
    @lines[at].look = :heading
  }
}

// Marks a command that has questions under it. Whether it also begins a piece is left to
// `Outline.begins`, which knows the block that it's in.
fn Outline.spot_instruction(edit self, at: Size, repeats_number: Bool = false) {
  line = @lines[at]
  if line.look is :key | :answer or @lines.get(at + 1)?.look == :option { return }
  said = line.command else return
  first = @question_under(at) else return
  if not (said.keeps_text() or @is_near(at, first)) or @has_options_of_its_own(at, first) { return }
  is_instruction = match line.look {
    :numbered => cues.is_exam_heading(line.text) or @is_numbered_apart(at, first, repeats_number)
    :numbered_heading => not @asks_for_reading(at, line.text)
    :option => ends_in_colon(line.text) or @is_lettered_apart(at, said)

    // "Questions 1-2: Find each word in the passage" heads none.
    :passage_heading => first == at + 1 and not @asks_for_reading(at, said.text)
    else => true
  }

  if not is_instruction { return }
  if line.look is not :plain | :numbered_heading and not cues.is_exam_heading(line.text) {
    @lines[at].look = :heading
  }

  @lines[at].instruction = said
  @lines[at].is_over_text = @has_only_text_between(at, first)
  below = @past_text(at, first)

  // No question above could reach a list that's under a hint or a heading.
  end = min(@lines[below].start, @lines[at].start + @words_from(at).size)
  @lines[at].closes_question = @lines[below].look == :numbered
    and (asks_true_or_false(said.text) or find_options(@words[@lines[at].end - 1..end]) is none)
}

// The first line of the first question, if only headings and text come before it.
fn Outline.question_under(self, instruction: Size) -> Size? {
  for at in instruction + 1..@lines.size {
    line = @lines[at]
    if line.instruction is not none { continue }
    match line.look {
      :numbered => return at
      :plain if line.is_plain_question => return at
      :plain | :heading | :numbered_heading | :passage_heading => {}
      else => break
    }
  }

  none
}

// The line under an instruction, or its first question if that's numbered and only text comes
// first.
fn Outline.past_text(self, at: Size, first: Size) -> Size {
  is_past = first > at + 1
    and is_plain_number(@lines[first].label)
    and @lines[at].command?.keeps_text() == true
    and @has_only_text_between(at, first)
  if is_past { first } else { at + 1 }
}

fn Outline.has_only_text_between(self, instruction: Size, first: Size) -> Bool {
  for at in instruction + 1..first {
    line = @lines[at]
    if line.instruction is some(said) { return line.is_over_text and @is_title(at, said) }
    if not line.is_text() and line.look != :passage_heading { return false }
  }

  true
}

// Whether only headings and a few short lines come between an instruction and its first question.
fn Outline.is_near(self, instruction: Size, first: Size) -> Bool {
  if first - instruction > max_lines_under_instruction { return false }
  for at in instruction + 1..first {
    line = @lines[at]
    if line.instruction is not none or line.look is :heading | :numbered_heading { continue }
    if line.look != :plain or @is_prose(at) { return false }
  }

  true
}

// Whether a command is a question, since its own line has options. No option ends in a colon, so
// "Choose (> ، < ، =):" only names them.
fn Outline.has_options_of_its_own(self, at: Size, first: Size) -> Bool {
  if not @has_own_options(at) { return false }
  (text, below) = (@lines[at].text, @past_text(at, first))
  names_letters = cues.is_instruction(text) and cues.ends_by_naming_letters(without_label(text))
  names_signs = (ends_in_colon(text) and @lines[below].look != :plain)
    or (@heads_statements(at, below) and find_lettered(@words_from(at)) is none)
  not names_letters and not names_signs
}

// "B) Choose the synonym" may follow a question's options, but "b) Find a doctor" is one of them.
fn Outline.is_lettered_apart(self, at: Size, said: Instruction) -> Bool {
  if at == 0 or @lines[at - 1].look is :heading | :key | :answer { return true }
  var head = at - 1
  while head > 0 and (@lines[head].look == :option or @is_rest_of_option(head)) { head -= 1 }
  words = @words[@lines[head].start..@lines[at].end]
  position = labels.Lettering.lower.position_of(@lines[at].label?.symbol else "")
  is_in_turn = find_lettered(words) is some(starts) and position == starts.size - 1
  not is_in_turn and (cues.sets_task(said.text) or asks_true_or_false(said.text))
}

fn Outline.is_rest_of_option(self, at: Size) -> Bool {
  @lines[at].look == :plain and @lines[at - 1].look == :option and not @is_unnumbered_question(at)
}

// "2- Choose the opposite:" over "1. hot" is no question, as "2. Find x:" over "3. Why?" is.
fn Outline.is_numbered_apart(self, at: Size, first: Size, repeats_number: Bool) -> Bool {
  (own, next) = (@lines[at].label?.number() else 0, @lines[first].label?.number())
  (first == at + 1 or (first == @past_text(at, first) and not @has_options(at)))
    and next is some(number)
    and (repeats_number
      or (ends_in_colon(@lines[at].text)
        and number != own + 1
        and (number == 1 or @lines[at].label?.shape != @lines[first].label?.shape)))
    and (@has_any_options(first) or @heads_statements(at, first))
}

// "2- Choose the synonym:" is an instruction if the question just above it is question 2.
fn Outline.spot_repeated_number(edit self, at: Size) {
  if @lines[at].look != :numbered or @lines[at].command is none { return }
  above = @lines[..at].find_last_where(line => line.look == :numbered) else return
  if @repeats_number(at, above) { @spot_instruction(at, repeats_number: true) }
}

// Whether a line reads as an instruction, and has the number of the question at `above`.
fn Outline.repeats_number(self, at: Size, above: Size) -> Bool {
  line = @lines[at]
  @guesses.repeated_numbers
    and line.label?.number() == @lines[above].label?.number()
    and line.command is some(said)
    and (ends_in_colon(line.text)
      or (said.is_worded_as_task() and terms(said.text).size > 2 and not cues.is_asking(line.text)))
}
