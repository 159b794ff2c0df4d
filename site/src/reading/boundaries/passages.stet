// Which lines are still part of a passage, though they look like headings, answers or keys.
part of find_boundaries

// Unlabeled text is taken for a passage once it has this many words.
pub const passage_length = 25

// Whether a full line begins enough plain text for a passage.
fn Outline.is_prose(self, at: Size) -> Bool {
  end = @lines[at + 1..].first_where(line => line.look != :plain)?.start else @words.size
  text = join(@words[@lines[at].start..end].first_items(4 * passage_length))
  not @lines[at].is_short() and terms(text).size >= passage_length
}

// A heading may have two lines, such as "Passage 2" and "Read the text:".
fn Outline.continues_passage_heading(self, at: Size, block: Block) -> Bool {
  if block.kind != :passage or block.top != at - 1 { return false }
  (above, line) = (@lines[at - 1].text, @lines[at].text)
  if cues.has_ordinal_name(line) { return is_only_heading(above) }
  @lines[at - 1].is_short() and (cues.subheading_task(line) is none or is_only_heading(above))
}

// Whether a line is more of the passage that begins at `top`, though it quotes a verse or speaks of
// a solution.
fn Outline.is_aside(self, at: Size, top: Size) -> Bool {
  line = @lines.get(at) else return false
  match line.look {
    :passage_heading =>
      cues.introduces_verse(line.text) and (@lines[top].look != :plain or not line.is_after_blank)
    :answer => terms(cues.after_answer_heading(line.text) else "").size > 1
    :key if @lines[top].look is not :plain | :key and @is_title_of_text(at) => true
    :key => terms(line.text) is ["solution" | "solutions" | "الحل" | "الحلول"]
      and @lines.get(at + 1) is some(next)
      and next.look == :plain
      and not terms(next.text).is_empty()
      and (next.text.ends_with(".") or not @lines[at + 1].is_short())
      and read_key(next.text).is_empty()
      and not (@is_table(at + 1) or @is_unnumbered_question(at + 1))
    else => false
  }
}

// Whether a line such as "The Key" stands over text, and no entries come before the next question.
// "Answer:" with no text under it is a space for the student.
fn Outline.is_title_of_text(self, at: Size) -> Bool {
  if not @guesses.titles_like_keys { return false }
  next = @lines.get(at + 1) else return false
  if next.look is not :plain | :option | :numbered or terms(next.text).is_empty() { return false }

  for below in at..@lines.size {
    line = @lines[below]
    if @is_table(below) or cues.is_only_answers(line.text) { return false }
    if @is_question_or_statement(at, below) { return below > at + 1 }
    may_be_entry = match line.look {
      :plain => is_digit(first_char(line.text) else ' ')
      :numbered => @lines[below].is_short() or read_key(line.text).size > 1
      else => true
    }

    if may_be_entry and not read_key(line.text).is_empty() { return false }
  }

  false
}

// Whether a question begins at `at`, or a statement for which a line from `above` on asks true or
// false.
fn Outline.is_question_or_statement(self, above: Size, at: Size) -> Bool {
  line = @lines[at]
  if line.look != :numbered { return line.look == :plain and @is_unnumbered_question(at) }
  not @continues_key(at)
    or cues.is_asking(line.text)
    or has_blank(line.text)
    or @heads_statements(above, at)
}

// A passage may have a line that looks like a heading, such as "أولًا: الزراعة".
fn Outline.is_mid_passage(self, at: Size, block: Block) -> Bool {
  line = @lines[at]
  above = @lines[at - 1]
  if @is_bare_subheading(at, block) { return false }
  if cues.subheading_task(line.text) is not none { return is_only_heading(above.text) }
  is_subheading = cues.is_section_heading(line.text)
  if above.look == :passage_heading and (not is_subheading or is_only_heading(above.text)) {
    return true
  }

  if cues.is_instruction(line.text) or (is_subheading and @leads_to_questions(at)) { return false }
  not line.is_after_blank
    or @lines.get(at + 1)?.look is some(:plain | :heading)
    or @is_aside(at + 1, block.top)
}

// Whether this is only a section's name, between a passage's text and a question.
fn Outline.is_bare_subheading(self, at: Size, passage: Block) -> Bool {
  next = @lines.get(at + 1) else return false
  if not cues.is_bare_name(@lines[at].text) or @is_table(at + 1) { return false }
  if is_only_heading(join(@words[@lines[passage.top].start..@lines[at].start])) { return false }

  match next.look {
    :numbered => @begins_numbered(at + 1, passage) == :question
    :plain => @is_unnumbered_question(at + 1)
    else => false
  }
}

// Whether a subheading stands apart from a passage, with an instruction or a question under it.
fn Outline.leads_to_questions(self, at: Size) -> Bool {
  line = @lines[at]
  next = @lines.get(at + 1) else return false
  is_apart = line.is_after_blank and @lines[at - 1].look != :heading
  is_above_task = cues.is_instruction(next.text)
    or (cues.sets_task(next.text) and @lines[at + 1].is_short())
    or cues.subheading_task(next.text) is not none
  if is_above_task {
    is_apart or cues.is_section_name(line.text)
  } else {
    is_apart and @is_unnumbered_question(at + 1)
  }
}
