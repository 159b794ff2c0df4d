// Whether an instruction begins a piece of its own, or is only a line of the one that it's in.
part of find_boundaries

// A task's passage may have a title such as "Choose Your Friends".
fn Outline.is_title(self, at: Size, said: Instruction) -> Bool {
  @lines[at].look == :plain
    and said.is_task()
    and (@is_prose(at) or (@is_prose(at + 1) and not @lines[at + 1].is_plain_question))
    and not (ends_in_colon(@lines[at].text) or said.is_worded_as_task())
}

// Whether an instruction ends in a colon, names its questions or heads statements. A passage has no
// such line, though it may have commands of its own.
fn Outline.is_unmistakable(self, at: Size, said: Instruction) -> Bool {
  ends_in_colon(@lines[at].text)
    or not said.numbers.is_empty()
    or (@question_under(at) is some(first) and @heads_statements(at, first))
}

// Whether an instruction stands over a text with no heading, and isn't just that passage's first
// line, which may begin with a command too.
fn Outline.stands_over_text(self, at: Size, said: Instruction) -> Bool {
  (line, next) = (@lines[at].text, @lines[at + 1].text)
  first = @question_under(at) else return false
  if ends_in_colon(line) and @is_near(at, first) { return true }

  // Another instruction would end the task, and part its text from the questions.
  if not @lines[at].is_over_text { return false }
  if ends_in_colon(line) { return true }
  if not said.is_task() or terms(line).size >= passage_length { return false }
  is_wrapped = @continues_task(at + 1)
  if is_wrapped and ends_in_colon(next) { return true }
  is_likely = said.is_worded_as_task()
  if is_wrapped {
    is_likely and first_char(next) is not some('a'..='z')
  } else {
    is_likely or not said.text.contains(". ")
  }
}

// Whether an instruction is one, though it could be more of the lines above it.
fn Outline.parts_from_block(self, at: Size, said: Instruction, block: Block) -> Bool {
  line = @lines[at]
  first = @question_under(at) else return false
  is_likely = cues.sets_task(said.text) and first_char(line.text) is not some('a'..='z')
  match block.kind {
    :key => @heads_statements(at, first) or @is_question_after_key(first)
    :passage => (@lines[at + 1..first].all(it => it.look != :plain or it.instruction is not none)
        or @has_lines_of_its_own(at, said, first, block))
      and (@is_unmistakable(at, said) or (is_likely and line.is_after_blank))
      and (@heads_statements(at, first)
        or @lines[first].look == :plain
        or @begins_numbered(first, block) == :question)
    :question if @has_options_before(at, block) => @is_unmistakable(at, said)
      or is_likely
      or first_char(line.text) is some('A'..='Z')
      or @lines[at - 1].text.ends_with(".")
    :question => @is_unmistakable(at, said)
      and @lines[first].look == :numbered
      and (not @has_options(at)
        or (line.closes_question and (block.is_true_or_false or @heads_statements(at, first)))
        or (block.is_true_or_false
          and find_lettered(@words_from(at)) is none
          and @past_text(at, first) == first))
    else => not cues.is_explanation(@lines[block.top].text) or @is_unmistakable(at, said)
  }
}

// Whether a task under a passage has a short text of its own. "Write this down:" may be the
// passage's own words. A task above a second passage is taken for those too, since it would
// otherwise take the questions from the first.
fn Outline.has_lines_of_its_own(
  self,
  at: Size,
  said: Instruction,
  first: Size,
  passage: Block,
) -> Bool {
  if not said.is_worded_as_task() and not cues.speaks_of_exercise(said.text) { return false }
  for below in at + 1..first {
    if not @lines[below].is_text() or @is_prose(below) { return false }
  }

  said.is_task() and not is_only_heading(join(@words[@lines[passage.top].start..@lines[at].start]))
}

// A long task may have been wrapped.
fn Outline.continues_task(self, at: Size) -> Bool {
  (above, line) = (@lines[at - 1], @lines[at])
  is_finished = ends_in_colon(above.text) or last_char(above.text) is some('.' | ')' | '*')
  may_go_on =
    not cues.announces_text(above.text) or ends_in_colon(line.text) or asks_true_or_false(line.text)
  is_wrapped =
    (not @lines[at - 1].is_short() and may_go_on) or first_char(line.text) is some('a'..='z')
  is_wrapped and not (is_finished or line.is_after_blank or cues.gives_only_marks(line.text))
}
