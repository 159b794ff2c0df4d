// Whether a line begins a question that has options, and which lines that question runs on to.
part of find_boundaries

// Looking no further than this for a question's options keeps a long essay quick to read.
const max_question_lines = 40

// The words that a question would have if it began at this line.
fn Outline.words_from(self, at: Size) -> [Word] {
  ahead = @lines[at + 1..].first_items(max_question_lines - 1)
  taken = ahead.find_where(line => {
    line.closes_question or (line.look is not :plain | :option and not line.may_be_quoted())
  }) else ahead.size

  @words[@lines[at].start..(@lines.get(at + 1 + taken)?.start else @words.size)]
}

// Whether a question that began at this line would have options.
fn Outline.has_options(self, at: Size) -> Bool { find_options(@words_from(at)) is not none }

// Whether options are on this very line.
fn Outline.has_own_options(self, at: Size) -> Bool {
  find_options(@words[@lines[at].start..@lines[at].end]) is not none
}

// Whether it has options, counting numbered lines under it that may turn out to be some.
fn Outline.has_any_options(self, at: Size) -> Bool {
  has_list = @lines.get(at + 1) is some(next)
    and next.look == :numbered
    and next.label?.number() == 1
    and next.label?.shape != @lines[at].label?.shape
  has_list or @has_options(at)
}

// Whether a block has options in its lines above `at`.
fn Outline.has_options_before(self, at: Size, block: Block) -> Bool {
  find_options(@words[@lines[block.top].start..@lines[at].start]) is not none
}

// A key's row may have "a) 8" and "b) 7" too, but with an entry's number between them.
fn Outline.has_stem_and_options(self, at: Size) -> Bool {
  words = @words[@lines[at].start..@lines[at].end]
  starts = find_lettered(words) else return false
  not without_label(join(words[..starts[0]])).is_empty()
    and read_key(join(words[starts[0]..=starts[starts.size - 1]])).is_empty()
}

// The text from each of these words up to the next.
fn texts_from(starts: [Size], words: [Word]) -> List<Text> {
  List.filled_by(starts.size, at => join(words[starts[at]..(starts.get(at + 1) else words.size)]))
}

// Whether the line reads as a question, with no number to say so.
fn Outline.is_unnumbered_question(self, at: Size) -> Bool {
  if @asks_for_sign(at) { return true }
  line = @lines[at]
  if @lines.get(at + 1) is some(next) and next.look == :option {
    return labels.Lettering.lower.position_of(next.label?.symbol else "") == 0
  }

  if cues.is_asking(line.text) { return @has_own_options(at) }
  @lines.get(at + 1)?.look == :answer and @has_stem_and_options(at)
}

fn Outline.spot_plain_question(edit self, at: Size) {
  @lines[at].is_plain_question = @lines[at].look == :plain and @is_unnumbered_question(at)
}

// Lines numbered "(1)", "(2)" under a question numbered "7." are its options. If lettered options
// come after the last of them, they're statements in the question instead.
fn Outline.spot_numbered_list(edit self, question: Size) {
  head = copy @lines[question]
  if head.look != :numbered or cues.is_instruction(head.text) { return }
  if head.instruction is not none and @heads_statements(question, question + 1) { return }
  if cues.is_passage_heading(head.text) or @has_own_options(question) { return }
  if @heads_numbered_questions(question) or @is_heading_in_key(question) { return }
  if @is_paragraph_over_statements(question) { return }
  for at in question + 1..@lines.size {
    label = copy (@lines[at].label else return)
    is_next = label.number() == at - question and label.shape != head.label?.shape
    if @lines[at].look != :numbered or not is_next or cues.is_exam_heading(@lines[at].text) {
      return
    }

    if label.shape != @lines[question + 1].label?.shape and @repeats_number(at, question) { return }
    if find_lettered(@words_from(at)) is not none {
      if at == question + 1 { return }
      for statement in question + 1..=at { @lines[statement].look = :plain }
      return
    }

    @lines[at].look = :option
  }
}

fn Outline.continues_question(self, at: Size, block: Block) -> Bool {
  if at - block.top >= max_question_lines { return false }
  line = @lines[at]
  so_far = @words[@lines[block.top].start..line.start]
  last_option = find_options(so_far)?.starts.last()
  if last_option is none and @lines[block.top..at].all(it => it.look != :option) {
    is_next_line = line.look == :plain and not line.is_after_blank
    if block.is_true_or_false { return @continues_statement(at, join(so_far), is_next_line) }
    return @has_options(at) or is_next_line
  }

  if line.look != :plain or @is_unnumbered_question(at) { return false }
  if @lines.get(at + 1)?.look == :option or @is_list_under_blank(at, block) { return true }
  is_wrapped =
    so_far.size - (last_option else 0) >= full_line or first_char(line.text) is some('a'..='z')
  is_wrapped and not line.is_after_blank and not @is_prose(at)
}

// Whether a line is a question's options in brackets, under a dialogue between "A:" and "B:".
fn Outline.is_list_under_blank(self, at: Size, question: Block) -> Bool {
  (start, line) = (@lines[question.top].start, @lines[at])
  if not @guesses.lists_under_dialogues or not line.text.starts_with("(") { return false }
  all = @words[start..line.end]
  words = all[..(find_inline_answer(all) else all.size)]
  seeming = find_lettered(words) else return false
  find_list_after_blank(words, seeming)?.starts.first() == line.start - start
}
