// Statements to mark true or false, which are questions though they have no options.
part of find_boundaries

// Whether these lines ask for true or false, and the one at `first` is a statement, and no answer.
fn Outline.heads_statements(self, at: Size, first: Size) -> Bool {
  line = @lines.get(first) else return false
  said = line.label?.rest else return false
  line.look == :numbered
    and @lines[at..first].any(above => asks_true_or_false(above.text))
    and not cues.is_exam_heading(line.text)
    and not statements.begins_with_answer(said)
}

fn Outline.is_paragraph_over_statements(self, at: Size) -> Bool {
  terms(@lines[at].text).size >= passage_length
    and @lines[..at].find_last_where(line => line.instruction is not none) is some(task)
    and @heads_statements(task, at + 1)
}

// A statement has no options to end it, so "Good luck" or the next task would run on from it.
fn Outline.continues_statement(self, at: Size, so_far: Str, is_next_line: Bool) -> Bool {
  text = @lines[at].text
  (words, _) = statements.cut_marks(text)
  if words.is_empty() or statements.is_answer(text) { return true }
  if statements.cut_marks(so_far).0 != so_far { return false }
  if @has_options(at) { return true }
  is_wrapped = not so_far.ends_with(".")
    and (not @lines[at - 1].is_short() or first_char(text) is some('a'..='z'))
  is_sentence = text.ends_with(".") and @lines[at].instruction is none
  is_next_line and (words != text or is_wrapped or is_sentence)
}

// Below a task that asks for true or false, "1-T 2-F" is a key even without a heading.
fn Outline.spot_true_or_false_keys(edit self) {
  task = @lines.find_where(line => line.instruction is some(it) and asks_true_or_false(it.text))
  for at in (task else return) + 1..@lines.size {
    text = copy @lines[at].text
    if statements.table_row(text, @lines.get(at + 1)?.text else "") is not none {
      for row in at..=at + 1 { @lines[row].look = :key }
    }

    (opening, row) = cut_while(text, char => not is_digit(char))
    is_headed = terms(opening).is_empty() or cues.names_answers(opening)
    if is_headed and statements.is_key_row(row) and not @is_choice(at) { @lines[at].look = :key }
  }
}

// "1) True" and "2) False" directly under a question are its options.
fn Outline.is_choice(self, at: Size) -> Bool {
  first = if @lines[at].label?.number() == 2 { at - 1 } else { at }
  list = @lines[first..].first_items(2).map(line => copy line.text)
  said =
    terms(if @lines[first].label?.rest.words().list().size == 1 { list.join(" ") } else { list[0] })
  @lines.get(Int(first) - 1)?.look == :numbered
    and said is ["1", one, "2", other]
    and [one, other].map(word => statements.option_for(word)) == [0, 1]
    and one.char_count() > 1
    and (@lines.get(first + 2)?.label?.number() != 3
      or @lines[first + 2].label?.shape != @lines[first].label?.shape)
}
