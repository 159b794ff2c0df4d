// Keys and answer lines, which may look like each other, or like the questions above them.
part of find_boundaries

// "الإجابة (أ)" heads the key of paper أ if a first entry is under it.
fn Outline.spot_lettered_key(edit self, at: Size) {
  if @lines[at].look != :answer or @lines[at].text.has(':') { return }
  is_above_entry = @lines.get(at + 1) is some(next)
    and next.look == :numbered
    and next.label?.number() == 1
    and not @has_options(at + 1)
  if is_above_entry { @lines[at].look = :key }
}

// "Answer: 2a" is no entry of a key if "2a" is an option of the question above it, or if that isn't
// question 2. An entry for another question has punctuation, as "2-a" does.
fn Outline.spot_answer(edit self, at: Size) {
  if @lines[at].look != :key { return }
  said = cues.after_answer_heading(@lines[at].text) else return
  answer = terms(said)
  for above in reverse max(Int(at) - max_question_lines, 0)..at {
    if @lines[above].look is not :numbered | :plain { continue }
    words = @words_from(above)
    options = find_options(words) else continue
    texts = texts_from(options.starts, words[..(options.rest else words.size)])
    is_option = texts.any(text => terms(without_label(text)) == answer)
    is_stray = answer is [number, _]
      and read_label(said) is none
      and read_number(number) != @lines[above].label?.number()
    if is_option or is_stray { @lines[at].look = :answer }
    return
  }
}

fn Outline.is_table(self, at: Size) -> Bool {
  cues.is_number_row(@lines[at].text)
    and cues.is_letter_row(@lines.get(at + 1)?.text else "")
    and not @asks_for_sign(at)
}

fn Outline.continues_key(self, at: Size) -> Bool {
  line = @lines[at]
  match line.look {
    :key | :answer | :option => true
    :passage_heading =>
      (@lines.get(at + 1)?.look == :key and not @is_title_of_text(at + 1)) or @names_part_of_key(at)
    :numbered_heading => @numbered_under(at) is some(first)
      and @lines[at + 1..first].all(
        between => between.look != :plain or between.instruction is not none
      )
      and not (@heads_statements(at, first) or @is_question_after_key(first))
    :numbered => {
      is_row =
        read_key(line.text).size >= 2 and not (cues.is_asking(line.text) or has_blank(line.text))
      if cues.is_exam_heading(line.text) and cues.is_passage_heading(line.text) {
        return is_row or @lines.get(at + 1)?.look is some(:key | :numbered)
      }

      if @is_sum(at) { return false }
      is_row or read_label(line.label?.rest else "") is not none or not @has_options(at)
    }
    :heading | :plain => {
      if @is_prose(at) or @is_unnumbered_question(at) { return false }
      cues.is_letter_row(line.text)
        or @lines[at..].first_items(2).any(near => near.text.char_list().any(is_digit))
    }
  }
}

// "النص الأول:" may head that passage's entries, on its own line or the next.
fn Outline.names_part_of_key(self, at: Size) -> Bool {
  line = @lines[at]
  if not cues.has_ordinal_name(line.text) or @is_prose(at) { return false }
  if not read_key(line.text).is_empty() or (at + 1 < @lines.size and @is_table(at + 1)) {
    return true
  }

  @lines.get(at + 1)?.look == :numbered and @continues_key(at + 1)
}

// A key may repeat "Question 2:" above that section's entries.
fn Outline.is_heading_in_key(self, at: Size) -> Bool {
  line = @lines[at]
  if @lines.get(at + 1)?.label?.number() != 1 or cues.has_question_mark(line.text) { return false }
  said = cues.after_numbered_name(line.text) else return false
  key = @lines[..at].find_last_where(above => above.look is :key | :option | :passage_heading)
    else return false
  is_title = cues.is_trailer(said) or (terms(said).size <= 2 and not cues.is_asking(said))
  @lines[key].look == :key and @lines[..key].any(above => {
    above.label?.number() == line.label?.number()
      and (is_title or above.text.contains(said))
      and (above.look == :numbered_heading or cues.is_exam_heading(above.text))
  })
}

// A key may repeat the tasks above its entries. "2. a) red b) dog" is a question with no words.
fn Outline.is_question_after_key(self, at: Size) -> Bool {
  not @continues_key(at)
    or (read_key(@lines[at].text).size < 2 and find_lettered(@words_from(at)) is not none)
}
