// Questions of only numbers and signs, whose lines look like those of a key.
part of find_boundaries

// "1. ½ ☐ ¼ a) <" and "1. a × 2b =" have the terms of a key's row, but options are under them.
fn Outline.spot_sign_question(edit self, at: Size) {
  if @lines[at].look != :key or not cues.is_key_row(@lines[at].text) { return }

  // The statement "2. a = 3 (F)" has the terms of a key's row too.
  words = statements.cut_marks(@lines[at].text).0
  is_statement = words != @lines[at].text and statements.has_formula(words)
  if @asks_for_sign(at) or @is_formula_above_options(at) or is_statement {
    @lines[at].look = if @lines[at].label is none { :plain } else { :numbered }
  }
}

// Whether a question begins here whose options are only signs, and begin on this line or the next.
// Its blank may be a box, and its options may be dashes and slashes, such as a table has.
fn Outline.asks_for_sign(self, at: Size) -> Bool {
  line = @lines[at]
  if not cues.is_asking(line.text) and not line.text.char_list().any(is_sign) { return false }
  end = @lines[at + 1..].first_where(below => below.look != :option)?.start else @words.size
  block = @words[line.start..end]
  words = block[..(find_inline_answer(block) else block.size)]
  starts = find_lettered(words) else return false
  not without_label(join(words[..starts[0]])).is_empty()
    and drafts.are_signs(texts_from(starts, words))
}

fn Outline.is_formula_above_options(self, at: Size) -> Bool {
  line = @lines[at]
  line.text.char_list().any(is_sign)
    and find_lettered(@words_from(at))?.first() == line.end - line.start
}

// A question such as "2. 5 - 3 = ......" reads as entries of a key too, so its options decide.
fn Outline.is_sum(self, at: Size) -> Bool {
  if @asks_for_sign(at) or @is_formula_above_options(at) or @has_stem_and_options(at) {
    return true
  }

  line = @lines[at]
  begins_with_letter = cut_letter(line.label?.rest.trim_prefix("(") else "") is not none
  if begins_with_letter or not @is_unnumbered_question(at) or @is_table(at) { return false }

  // Numbered lines under a key's row may be its next section.
  find_lettered(@words_from(at)) is not none or (cues.is_asking(line.text) and @has_options(at))
}
