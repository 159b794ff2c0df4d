// Gathers all that the tutor says of a question's answer: in the key, on an answer line or by a
// tick.
import ../bank/question { Clue, Source }
import ./cues
import ./drafts { Draft }
import ./key { Entry }
import ./matching { is_left_blank, signed_meanings }

spec fn means_only(answer: Str, may_be_negative: Bool, draft: Draft, option: Size?) -> Bool {
  every meant in signed_meanings(answer, may_be_negative, draft) { meant == option }
}

spec fn is_filled_in(line: Str, draft: Draft) -> Bool { not is_left_blank(answer_on(line), draft) }

spec fn key_agrees(draft: Draft, entries: [Entry], option: Size?) -> Bool {
  every entry in entries {
    means_only(entry.answer, entry.may_be_negative, draft, option)
  }
}

spec fn lines_agree(draft: Draft, lines: [Text], option: Size?) -> Bool {
  every line in lines {
    if is_filled_in(line, draft) {
      means_only(answer_on(line), may_have_minus(line), draft, option)
    }
  }
}

// No entry of the key, answer line or tick could mean anything but this option.
pub spec fn tutor_agrees(draft: Draft, entries: [Entry], option: Size?) -> Bool {
  key_agrees(draft, entries, option)
    and lines_agree(draft, draft.answer_lines, option)
    and every ticked in draft.ticked { some(ticked) == option }
}

pub spec fn tutor_answers(draft: Draft, entries: [Entry]) -> Bool {
  entries.size > 0
    or draft.ticked.size > 0
    or any line in draft.answer_lines { is_filled_in(line, draft) }
}

spec fn all_name(clues: [Clue], option: Size?) -> Bool {
  every clue in clues { clue.option == option }
}

pub fn tutors_clues(draft: Draft, entries: [Entry]) -> List<Clue> {
  // No answer is left out, and none is made up.
  claim (result.size > 0) == tutor_answers(draft, entries)
  claim every option: Size? {
    all_name(result, option) == tutor_agrees(draft, entries, option)
  }

  var clues = List<Clue>()
  for at, entry in entries {
    invariant (clues.size > 0) == (at > 0)
    invariant every option: Size? {
      all_name(clues, option) == key_agrees(draft, entries[..at], option)
    }

    add_clues(edit clues, :key, entry.answer, entry.may_be_negative, draft)
  }

  spec from_key = clues
  for at, line in draft.answer_lines {
    spec done = draft.answer_lines[..at]

    invariant (clues.size > 0) == (entries.size > 0 or any it in done { is_filled_in(it, draft) })
    invariant every option: Size? {
      all_name(clues, option) == (all_name(from_key, option) and lines_agree(draft, done, option))
    }

    answer = answer_on(line)
    if not is_left_blank(answer, draft) {
      add_clues(edit clues, :answer_line, answer, may_have_minus(line), draft)
    }
  }

  clues + draft.ticked.map(option => Clue { source: :tick, quote: draft.symbols[option], option })
}

fn add_clues(
  edit clues: List<Clue>,
  source: Source,
  answer: Str,
  may_be_negative: Bool,
  draft: Draft,
) {
  claim clues.size > 0
  claim every option: Size? {
    all_name(clues, option)
      == (all_name(old clues, option) and means_only(answer, may_be_negative, draft, option))
  }

  meant = signed_meanings(answer, may_be_negative, draft)
  quote = if may_be_negative { "-{answer}" } else { Text(answer) }
  for at, option in meant {
    invariant every named: Size? {
      all_name(clues, named)
        == (all_name(old clues, named) and every it in meant[..at] { it == named })
    }

    clues.push_unique(Clue { source, quote, option })
  }
}

// The editor may have marked a line that has another heading, or none.
fn answer_on(line: Str) -> Str {
  said = cues.after_answer_heading(line) else (line.cut(':').1 else line).trim()
  cues.without_explanation(if line.starts_with("[") { said.trim_suffix("]") } else { said })
}

fn may_have_minus(line: Str) -> Bool {
  cues.after_answer_heading(line) is some(said) and cues.may_be_minus(line.trim_suffix(said), said)
}
