// The one way into the bank. Papers and exports take only Questions, and only `admit` makes one.
import ../text/labels { Lettering }
import ../text/script { Direction, question_direction, with_usual_letters, with_western_digits }
import ./references { refers_to_others }

pub type Source = key | answer_line | tick | editor

// One thing that's said about a question's answer. `option` is none if it fits no option.
pub data Clue { source: Source, quote: Text, option: Size? }

// A question as it was read, which may yet be held back.
pub data Candidate {
  stem: Text,
  options: List<Text>,
  clues: List<Clue>,
  lettering: Lettering = :lower,
  passage: Text? = none,
  task: Text? = none,
  // The options are to keep their order, whatever they say.
  is_pinned: Bool = false,
}

pub table Hold       | title: Str {
  no_stem            | "No question text"
  too_few_options    | "Fewer than two options"
  blank_option       | "An option is blank"
  twin_options       | "Two options are the same"
  points_at_another  | "Points at another question"
  shows_answer       | "Shows its answer"
  broken_lettering   | "Options may be misread"
  shifted_references | "Options refer to lost letters"
  missing_passage    | "Passage missing"
  missing_task       | "Task missing"
  missing_answer     | "No answer"
  conflicting        | "Conflicting answers"
  unknown_answer     | "Answer fits no option"
  shared_number      | "Number used twice"
  stale_choice       | "Changed since you chose"
}

pub type Question {
  pub readonly stem: Text,
  pub readonly options: List<Text>,
  pub readonly answer: Size,
  pub readonly lettering: Lettering,
  pub readonly passage: Text?,
  // The instruction that it shares with others, such as "Choose the opposite of each word:".
  pub readonly task: Text?,
  pub readonly keeps_order: Bool,
  // What its copies have in common: its words, passage and task, and its options in any order.
  pub readonly wording: Text,
}
  claim @options.size >= 2 and @answer < @options.size
  // No other option reads the same as the right one.
  claim every at in 0..@options.size { at == @answer or @options[at] != @options[@answer] }
  claim @wording == wording_of(@stem, @passage, @task, @options)

// Every clue names this option, and there's at least one.
spec fn is_agreed(clues: [Clue], answer: Int) -> Bool {
  clues.size > 0 and every clue in clues { clue.option == some(answer) }
}

pub spec fn is_well_formed(stem: Str, task: Text?, options: [Text]) -> Bool {
  (not stem.is_empty() or task is not none)
    and options.size >= 2
    and every option in options { not option.is_empty() }
    and every later in 0..options.size { not options[..later].has(options[later]) }
}

pub fn admit(candidate: Candidate) -> Question fails Hold {
  // A sound question is never turned away, and no other is let in.
  claim every answer in 0..candidate.options.size {
    if is_well_formed(candidate.stem, candidate.task, candidate.options)
        and is_agreed(candidate.clues, answer) {
      succeeds
    }
  }

  claim if succeeds {
    is_well_formed(candidate.stem, candidate.task, candidate.options)
      and is_agreed(candidate.clues, result.answer)
  }

  claim if succeeds {
    result.stem == candidate.stem
      and result.options == candidate.options
      and result.lettering == candidate.lettering
      and result.passage == candidate.passage
      and result.task == candidate.task
  }

  claim if succeeds {
    result.keeps_order
      == (candidate.is_pinned
        or any option in candidate.options { refers_to_others(option, candidate.lettering) })
  }

  check_wording(candidate)
  Question {
    stem: candidate.stem,
    options: candidate.options,
    answer: settle(candidate.clues, candidate.options.size),
    lettering: candidate.lettering,
    passage: candidate.passage,
    task: candidate.task,
    keeps_order: candidate.is_pinned or candidate.has_references(),
    wording: wording_of(candidate.stem, candidate.passage, candidate.task, candidate.options),
  }
}

fn wording_of(stem: Str, passage: Text?, task: Text?, options: [Text]) -> Text {
  sorted = options.map(option => plain(option)).sorted()
  "{plain(stem)}\n{plain(passage else "")}\n{plain(task else "")}\n{sorted.join("\n")}"
}

// A text on one line, whichever characters its letters and digits were typed in. Capitals and vowel
// marks stay, since a question may be about those.
fn plain(text: Str) -> Text {
  with_western_digits(with_usual_letters(text)).replace("\n", " ")
}

pub fn check_wording(candidate: Candidate) fails Hold {
  options = candidate.options
  if candidate.stem.is_empty() and candidate.task is none { fail Hold.no_stem }
  if options.size < 2 { fail Hold.too_few_options }
  if options.any(option => option.is_empty()) { fail Hold.blank_option }
  for at, option in options {
    if options[..at].has(option) { fail Hold.twin_options }
  }
}

fn settle(clues: [Clue], option_count: Size) -> Size fails Hold {
  first = clues.first() else fail Hold.missing_answer
  if clues.any(clue => clue.option != first.option) { fail Hold.conflicting }
  answer = first.option else fail Hold.unknown_answer
  if answer >= option_count { fail Hold.unknown_answer }
  answer
}

pub fn Candidate.has_references(self) -> Bool {
  @options.any(option => refers_to_others(option, @lettering))
}

pub fn Question.answer_text(self) -> Str { @options[@answer] }

pub fn Question.direction(self) -> Direction { question_direction(@stem, @options) }

pub fn Question.sign_direction(self) -> Direction { script.sign_direction(@stem, @options) }

// Whether a copy of this question has another answer. "3" and "٣" are the same one, unless both are
// options.
pub fn Question.disagrees_with(self, other: Question) -> Bool {
  (own, theirs) = (@answer_text(), other.answer_text())
  own != theirs and (@options.has(theirs) or plain(own) != plain(theirs))
}

// The same words, passage, task and options, in any order, always make a copy.
pub proof fn copies_are_known(one: Question, other: Question) {
  require one.stem == other.stem and one.passage == other.passage and one.task == other.task
  require is_permutation(one.options, other.options)
  claim if wording_of(one.stem, one.passage, one.task, one.options) returns _
      and wording_of(other.stem, other.passage, other.task, other.options) returns _ {
    one.wording == other.wording
  }

  claim one.disagrees_with(other) == (one.options[one.answer] != other.options[other.answer])

  spec own = one.options.map(option => plain(option))
  spec theirs = other.options.map(option => plain(option))
  prove is_permutation(own, theirs)
  prove own.sorted() == theirs.sorted()
}
