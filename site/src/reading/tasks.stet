// Reads the tasks, and works out which questions each belongs to.
import ../text/labels { read_label }
import ../text/script { first_line }
import ../text/words { Word }
import ./cues
import ./drafts { Draft }
import ./find_options { find_options }
import ./instructions { Instruction, ends_in_colon, read_instruction }
import ./passage_rows { with_line }
import ./passages { find_named, heading_at, is_blank_key, written_heading }
import ./pieces { Piece }
import ./pointers { points_at_another }
import ./statements

// An instruction that several questions share, such as "Choose the opposite of each word:".
pub data Task {
  key start: Size,
  instruction: Text,
  // The instruction, and the lines between it and its first question.
  text: Text,
  // The questions that it names, or else those that follow it.
  questions: List<Size>,
  is_named: Bool,
}

// The task has this piece's words and, unless it names questions, those that are under the piece.
spec fn is_read_from(task: Task, at: Size, pieces: [Piece], words: [Word]) -> Bool {
  said = Instruction(pieces[at].text(words))
  pieces[at].kind == :task
    and task.start == pieces[at].start
    and task.instruction == said.text
    and task.text == text_of(at, pieces, words)
    and if task.is_named {
      not said.numbers.is_empty()
    } else {
      task.questions == questions_under(at, pieces, words)
    }
}

pub fn gather(words: [Word], pieces: [Piece], drafts: [Draft]) -> List<Task> {
  // No task is lost, and none is made up.
  claim every at, piece in pieces {
    piece.kind != :task or any task in result { is_read_from(task, at, pieces, words) }
  }

  claim every task in result {
    any at in 0..pieces.size { is_read_from(task, at, pieces, words) }
  }

  var tasks = List<Task>()
  for at, piece in pieces {
    invariant every done in 0..at {
      pieces[done].kind != :task or any task in tasks { is_read_from(task, done, pieces, words) }
    }

    if piece.kind != :task { continue }
    said = Instruction(piece.text(words))
    following = questions_under(at, pieces, words)
    nearest = following + questions_after_tasks(at, pieces, words)
    named = find_named(said.numbers, drafts, nearest, piece.start)
    is_named = not named.is_empty()
    questions = if is_named { named } else { following }
    text = text_of(at, pieces, words)
    tasks.push(Task { start: piece.start, instruction: said.text, text, questions, is_named })
  }

  tasks
}

pub fn text_of(task: Size, pieces: [Piece], words: [Word]) -> Text {
  spec instruction = Instruction(pieces[task].text(words)).text
  spec under = pieces_under(task, pieces, words)
  claim result.starts_with(instruction)
  claim every piece in under {
    piece.kind != :rest_of_task or result.contains(piece.text(words))
  }

  claim result == instruction or any piece in under { piece.kind == :rest_of_task }

  var text = Instruction(pieces[task].text(words)).text
  for piece in pieces_under(task, pieces, words) {
    if piece.kind == :rest_of_task { text = with_line(text, piece.text(words)) }
  }

  text
}

// What stands between an instruction and the next question, or whatever ends it sooner.
pub fn pieces_under(instruction: Size, pieces: [Piece], words: [Word]) -> [Piece] {
  claim result == pieces[instruction + 1..][..result.size]
  claim every at in instruction + 1..=instruction + result.size {
    pieces[at].kind != :question and not ends_task(instruction, at, pieces, words)
  }

  claim if pieces.get(instruction + result.size + 1) is some(next) {
    next.kind == :question or ends_task(instruction, instruction + result.size + 1, pieces, words)
  }

  for at in instruction + 1..pieces.size {
    if pieces[at].kind == :question or ends_task(instruction, at, pieces, words) {
      return pieces[instruction + 1..at]
    }
  }

  pieces[instruction + 1..]
}

spec fn is_only_text(piece: Piece, words: [Word]) -> Bool {
  piece.kind == :rest_of_task or (piece.kind == :passage and not begins_anew(piece.text(words)))
}

// Whether a passage's heading is another instruction or begins a section, as "Poem:" doesn't.
pub fn begins_anew(passage: Str) -> Bool {
  cues.begins_section(first_line(passage)) or written_heading(passage).lines().any(line => {
    cues.says_to_read(line)
      or cues.begins_section(line)
      or cues.after_numbered_name(line) is not none
      or read_instruction(line) is not none
  })
}

fn questions_under(task: Size, pieces: [Piece], words: [Word]) -> List<Size> {
  // A task has each question that follows it until something ends it, and no other.
  claim every start: Size {
    result.has(start) == any at in task + 1..pieces.size {
      pieces[at].kind == :question
        and pieces[at].start == start
        and every between in task + 1..=at { not ends_task(task, between, pieces, words) }
    }
  }

  // No text parts a task from its first question, unless that has an exam's heading.
  claim every first in task + 1..pieces.size {
    if pieces[task].kind == :task
        and pieces[first].kind == :question
        and not pieces[first].opens_with_exam_heading(words)
        and every between in task + 1..first { is_only_text(pieces[between], words) } {
      result.has(pieces[first].start)
    }
  }

  var questions = List<Size>()
  for at in task + 1..pieces.size {
    invariant every between in task + 1..at { not ends_task(task, between, pieces, words) }
    invariant every start: Size {
      questions.has(start) == any done in task + 1..at {
        pieces[done].kind == :question and pieces[done].start == start
      }
    }

    if ends_task(task, at, pieces, words) { break }
    if pieces[at].kind == :question { questions.push(pieces[at].start) }
  }

  questions
}

// Tasks that name their questions may all stand above the first of those.
fn questions_after_tasks(task: Size, pieces: [Piece], words: [Word]) -> List<Size> {
  var last = task
  loop {
    next = last + pieces_under(last, pieces, words).size + 1
    if pieces.get(next)?.kind != :task { break }
    last = next
  }

  if last == task { [] } else { questions_under(last, pieces, words) }
}

// Whether the piece at `at` is an instruction, a section's heading, a key, or a passage that isn't
// the task's own.
fn ends_task(task: Size, at: Size, pieces: [Piece], words: [Word]) -> Bool {
  claim if pieces[at].kind == :task { result }

  // A passage that comes after a task's questions ends it.
  claim if pieces[at].kind == :passage and any it in pieces[task..at] { it.kind == :question } {
    result
  }

  // Before those, neither a text ends it, nor a question that has no exam's heading.
  claim if task < at and every above in task..at { pieces[above].kind != :question } {
    if is_only_text(pieces[at], words)
        or (pieces[at].kind == :question and not pieces[at].opens_with_exam_heading(words)) {
      not result
    }
  }

  piece = pieces[at]
  match piece.kind {
    :task => true
    :passage => has_question(pieces[task..at]) or begins_anew(piece.text(words))
    :key => not is_blank_key(piece, words)
    :note => heading_at(words, pieces[at..], false, false) is not none
      or gives_instruction(piece, words, has_question(pieces[task..at]))
    :question => is_question_outside_section(task, at, pieces, words)
    else => false
  }
}

fn has_question(pieces: [Piece]) -> Bool { pieces.any(piece => piece.kind == :question) }

// A line such as "Synonyms:" has no command, but the questions under it aren't the last task's.
fn gives_instruction(note: Piece, words: [Word], follows_question: Bool) -> Bool {
  text = note.text(words)
  lines = text.lines()
  if cues.is_explanation(lines[0]) { return false }
  if lines.any(line => read_instruction(line)?.is_task() == false) { return true }

  // The editor may have left out a question, whose own words begin with a command.
  if find_options(words[note.start..note.end]) is not none { return false }
  is_numbered = read_label(text)?.number() is not none
  (not is_numbered and lines.any(line => read_instruction(line) is not none))
    or (follows_question and lines.last() is some(last) and ends_in_colon(last))
}

// An exam's next heading ends a section even if it's a question.
fn is_question_outside_section(task: Size, at: Size, pieces: [Piece], words: [Word]) -> Bool {
  if has_numbered_name(pieces[at], words) {
    above = pieces[task..at].last_where(it => it.kind == :question) else return false
    return not has_numbered_name(above, words)
      and pieces[..=task].any(
        it => it.opens_with_exam_heading(words) and has_numbered_name(it, words)
      )
  }

  if not pieces[at].opens_with_exam_heading(words) { return false }
  is_in_exam =
    pieces[..at].any(it => it.is_between_questions() and it.opens_with_exam_heading(words))
  has_other_questions =
    pieces[task..at].any(it => it.kind == :question and not it.opens_with_exam_heading(words))
  heading_at(words, pieces[at..], is_in_exam, has_other_questions) is not none
}

fn has_numbered_name(piece: Piece, words: [Word]) -> Bool {
  cues.after_numbered_name(piece.text(words)) is not none
}

// A task that names a question outranks one that only comes before it, and then the nearer wins.
pub fn task_for(tasks: [Task], question: Size) -> Task? {
  claim (result is none) == every task in tasks { not task.questions.has(question) }
  claim if result is some(chosen) {
    tasks.has(chosen) and chosen.questions.has(question) and every other in tasks {
      if other.questions.has(question) and other.is_named { chosen.is_named }
    }
  }

  claiming = tasks.filter(task => task.questions.has(question))
  claiming.max_by(task => (task.is_named, task.start < question, task.start))
}

// A question as it reads under this task.
pub fn under_task(draft: Draft, task: Task?) -> Draft {
  claim result.start == draft.start and result.task == task?.text
  claim result.instruction == (task?.instruction else "")
  claim result.points_at_another or not draft.points_at_another

  // A task changes nothing else of a question that has its own options.
  claim draft.options.is_empty()
    or result == Draft {
      ..draft,
      task: result.task,
      instruction: result.instruction,
      points_at_another: result.points_at_another,
    }

  // Whatever it takes out of a question's words, it leaves the tutor's other answers.
  claim result.ticked == draft.ticked
  claim every line in draft.answer_lines { result.answer_lines.has(line) }

  asked = Draft {
    ..draft,
    task: task?.text,
    instruction: task?.instruction else "",
    points_at_another: draft.points_at_another or points_at_another(task?.text else "", none, true),
  }

  if statements.is_statement(asked) { statements.with_options(asked) } else { asked }
}
