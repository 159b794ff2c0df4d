// Puts a worksheet's questions, passages, tasks and key together, and gives each question a
// verdict.
import ../bank/question { Candidate, Clue, Hold, Question, admit, is_well_formed }
import ../bank/references { refers_to_others }
import ../older/saved_rulings { ruling_on }
import ./answers { tutor_agrees, tutor_answers, tutors_clues }
import ./cues
import ./drafts { Draft }
import ./key { Entry, read_key }
import ./matching { match_entries }
import ./numbered_headings { exam_name }
import ./passage_rows { attached_at, joined, row_for }
import ./passages { Passage }
import ./shelf { Instance }
import ./statements { shows_answer }
import ./tasks { Task, task_for, under_task }
import ./worksheet { Choice, Layout, Ruling, Worksheet }

pub type Verdict = ready(Question) | held(Hold)

pub data Finding {
  key start: Size,
  // What the page calls it: the tutor's number, or else its place in the worksheet.
  name: Text,
  draft: Draft,
  ruling: Ruling,
  // Where each of its passages begins.
  passages: List<Size>,
  // Where its task begins.
  task: Size?,
  // What the tutor says of the answer, which is still shown after the editor has chosen.
  clues: List<Clue>,
  // The copies of it that have another answer, once the worksheets have been compared.
  rivals: List<Instance> = [],
  verdict: Verdict,
}

pub fn Finding.hold(self) -> Hold? {
  if @verdict is :held(hold) { hold } else { none }
}

pub fn Finding.question(self) -> Question? {
  if @verdict is :ready(ready) { ready } else { none }
}

pub data Review {
  layout: Layout,
  passages: List<Passage>,
  tasks: List<Task>,
  findings: List<Finding>,
  // Entries of the key whose number no question has.
  strays: List<Entry>,
}

pub fn Review.ready(self) -> List<Question> {
  // These are the ready questions, in the tutor's order.
  claim result.map(ready => Verdict.ready(ready))
    == @findings.map(finding => finding.verdict).filter(verdict => verdict is :ready(_))

  @findings.filter_map(finding => finding.question())
}

pub fn Review.held(self) -> List<Finding> {
  @findings.filter(finding => finding.verdict is :held(_))
}

// Where the numbering skips, as from 4 to 6, a question may have been missed.
pub fn Review.jumps(self) -> List<(Int, Int)> {
  numbers = @findings.filter_map(finding => finding.draft.number())
  var jumps = List<(Int, Int)>()
  for at in 1..numbers.size {
    if numbers[at] > numbers[at - 1] + 1 { jumps.push_unique((numbers[at - 1], numbers[at])) }
  }

  jumps
}

// A question's passages: the one that the editor says, or else the row that was found.
spec fn due_passages(draft: Draft, ruling: Ruling, all: [Passage]) -> [Passage] {
  match ruling.passage {
    :detached => []
    :to(chosen) => all.filter(it => it.start == chosen or it.once_part_of == chosen)
    :automatic => row_for(all, draft.start)
  }
}

spec fn due_text(draft: Draft, ruling: Ruling, all: [Passage]) -> Text? {
  due = due_passages(draft, ruling, all)
  if due.is_empty() { none } else { joined(due) }
}

// A question's task: the one that the editor says, or else the one that was found.
spec fn due_task(question: Size, ruling: Ruling, all: [Task]) -> Task? {
  match ruling.task {
    :detached => none
    :to(chosen) => all.first_where(it => it.start == chosen)
    :automatic => task_for(all, question)
  }
}

// The task that the editor gave it has been deleted.
fn lacks_task(draft: Draft, ruling: Ruling) -> Bool { ruling.task is :to(_) and draft.task is none }

spec fn lacks_passage(draft: Draft, ruling: Ruling, all: [Passage]) -> Bool {
  if due_text(draft, ruling, all) is some(text) { return text == "" }
  is_mentioned = cues.mentions_passage(draft.stem) or cues.mentions_passage(draft.task else "")
  ruling.passage is :to(_)
    or (ruling.passage is :automatic and is_mentioned and not draft.has_text_in_task())
}

// A question is ready if it's sound and has any passage that it needs, and then it's as was
// decided.
spec fn is_judged(finding: Finding, entries: List<Entry>?, all: [Passage]) -> Bool {
  opaque

  (draft, ruling) = (finding.draft, finding.ruling)
  match finding.verdict {
    :ready(ready) => is_as_decided(ready, draft, ruling, entries)
      and ready.passage == due_text(draft, ruling, all)
      and not lacks_passage(draft, ruling, all)
    :held(_) => not is_sound(draft, ruling, entries) or lacks_passage(draft, ruling, all)
  }
}

// If these pieces are a passage and the finding's question, with only subheadings between them, the
// question is never ready without that passage. The editor, or a heading that names it, may
// overrule that.
spec fn stays_with(
  finding: Finding,
  passage: Int,
  question: Int,
  layout: Layout,
  all: [Passage],
) -> Bool {
  if passages.leads_to(passage, question, layout.words, layout.pieces)
      and layout.pieces[question].start == finding.draft.start
      and finding.ruling.passage is :automatic
      and finding.verdict is :ready(ready)
      and not any other in all { other.is_named and other.questions.has(finding.draft.start) } {
    ready.passage is some(text)
      and text.contains(passages.text_of(layout.pieces[passage], layout.words))
  }
}

// A worksheet as it reads alone. `shelf.compare_copies` may yet hold back a question that's ready.
pub fn Review.new(sheet: Worksheet) -> Review {
  // Each question has one finding, with the editor's ruling on that question.
  claim result.layout == sheet.layout()
  claim result.findings.size == result.layout.drafts().size
  claim every at, written in result.layout.drafts() {
    result.findings[at].start == written.start
      and result.findings[at].ruling == ruling_on(written, sheet, result.layout)
  }

  // It's read under its own task, and no other.
  claim result.tasks
    == tasks.gather(result.layout.words, result.layout.pieces, result.layout.drafts())
  claim every at, written in result.layout.drafts() {
    result.findings[at].draft
      == under_task(written, due_task(written.start, result.findings[at].ruling, result.tasks))
  }

  // A question that has a task is never ready without it, and none is ready with another's.
  claim every finding in result.findings {
    if finding.verdict is :ready(ready) {
      ready.task == due_task(finding.start, finding.ruling, result.tasks)?.text
        and (ready.task is not none or finding.ruling.task is not :to(_))
    }
  }

  // Its verdict follows from that ruling, its own entries of the key and the worksheet's passages.
  claim result.passages == passages.gather(
    result.layout.words,
    result.layout.pieces,
    result.layout.drafts(),
    corrected: sheet.corrections.keys(),
  )
  claim every at, finding in result.findings {
    is_judged(
      finding,
      match_entries(result.findings.map(it => it.draft), key_entries(result.layout))[at],
      result.passages,
    )
  }

  // No subheading parts a passage from its first question.
  claim every finding in result.findings {
    every passage in 0..result.layout.pieces.size {
      every question in 0..result.layout.pieces.size {
        stays_with(finding, passage, question, result.layout, result.passages)
      }
    }
  }

  layout = sheet.layout()
  all_drafts = layout.drafts()
  all_passages =
    passages.gather(layout.words, layout.pieces, all_drafts, corrected: sheet.corrections.keys())
  all_tasks = tasks.gather(layout.words, layout.pieces, all_drafts)
  rulings = all_drafts.map(draft => ruling_on(draft, sheet, layout))
  given =
    List.filled_by(all_drafts.size, at => give_task(all_drafts[at].start, rulings[at], all_tasks))
  asked = List.filled_by(all_drafts.size, at => under_task(all_drafts[at], given[at]))
  entries = key_entries(layout)
  matched = match_entries(asked, entries)

  var findings = List<Finding>()
  for at, draft in asked {
    invariant findings.size == at
    invariant every done, finding in findings {
      finding.draft == asked[done]
        and finding.start == finding.draft.start
        and finding.ruling == rulings[done]
    }

    findings.push(Finding(draft, at, rulings[at], given[at]?.start, matched[at], all_passages))
  }

  prove every at, finding in findings {
    every passage in 0..layout.pieces.size {
      every question in 0..layout.pieces.size {
        stays_with(finding, passage, question, layout, all_passages)
      }
    }
  } by {
    nearest_passage_wins(finding, matched[at], passage, question, layout, all_passages)
  }

  numbers = Set.of(all_drafts.map(draft => draft.number()))
  strays = entries.filter(entry => not numbers.has(entry.number()))
  Review { layout, passages: all_passages, tasks: all_tasks, findings, strays }
}

fn Finding.new(
  draft: Draft,
  place: Size,
  ruling: Ruling,
  task: Size?,
  entries: List<Entry>?,
  all: [Passage],
) -> Finding {
  claim result.start == draft.start and result.draft == draft and result.ruling == ruling
  claim is_judged(result, entries, all)

  row = attach(draft, ruling, all)
  passage: Text? = if row.is_empty() { none } else { joined(row) }
  Finding {
    start: draft.start,
    name: if draft.label.is_empty() { "#{place + 1}" } else { draft.label },
    draft,
    ruling,
    passages: row.map(member => member.start),
    task,
    clues: tutors_clues(draft, entries else []),
    verdict: Verdict.ready(judge(draft, ruling, passage, entries)) catch hold { :held(hold) },
  }
}

fn key_entries(layout: Layout) -> List<Entry> {
  keys = layout.pieces.filter(piece => piece.kind == :key)
  names = layout.pieces.filter_map(piece => exam_name(piece, layout.words))
  keys.flat_map(
    piece => read_key(piece.text(layout.words), key_start: piece.start, exam_names: names)
  )
}

fn attach(draft: Draft, ruling: Ruling, all: [Passage]) -> List<Passage> {
  claim result == due_passages(draft, ruling, all)

  match ruling.passage {
    :detached => []
    :to(chosen) => attached_at(all, chosen)
    :automatic => row_for(all, draft.start)
  }
}

fn give_task(question: Size, ruling: Ruling, all: [Task]) -> Task? {
  claim result == due_task(question, ruling, all)

  match ruling.task {
    :detached => none
    :to(chosen) => all.first_where(task => task.start == chosen)
    :automatic => task_for(all, question)
  }
}

// The editor chose this option, or else the tutor gave it and no other. `entries` is none if the
// key's can't be told from another question's.
spec fn is_the_answer(option: Size, draft: Draft, ruling: Ruling, entries: List<Entry>?) -> Bool {
  if ruling.choice is some(choice) {
    choice.is_for(draft) and draft.options.get(option) == some(choice.answer)
  } else {
    entries is some(own) and tutor_answers(draft, own) and tutor_agrees(draft, own, option)
  }
}

// The question has the draft's words and task, which point at no other and show no answer. It has
// its answer, and a lock if the editor or an option asks for one or it's true or false.
spec fn is_as_decided(
  ready: Question,
  draft: Draft,
  ruling: Ruling,
  entries: List<Entry>?,
) -> Bool {
  refers = any option in draft.options { refers_to_others(option, draft.lettering) }
  not draft.points_at_another
    and not shows_answer(draft)
    and ready.stem == draft.stem
    and not draft.fills_gap
    and ready.task == draft.task
    and not lacks_task(draft, ruling)
    and ready.options == draft.options
    and ready.lettering == draft.lettering
    and is_the_answer(ready.answer, draft, ruling, entries)
    and match draft.doubt {
      none => true
      some(:rival_list) => ruling.choice is not none
      some(:miscut | :out_of_turn) => ruling.choice is not none and not refers
    }
    and ready.keeps_order == (ruling.is_pinned or refers or draft.is_statement)
}

spec fn is_sound(draft: Draft, ruling: Ruling, entries: List<Entry>?) -> Bool {
  is_well_formed(draft.stem, draft.task, draft.options)
    and not draft.points_at_another
    and not shows_answer(draft)
    and not lacks_task(draft, ruling)
    and not draft.fills_gap
    and (draft.doubt is none or (draft.doubt == :rival_list and ruling.choice is not none))
    and any option in 0..draft.options.size { is_the_answer(option, draft, ruling, entries) }
}

fn judge(draft: Draft, ruling: Ruling, passage: Text?, entries: List<Entry>?) -> Question
    fails Hold {
  claim if succeeds { is_as_decided(result, draft, ruling, entries) }

  // Nothing is held back without a reason.
  claim if is_sound(draft, ruling, entries)
      and passage != ""
      and (passage is not none or not needs_passage(draft, ruling)) {
    succeeds
  }

  // A question that needs a passage never goes without one.
  claim if succeeds { result.passage == passage and passage != "" }
  claim if succeeds and needs_passage(draft, ruling) { result.passage is not none }

  if lacks_task(draft, ruling) { fail Hold.missing_task }
  candidate = Candidate {
    stem: draft.stem,
    options: draft.options,
    clues: if ruling.choice is some(choice) {
      [editors_clue(draft, choice)]
    } else {
      tutors_clues(draft, entries else [])
    },
    lettering: draft.lettering,
    passage,
    task: draft.task,
    is_pinned: ruling.is_pinned or draft.is_statement,
  }

  if draft.fills_gap { fail Hold.no_stem }
  question.check_wording(candidate)
  if draft.points_at_another { fail Hold.points_at_another }
  if shows_answer(draft) { fail Hold.shows_answer }
  is_chosen = ruling.choice is not none

  if draft.doubt is not none and not is_chosen { fail Hold.broken_lettering }

  // Papers letter the options afresh, which would change the meaning of "a and d".
  if not draft.can_trust_letters() and candidate.has_references() { fail Hold.shifted_references }

  if passage == "" or (passage is none and needs_passage(draft, ruling)) {
    fail Hold.missing_passage
  }

  if entries is none and not is_chosen { fail Hold.shared_number }
  admit(candidate)
}

fn needs_passage(draft: Draft, ruling: Ruling) -> Bool {
  match ruling.passage {
    :automatic => (cues.mentions_passage(draft.stem) or cues.mentions_passage(draft.task else ""))
      and not draft.has_text_in_task()
    :to(_) => true
    :detached => false
  }
}

fn editors_clue(draft: Draft, choice: Choice) -> Clue fails Hold {
  option = draft.options.find(choice.answer) else fail Hold.stale_choice
  if not choice.is_for(draft) { fail Hold.stale_choice }
  Clue { source: :editor, quote: choice.answer, option }
}

proof fn nearest_passage_wins(
  finding: Finding,
  entries: List<Entry>?,
  passage: Int,
  question: Int,
  layout: Layout,
  all: [Passage],
) {
  spec words = layout.words
  spec pieces = layout.pieces

  require is_judged(finding, entries, all)
  require every found in all { passages.is_read_from(found, words, pieces) }
  require if passages.leads_to(passage, question, words, pieces) {
    passages.lists(all, pieces[passage].start, pieces[question].start)
  }

  claim stays_with(finding, passage, question, layout, all)

  // Any passage that's nearer the question has no text, and would hold it back.
  if passages.leads_to(passage, question, words, pieces) {
    prove every found in all {
      if pieces[passage].start <= found.start < pieces[question].start {
        found.text.contains(passages.text_of(pieces[passage], words)) or found.text == ""
      }
    } by {
      passages.nearer_has_no_text(found, passage, question, words, pieces)
    }

    start = finding.draft.start
    if pieces[question].start == start
        and not any other in all { other.is_named and other.questions.has(start) } {
      prove any found in row_for(all, start) { pieces[passage].start <= found.start < start }
      prove joined(row_for(all, start)) == ""
        or joined(row_for(all, start)).contains(passages.text_of(pieces[passage], words))
    }
  }
}
