// What the editor can decide about a question: its options' order, passage, task and answer.
import icons { Icon }
import ../bank/question { Clue, Hold, Source }
import ../bank/references { refers_to_others }
import ../reading/drafts { Draft }
import ../reading/review { Finding, Review }
import ../reading/worksheet { Attachment, Choice, Ruling, Worksheet }
import ../text/script { direction_of, is_only_signs }
import ./holds { Rivals }
import ./library
import ./writing { Lettered, Prose, Written }

fn decide(id: Str, finding: Finding, change: fn(edit Worksheet)) {
  library.change(id, sheet => {
    // What she has decided so far may have been saved at another word.
    _ = sheet.rulings.get_or_insert(finding.start, finding.ruling)
    change(edit sheet)
  })
}

fn rule(id: Str, finding: Finding, change: fn(edit Ruling)) {
  decide(id, finding, sheet => sheet.rule(finding.start, ruling => change(edit ruling)))
}

pub view OrderRuling(id: Str, finding: Finding) {
  draft = finding.draft

  if draft.is_statement {
    <p class="remark locked"><Icon name={icons.lock}/>"True and false keep their order."</p>
  } else if draft.options.first_where(option => refers_to_others(option, draft.lettering))
      is some(option) {
    <p class="remark locked">
      <Icon name={icons.lock}/>
      <span>
        "Keeps its order, since “" <Written text={option}/> "” seems to refer to other options."
      </span>
    </p>
  } else {
    <label class="remark">
      <input
        type="checkbox"
        aria-label="Keep this order in question {finding.name}"
        checked={finding.ruling.is_pinned}
        on.change={rule(id, finding, ruling => ruling.is_pinned = checked)}
      />
      "Keep this order"
    </label>
  }
}

// A text that several questions may share.
pub table Shared | title: Str | style: Literal | missing: Hold {
  passage        | "Passage"  | "passage"      | :missing_passage
  task           | "Task"     | "shared-task"  | :missing_task
}

// Whether a question has the passage or the task that begins at this word.
fn Shared.goes_with(self, finding: Finding, start: Size) -> Bool {
  match self {
    :passage => finding.passages.has(start)
    :task => finding.task == start
  }
}

fn Shared.names_of_questions(self, review: Review, start: Size) -> List<Text> {
  review.findings.filter_map(it => if @goes_with(it, start) { copy it.name } else { none })
}

pub view SharedList(review: Review) {
  for at, it in review.passages {
    given = Shared.passage.names_of_questions(review, it.start)
    <SharedText kind={:passage} number={at + 1} text={it.text} given={given}/>
  }
  for at, it in review.tasks {
    given = Shared.task.names_of_questions(review, it.start)
    <SharedText kind={:task} number={at + 1} text={it.text} given={given}/>
  }
}

view SharedText(kind: Shared, number: Int, text: Str, given: [Text]) {
  <aside class={kind.style} data-piece={kind.name}>
    <p class="row">
      <strong>"{kind.title} {number}"</strong>
      <span class="muted">
        if given.is_empty() { "has no questions, so it won’t be printed" } else { "travels with" }
      </span>
      for at, name in given key at { <bdi class="badge">{name}</bdi> }
    </p>
    <Prose text={text}/>
  </aside>
}

// `starts` has the first word of each of the worksheet's passages, or of each of its tasks.
pub view SharedRuling(kind: Shared, id: Str, finding: Finding, starts: [Size]) {
  fn attach(attachment: Attachment) {
    match kind {
      :passage => decide(id, finding, sheet => sheet.attach(finding.start, attachment))
      :task => rule(id, finding, ruling => ruling.task = attachment)
    }
  }

  (ruled, has_none) = match kind {
    :passage => (finding.ruling.passage, finding.passages.is_empty())
    :task => (finding.ruling.task, finding.task is none)
  }

  // A question that mentions a missing passage is freed by "No passage", so that's always offered.
  if kind == :task and starts.is_empty() and ruled == :automatic { return }
  <div class="segmented" role="group" aria-label="{kind.title} of question {finding.name}">
    <button aria-pressed={has_none and finding.hold() != kind.missing} on.click={attach(:detached)}>
      "No {kind.name}"
    </button>
    for at, start in starts key start {
      <button aria-pressed={kind.goes_with(finding, start)} on.click={attach(:to(start))}>
        "{kind.title} {at + 1}"
      </button>
    }
  </div>

  // No one button gives a question both of two passages again.
  if ruled != :automatic {
    <div class="remark">
      <span>"You chose this."</span>
      <button class="link" on.click={attach(:automatic)}>"Take it back"</button>
    </div>
  }
}

pub view AnswerRuling(id: Str, finding: Finding) {
  fn choose(choice: Choice?) { rule(id, finding, ruling => ruling.choice = choice) }

  draft = finding.draft
  signs = draft.sign_direction()

  <div class="answers" dir={draft.direction().name}>
    for position, option in draft.options key position {
      <button
        class="plain"
        aria-pressed={
          finding.question()?.answer == position
            or (finding.ruling.choice is some(it) and it.is_for(draft) and it.answer == option)
        }
        on.click={choose(Choice(draft, option))}
      >
        <Lettered symbol={draft.symbols[position]} text={option} signs={signs}/>
      </button>
    }
  </div>
  if not finding.clues.is_empty() or finding.ruling.choice is not none {
    <div class="remark">
      for at, clue in finding.clues key at { <ClueChip clue={clue} draft={draft}/> }
      if finding.ruling.choice is not none {
        <span>"You chose the answer."</span>
        <button class="link" on.click={choose(none)}>"Take it back"</button>
      }
    </div>
  }

  <Rivals finding={finding}/>
}

table speaker(source: Source) -> Str {
  :key         => "Key says"
  :answer_line => "Answer line says"
  :tick        => "Tick on"
  :editor      => "You chose"
}

view ClueChip(clue: Clue, draft: Draft) {
  // The sign in "a) <" faces the same way as the option's.
  has_sign =
    is_only_signs(clue.quote) or (clue.option is some(at) and is_only_signs(draft.options[at]))
  direction = if has_sign { draft.sign_direction() } else { direction_of(clue.quote) }

  <span class="clue" data-piece="key">
    "{speaker(clue.source)} "
    <strong><Written text={clue.quote} direction={direction}/></strong>
    if draft.can_trust_letters()
        and clue.option is some(option)
        and draft.symbols[option] != clue.quote {
      ", so "
      <strong><bdi>{draft.symbols[option]}</bdi></strong>
    }
  </span>
}
