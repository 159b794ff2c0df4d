// What the editor can decide about a question: its options' order, passage, task and answer.
import icons { Icon }
import ../bank/question { Clue, Source }
import ../bank/references { refers_to_others }
import ../reading/drafts { Draft }
import ../reading/review { Finding, Review }
import ../reading/worksheet { Attachment, Choice, Ruling, Worksheet }
import ../text/script { direction_of, is_only_signs }
import ./holds { Rivals }
import ./library
import ./writing { Lettered, Prose, Written }

fn decide(id: Str, finding: Finding, change: fn(edit Worksheet)) {
  library.change(id, sheet => {
    // What she has decided so far may have been saved at another word.
    _ = sheet.rulings.get_or_insert(finding.start, finding.ruling)
    change(edit sheet)
  })
}

fn rule(id: Str, finding: Finding, change: fn(edit Ruling)) {
  decide(id, finding, sheet => sheet.rule(finding.start, ruling => change(edit ruling)))
}

pub view OrderRuling(id: Str, finding: Finding) {
  draft = finding.draft

  if draft.is_statement {
    <p class="remark locked"><Icon name={icons.lock}/>"True and false keep their order."</p>
  } else if draft.options.first_where(option => refers_to_others(option, draft.lettering))
      is some(option) {
    <p class="remark locked">
      <Icon name={icons.lock}/>
      <span>
        "Keeps its order, since “" <Written text={option}/> "” seems to refer to other options."
      </span>
    </p>
  } else {
    <label class="remark">
      <input
        type="checkbox"
        aria-label="Keep this order in question {finding.name}"
        checked={finding.ruling.is_pinned}
        on.change={rule(id, finding, ruling => ruling.is_pinned = checked)}
      />
      "Keep this order"
    </label>
  }
}

pub view PassageList(review: Review) {
  for at, passage in review.passages {
    attached = review.findings.filter(finding => finding.passages.has(passage.start))
    <aside class="passage" data-piece="passage">
      <p class="row">
        <strong>"Passage {at + 1}"</strong>
        <span class="muted">
          if attached.is_empty() {
            "has no questions, so it won’t be printed"
          } else {
            "travels with"
          }
        </span>
        for finding in attached { <bdi class="badge">{finding.name}</bdi> }
      </p>
      <Prose text={passage.text}/>
    </aside>
  }
}

pub view PassageRuling(id: Str, finding: Finding, starts: [Size]) {
  fn attach(passage: Attachment) {
    decide(id, finding, sheet => sheet.attach(finding.start, passage))
  }

  <div class="segmented" role="group" aria-label="Passage of question {finding.name}">
    <button
      aria-pressed={finding.passages.is_empty() and finding.hold() != :missing_passage}
      on.click={attach(:detached)}
    >
      "No passage"
    </button>
    for at, start in starts key start {
      <button aria-pressed={finding.passages.has(start)} on.click={attach(:to(start))}>
        "Passage {at + 1}"
      </button>
    }
  </div>

  // No one button gives a question both of two passages again.
  if finding.ruling.passage != :automatic {
    <div class="remark">
      <span>"You chose this."</span>
      <button class="link" on.click={attach(:automatic)}>"Take it back"</button>
    </div>
  }
}

pub view TaskList(review: Review) {
  for at, task in review.tasks {
    given = review.findings.filter(finding => finding.task == task.start)
    <aside class="shared-task" data-piece="task">
      <p class="row">
        <strong>"Task {at + 1}"</strong>
        <span class="muted">
          if given.is_empty() { "has no questions, so it won’t be printed" } else { "travels with" }
        </span>
        for finding in given { <bdi class="badge">{finding.name}</bdi> }
      </p>
      <Prose text={task.text}/>
    </aside>
  }
}

pub view TaskRuling(id: Str, finding: Finding, starts: [Size]) {
  fn give(task: Attachment) { rule(id, finding, ruling => ruling.task = task) }

  if starts.is_empty() and finding.ruling.task == :automatic { return }
  <div class="segmented" role="group" aria-label="Task of question {finding.name}">
    <button
      aria-pressed={finding.task is none and finding.hold() != :missing_task}
      on.click={give(:detached)}
    >
      "No task"
    </button>
    for at, start in starts key start {
      <button aria-pressed={finding.task == start} on.click={give(:to(start))}>
        "Task {at + 1}"
      </button>
    }
  </div>
  if finding.ruling.task != :automatic {
    <div class="remark">
      <span>"You chose this."</span>
      <button class="link" on.click={give(:automatic)}>"Take it back"</button>
    </div>
  }
}

pub view AnswerRuling(id: Str, finding: Finding) {
  fn choose(choice: Choice?) { rule(id, finding, ruling => ruling.choice = choice) }

  draft = finding.draft
  signs = draft.sign_direction()

  <div class="answers" dir={draft.direction().name}>
    for position, option in draft.options key position {
      <button
        class="plain"
        aria-pressed={
          finding.question()?.answer == position
            or (finding.ruling.choice is some(it) and it.is_for(draft) and it.answer == option)
        }
        on.click={choose(Choice(draft, option))}
      >
        <Lettered symbol={draft.symbols[position]} text={option} signs={signs}/>
      </button>
    }
  </div>
  if not finding.clues.is_empty() or finding.ruling.choice is not none {
    <div class="remark">
      for at, clue in finding.clues key at { <ClueChip clue={clue} draft={draft}/> }
      if finding.ruling.choice is not none {
        <span>"You chose the answer."</span>
        <button class="link" on.click={choose(none)}>"Take it back"</button>
      }
    </div>
  }

  <Rivals finding={finding}/>
}

table speaker(source: Source) -> Str {
  :key         => "Key says"
  :answer_line => "Answer line says"
  :tick        => "Tick on"
  :editor      => "You chose"
}

view ClueChip(clue: Clue, draft: Draft) {
  // The sign in "a) <" faces the same way as the option's.
  has_sign =
    is_only_signs(clue.quote) or (clue.option is some(at) and is_only_signs(draft.options[at]))
  direction = if has_sign { draft.sign_direction() } else { direction_of(clue.quote) }

  <span class="clue" data-piece="key">
    "{speaker(clue.source)} "
    <strong><Written text={clue.quote} direction={direction}/></strong>
    if draft.can_trust_letters()
        and clue.option is some(option)
        and draft.symbols[option] != clue.quote {
      ", so "
      <strong><bdi>{draft.symbols[option]}</bdi></strong>
    }
  </span>
}
