// Every worksheet's ready questions, to search and export, and those that are held back.
import browser
import fields
import icons { Icon }
import extra/data_table { DataTable, column }
import ../bank/bank_files { Filed }
import ../text/script { Direction, option_direction }
import ./holds
import ./library
import ./writing { Prose, Stem, Written }

data Row {
  id: Text,
  question: Text,
  answer: Text,
  answer_direction: Direction,
  task: Text,
  has_passage: Bool,
  keeps_order: Bool,
  worksheet: Text,
  number: Text,
}

Row is fields.Fields

fn Row.new(position: Int, filed: Filed) -> Row {
  Row {
    id: "{position}",
    question: filed.question.stem,
    answer: filed.question.answer_text(),
    answer_direction: option_direction(
      filed.question.answer_text(),
      filed.question.sign_direction(),
    ),
    task: filed.question.task else "",
    has_passage: filed.question.passage is not none,
    keeps_order: filed.question.keeps_order,
    worksheet: filed.worksheet,
    number: filed.number,
  }
}

pub view Bank() {
  live bank = library.shelf.flat_map(shelved => library.filed(shelved))
  live rows = List.filled_by(@bank.size, at => Row(at, @bank[at]))
  live columns = [
    column("question", "Question", cell_class: "wrap"),
    column("answer", "Answer", cell_class: "wrap"),
    column("task", "Task", cell_class: "wrap"),
    column("notes", "Notes", has_data: false),
    column("worksheet", "Worksheet", filter: true, cell_class: "wrap"),
  ]
  live table = data_table.table(@rows, row => row.id, @columns)

  <main class="flow">
    <header>
      <hgroup>
        <h1>"Question bank"</h1>
        <p>
          "{@bank.size.with_noun("question is", "questions are")} ready. A download has them all."
        </p>
      </hgroup>
      <button
        disabled={@bank.is_empty()}
        on.click={Files.download(File([bank_files.to_csv(@bank)], "question-bank.csv"))}
      >
        <Icon name={icons.download}/>"Download CSV"
      </button>
      <button
        disabled={@bank.is_empty()}
        on.click={Files.download(File([bank_files.to_json(@bank)], "question-bank.json"))}
      >
        <Icon name={icons.download}/>"Download JSON"
      </button>
      <a class="button primary" href="/?screen=papers">
        "Make papers"<Icon name={icons.arrow_right}/>
      </a>
    </header>
    <HeldBack/>
    <div class="sheet questions">
      <DataTable
        table={@table}
        label="Questions"
        empty="Paste a worksheet, and its questions will gather here."
      >
        view cell(row, field) { <Cell row={row} field={field}/> }
      </DataTable>
    </div>
  </main>
}

view Cell(row: Row, field: Str) {
  match field {
    "question" => <Stem text={row.question}/>
    "answer" => <Written text={row.answer} direction={row.answer_direction}/>
    "task" => <Prose text={row.task}/>
    "worksheet" => <small class="muted">
      <bdi>{row.worksheet}</bdi>", no. "<bdi>{row.number}</bdi>
    </small>
    else => {
      if row.has_passage { <span class="badge" data-piece="passage">"Passage"</span> }
      if row.keeps_order { <span class="badge" data-piece="option">"Fixed order"</span> }
    }
  }
}

view HeldBack() {
  live count = library.shelf.sum(shelved => shelved.review.held().size)

  if @count > 0 {
    <details class="held-back">
      <summary>"{@count.with_noun("question is", "questions are")} held back"</summary>
      <ul class="list">
        for shelved in library.shelf {
          for finding in shelved.review.findings {
            hold = finding.hold() else continue
            <li>
              <div>
                if finding.draft.task is some(task) { <div class="task"><Prose text={task}/></div> }
                <Stem text={finding.draft.stem}/>
                <small><bdi>{shelved.name}</bdi>", no. "<bdi>{finding.name}</bdi></small>
                <holds.Rivals finding={finding}/>
              </div>
              <a href="/?sheet={shelved.id}&step={holds.step_for(hold).name}&question={finding.start}">
                {hold.title}
              </a>
            </li>
          }
        }
      </ul>
    </details>
  }
}
