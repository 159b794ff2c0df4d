// A paper and its key, as they're shown and printed.
import ../bank/paper { Item, Paper }
import ../bank/paper_text { code, numeral, passage_heading, task_numbers }
import ../text/script { direction_of }
import ./writing { Lettered, Prose, Stem, Written }

pub view PaperSheet(paper: Paper, title: Str) {
  <article class="paper">
    <header>
      <h2><Written text={title}/></h2>
      <Stamp paper={paper}/>
    </header>
    <p class="name-line"><span>"Name"</span><span lang="ar">"الاسم"</span></p>
    for at, section in paper.sections key at {
      first = paper.first_number(at)
      <div class="section" class.boxed={section.passage is not none}>
        if section.passage is some(passage) {
          direction = direction_of(passage)
          <div class="passage">
            <h3 dir={direction.name}>{passage_heading(section, first, direction)}</h3>
            <Prose text={passage}/>
          </div>
        }
        for run in section.runs() {
          <div class.tasked={run.task is not none}>
            if run.task is some(task) {
              (opening, below) = task.cut('\n')
              direction = direction_of(opening)
              <div class="task" dir={direction.name}>
                <h3>
                  <span>{task_numbers(run, first, direction)}</span> " " <Written text={opening}/>
                </h3>
                <Prose text={below else ""}/>
              </div>
            }
            for offset in run.start..run.end {
              <Asked item={section.items[offset]} number={first + offset}/>
            }
          </div>
        }
      </div>
    }
  </article>
}

view Asked(item: Item, number: Int) {
  signs = item.question.sign_direction()

  <div class="item" dir={item.question.direction().name}>
    <strong class="numeral">{numeral(item, number)}</strong>
    if not item.question.stem.is_empty() {
      <p class="stem"><Stem text={item.question.stem}/></p>
    }
    <ol>
      for position, option in item.options key position {
        <li><Lettered symbol={item.symbol(position)} text={option} signs={signs}/></li>
      }
    </ol>
  </div>
}

pub view KeySheet(paper: Paper) {
  <article class="key">
    <header><h2>"Answer key"</h2><Stamp paper={paper}/></header>
    <ol>
      for at, item in paper.items() key at {
        <li>
          <strong class="numeral">{numeral(item, at + 1)}</strong>
          <Lettered
            symbol={item.answer_symbol()}
            text={item.options[item.answer]}
            signs={item.question.sign_direction()}
          />
        </li>
      }
    </ol>
  </article>
}

view Stamp(paper: Paper) {
  <p class="stamp"><strong>"Paper {paper.name}"</strong><small>"Code {code(paper)}"</small></p>
}
