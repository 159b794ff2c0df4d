// One worksheet, and the steps through it.
import icons { Icon }
import extra/panes { Pane, Panes }
import widgets/tabs
import ../reading/review { Review }
import ../reading/shelf { compare_copies, index_of }
import ../reading/worksheet { Worksheet }
import ./cards
import ./holds
import ./library
import ./preview { Preview }
import ./results { Results }
import ./steps { Step }

const halves = [
  Pane { label: "Worksheet", least: 160 },
  Pane { label: "What was found", least: 160 },
]

const phone = "(max-width: 48rem)"

pub view Workspace(id: Text, sheet: Worksheet, edit step: Step, question: Size?) {
  // Typing changes only this worksheet, so the others are indexed just once.
  live others = library.sheets_other_than(id)
  live elsewhere = index_of(@others.map(((other_id, other)) => library.read_alone(other_id, other)))
  live review = compare_copies([library.read_alone(id, sheet)], elsewhere: @elsewhere)[0].review
  var is_stacked = Window.matches_media(phone)

  task show_linked_question {
    restart on question

    if question is some(start) {
      await next_draw()
      cards.go_to(start)
    }
  }

  task follow_width {
    loop {
      await Window.wait_for(["resize"])
      @is_stacked = Window.matches_media(phone)
    }
  }

  <main class="workspace">
    <TitleBar id={id} title={sheet.title} review={@review}/>
    <StepBar review={@review} step={edit @step}/>
    <p class="muted hint">{steps.hint(@step)}</p>
    <tabs.Panel id="steps" class="step">
      <Panes key={@is_stacked} panes={halves} is_stacked={@is_stacked} class="sheet halves">
        view pane(index) {
          if index == 0 {
            <Source id={id} text={sheet.text} review={@review} step={@step}/>
          } else {
            <Results key={@step} id={id} review={@review} step={@step}/>
          }
        }
      </Panes>
    </tabs.Panel>
  </main>
}

view StepBar(review: Review, edit step: Step) {
  <div class="step-bar">
    <tabs.Tabs
      id="steps"
      aria-label="Steps"
      items={Step.all}
      selected={@step}
      on.select={@step = value}
    >
      view label(item) {
        held = holds.held_at(review, item).size
        <span class="ordinal" class.current={item == @step} aria-hidden="true">
          "{Int(item) + 1}"
        </span>
        {item.title}
        if held > 0 {
          <span class="badge warning">"{held}"<span class="sr-only">" held back"</span></span>
        }
      }
    </tabs.Tabs>
    if @step.next() is some(next) {
      <button class="primary wide-only" on.click={@step = next}>
        "Next: {next.title}"<Icon name={icons.arrow_right}/>
      </button>
    } else {
      <a class="button primary wide-only" href="/?screen=bank">
        "See the bank"<Icon name={icons.arrow_right}/>
      </a>
    }
  </div>
}

view TitleBar(id: Str, title: Str, review: Review) {
  <header class="title-bar">
    <input
      class="title"
      aria-label="Worksheet title"
      placeholder="Untitled worksheet"
      dir="auto"
      value={title}
      on.input={library.change(id, sheet => sheet.title = copy value, field: "title")}
    />
    <holds.Tally review={review}/>
    <button
      class="ghost icon"
      aria-label="Undo"
      data-tip="Undo"
      disabled={not library.can_undo(id)}
      on.click={library.undo_change(id)}
    >
      <Icon name={icons.undo_2}/>
    </button>
    <button
      class="ghost icon"
      aria-label="Redo"
      data-tip="Redo"
      disabled={not library.can_redo(id)}
      on.click={library.redo_change(id)}
    >
      <Icon name={icons.redo_2}/>
    </button>
  </header>
}

view Source(id: Str, text: Str, review: Review, step: Step) {
  if step == :text {
    <textarea
      class="source"
      aria-label="Worksheet text"
      spellcheck="false"
      value={text}
      on.input={library.retype(id, value)}
      on.change={library.record_tasks(id)}
    ></textarea>
  } else {
    <div class="source"><Preview id={id} review={review} step={step}/></div>
  }
}
