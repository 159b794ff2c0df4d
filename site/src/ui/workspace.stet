// One worksheet, and the steps through it.
import icons { Icon }
import widgets/tabs
import ../reading/review { Review }
import ../reading/worksheet { Worksheet }
import ./library
import ./preview { Preview }
import ./steps { Step }

pub view Workspace(id: Text, sheet: Worksheet, edit step: Step) {
  live review = Review(sheet)

  <main class="workspace">
    <TitleBar id={id} title={sheet.title}/>
    <tabs.Tabs
      id="steps"
      aria-label="Steps"
      items={Step.all}
      selected={@step}
      on.select={@step = value}
    >
      view label(item) { {item.title} }
    </tabs.Tabs>
    <tabs.Panel id="steps" class="step">
      <p class="muted">{steps.hint(@step)}</p>
      <Source id={id} text={sheet.text} review={@review} step={@step}/>
    </tabs.Panel>
  </main>
}

view TitleBar(id: Str, title: Str) {
  <header class="title-bar">
    <input
      class="title"
      aria-label="Worksheet title"
      placeholder="Untitled worksheet"
      dir="auto"
      value={title}
      on.input={library.change(id, sheet => sheet.title = copy value, field: "title")}
    />
    <button
      class="ghost icon"
      aria-label="Undo"
      data-tip="Undo"
      disabled={not library.can_undo(id)}
      on.click={library.undo_change(id)}
    >
      <Icon name={icons.undo_2}/>
    </button>
    <button
      class="ghost icon"
      aria-label="Redo"
      data-tip="Redo"
      disabled={not library.can_redo(id)}
      on.click={library.redo_change(id)}
    >
      <Icon name={icons.redo_2}/>
    </button>
  </header>
}

view Source(id: Str, text: Str, review: Review, step: Step) {
  if step == :text {
    <textarea
      class="sheet source"
      aria-label="Worksheet text"
      spellcheck="false"
      value={text}
      on.input={library.change(id, sheet => sheet.rewrite(value), field: "text")}
    ></textarea>
  } else {
    <div class="sheet source"><Preview id={id} layout={review.layout} step={step}/></div>
  }
}
