// One worksheet, and the steps through it.
import widgets/tabs
import ../reading/review { Review }
import ../reading/worksheet { Worksheet }
import ./preview { Preview }
import ./steps { Step }

pub view Workspace(id: Text, sheet: Worksheet, edit step: Step) {
  live review = Review(sheet)

  <main class="workspace">
    <header class="row"><h1><bdi>{sheet.name()}</bdi></h1></header>
    <tabs.Tabs
      id="steps"
      aria-label="Steps"
      items={Step.all}
      selected={@step}
      on.select={@step = value}
    >
      view label(item) { {item.title} }
    </tabs.Tabs>
    <tabs.Panel id="steps">
      <div class="sheet source"><Preview layout={@review.layout} step={@step}/></div>
    </tabs.Panel>
  </main>
}
