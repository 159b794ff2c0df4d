// The screen that sets up, shows, prints and downloads the papers.
import browser
import icons { Icon }
import widgets/tabs
import ../bank/paper { Paper }
import ../bank/paper_text { write_key, write_paper }
import ./library
import ./paper_set
import ./paper_sheets { KeySheet, PaperSheet }

type Printout = papers | keys

pub view Papers() {
  var printout = Printout.papers
  live is_empty = paper_set.bank.is_empty()

  action print(what: Printout) {
    restart if running

    @printout = what
    await next_draw()
    Window.print()
  }

  // The browser's own Print command must never hand out the keys.
  task put_keys_away {
    loop {
      await Window.wait_for(["afterprint"])
      @printout = :papers
    }
  }

  <main class="flow on-screen">
    <header>
      <hgroup>
        <h1>"Practice papers"</h1>
        <p>"The same questions, shuffled afresh for each paper. Each has its own key."</p>
      </hgroup>
      <button disabled={@is_empty} on.click={print(:keys)}>"Print keys"</button>
      <button class="primary" disabled={@is_empty} on.click={print(:papers)}>
        <Icon name={icons.printer}/>"Print papers"
      </button>
    </header>
    <div class="desk">
      <SetupForm/>
      if @is_empty {
        <p class="empty">
          "There’s nothing to shuffle yet. Add or tick a worksheet that has ready questions."
        </p>
      } else {
        <PaperTabs papers={paper_set.papers} title={paper_set.setup.title}/>
      }
    </div>
  </main>
  <div class="on-paper">
    for made in paper_set.papers {
      if @printout == :keys {
        <KeySheet paper={made}/>
      } else {
        <PaperSheet paper={made} title={paper_set.setup.title}/>
      }
    }
  </div>
}

view SetupForm() {
  setup = paper_set.setup
  available = paper_set.bank.size

  <div class="stack setup">
    <label>
      "Title"
      <input dir="auto" value={setup.title} on.input={paper_set.set_title(value)}/>
    </label>
    <label>
      {setup.count.with_noun("paper", "papers")}
      <input
        type="range"
        aria-label="Number of papers"
        min="1"
        max="26"
        value={setup.count}
        on.input={paper_set.set_count(value)}
      />
    </label>
    if available > 1 {
      <label>
        "{paper_set.length} of {available} questions"
        <input
          type="range"
          key={available}
          aria-label="Questions on each"
          min="1"
          max={available}
          value={paper_set.length}
          on.input={paper_set.set_length(value)}
        />
      </label>
    }
    <label>
      <input
        type="checkbox"
        checked={setup.spreads_answers}
        on.change={paper_set.set_spreading(checked)}
      />
      "Spread the answers evenly"
    </label>
    if not library.shelf.is_empty() { <Sources left_out={setup.left_out}/> }
    <button disabled={available == 0} on.click={paper_set.reshuffle()}>
      <Icon name={icons.shuffle}/>"Shuffle again"
    </button>
    if paper_set.held_count > 0 {
      <a href="/?screen=bank">
        "{paper_set.held_count.with_noun("question is", "questions are")} held back"
      </a>
    }
  </div>
}

view Sources(left_out: [Text]) {
  <fieldset>
    <legend>"From"</legend>
    for shelved in library.shelf {
      <label>
        <input
          type="checkbox"
          checked={not left_out.has(shelved.id)}
          on.change={paper_set.include(shelved.id, checked)}
        />
        <bdi>{shelved.name}</bdi>
      </label>
    }
  </fieldset>
}

view PaperTabs(papers: [Paper], title: Str) {
  var name = "A"
  live shown = papers.first_where(made => made.name == @name) else papers[0]

  fn download(text: Str, suffix: Str) {
    Files.download(File([text], "paper-{@shown.name}-{paper_text.code(@shown)}{suffix}.txt"))
  }

  <div class="stack showing">
    <div class="row">
      <tabs.Tabs
        id="papers"
        class="paper-tabs"
        aria-label="Paper to show"
        items={papers.map(made => made.name)}
        selected={@shown.name}
        on.select={@name = value}
      >
        view label(item) { "Paper {item}" }
      </tabs.Tabs>
      <button class="ghost end" on.click={download(write_paper(@shown, title), "")}>
        <Icon name={icons.download}/>"Paper as text"
      </button>
      <button class="ghost" on.click={download(write_key(@shown), "-key")}>
        <Icon name={icons.download}/>"Key as text"
      </button>
    </div>
    <tabs.Panel id="papers" class="spread">
      <div class="sheet page"><PaperSheet paper={@shown} title={title}/></div>
      <div class="sheet slip"><KeySheet paper={@shown}/></div>
    </tabs.Panel>
  </div>
}
