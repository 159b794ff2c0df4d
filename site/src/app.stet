import icons { Icon }
import widgets/shortcuts { Command }
import widgets/toasts
import widgets/tooltips
import ./ui/bank { Bank }
import ./ui/home { Home }
import ./ui/library
import ./ui/papers { Papers }
import ./ui/steps { Step }
import ./ui/workspace { Workspace }

type Screen = worksheets | bank | papers
type Travel = back | forward

const commands: List<Command<Travel>> = [
  Command { id: :back, label: "Undo", keys: "mod+z" },
  Command { id: :forward, label: "Redo", keys: "mod+shift+z" },
  Command { id: :forward, label: "Redo", keys: "mod+y" },
]

// The place is kept in the query string, so that Back and a reload work on any static host.
view Page(
  screen: Screen = :worksheets,
  sheet: Text = "",
  edit step: Step = :questions,
  question: Size? = none,
) at "/" {
  var listener = shortcuts.Listener()

  fn press(event: KeyEvent) {
    travel = @listener.press(event, commands) else return
    match travel {
      :back => library.undo_change(sheet)
      :forward => library.redo_change(sheet)
    }
  }

  // Every screen but a worksheet's own has just read them all.
  task keep_readings {
    run while sheet.is_empty()
    restart on library.ids

    library.remember_readings()
  }

  <title>"Worksheet to Question Bank"</title>
  <div class="shell" on.keydown={press(event)}>
    <header>
      <a class="brand" href="/"><Icon name={icons.library_big}/>"Worksheet to Question Bank"</a>
      <nav>
        <a href="/" aria-current={if screen == :worksheets { "page" }}>
          <Icon name={icons.scan_text}/>"Worksheets"
        </a>
        <a href="/?screen=bank" aria-current={if screen == :bank { "page" }}>
          <Icon name={icons.archive}/>"Bank"
        </a>
        <a href="/?screen=papers" aria-current={if screen == :papers { "page" }}>
          <Icon name={icons.files}/>"Papers"
        </a>
      </nav>
    </header>
    if library.is_loading {
      <main aria-busy="true"></main>
    } else if library.sheet(sheet) is some(open) {
      <Workspace key={sheet} id={sheet} sheet={open} step={edit @step} question={question}/>
    } else {
      match screen {
        :worksheets => <Home/>
        :bank => <Bank/>
        :papers => <Papers/>
      }
    }
    <toasts.ToastList/>
    <tooltips.Tooltips/>
  </div>
}
