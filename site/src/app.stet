import icons { Icon }
import widgets/toasts
import ./ui/home { Home }
import ./ui/library
import ./ui/steps { Step }
import ./ui/workspace { Workspace }

// The place is kept in the query string, so that Back and a reload work on any static host.
view Page(sheet: Text = "", edit step: Step = :questions) at "/" {
  <title>"Worksheet to Question Bank"</title>
  <div class="shell">
    <header>
      <a class="brand" href="/"><Icon name={icons.library_big}/>"Worksheet to Question Bank"</a>
    </header>
    if library.is_loading {
      <main aria-busy="true"></main>
    } else if library.sheet(sheet) is some(open) {
      <Workspace key={sheet} id={sheet} sheet={open} step={edit @step}/>
    } else {
      <Home/>
    }
    <toasts.ToastList/>
  </div>
}
