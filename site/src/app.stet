import icons { Icon }
import widgets/toasts
import ./ui/home { Home }

view Page() {
  <div class="shell">
    <header>
      <a class="brand" href="/"><Icon name={icons.library_big}/>"Worksheet to Question Bank"</a>
    </header>
    <Home/>
    <toasts.ToastList/>
  </div>
}
