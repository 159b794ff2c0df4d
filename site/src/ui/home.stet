// The first screen, where a worksheet is pasted and the saved ones are listed.
import icons { Icon }
import router
import uploads
import widgets/toasts
import ../reading/shelf { Shelved }
import ../samples/samples
import ./holds { Tally }
import ./library
import ./specimen { Specimen }

// It's kept here so that it outlasts a look at another screen.
var pasted = ""

fn open(text: Str) { router.push("/?sheet={library.add(text)}") }

action open_files(files: List<File>) {
  queue if running

  for file in files {
    text = await Files.read_text(file) else ""
    if text.is_blank() or text.has(0) {
      toasts.show(
        "That file has no plain UTF-8 text. Open it, and paste its text here.",
        kind: :error,
      )
    } else if files.size == 1 {
      open(text)
    } else {
      _ = library.add(text)
    }
  }
}

pub view Home() {
  <main class="flow home">
    <div class="hero">
      <div class="stack">
        <p class="motto" lang="ar"><bdi>"من ورقة العمل إلى بنك الأسئلة"</bdi></p>
        <h1>"Paste a tutor’s quiz. Get questions you can trust."</h1>
        <p class="lead">
          "Arabic, English or both at once. Each question is reunited with its options, its passage "
          "and its answer, and any that’s in doubt is held back for you."
        </p>
        <Specimen/>
      </div>
      <PasteForm/>
    </div>
    if not library.ids.is_empty() {
      <section>
        <h2>"Your worksheets"</h2>
        <ul class="list" tabindex="-1">
          for shelved in library.shelf.reversed() { <SheetRow shelved={shelved}/> }
        </ul>
      </section>
    }
  </main>
}

view PasteForm() {
  fn submit() {
    if @pasted.is_blank() { return }
    open(@pasted)
    @pasted = ""
  }

  <uploads.DropZone class="sheet paste" on.files={open_files(value)}>
    <form class="stack" on.submit={submit()}>
      <textarea
        aria-label="Worksheet text"
        dir="auto"
        spellcheck="false"
        placeholder="Paste a worksheet here, or drop a .txt file.\nالصق ورقة الأسئلة هنا"
        value={edit @pasted}
      ></textarea>
      <div class="row">
        <button class="primary" disabled={@pasted.is_blank()}>
          <Icon name={icons.scan_text}/>"Find the questions"
        </button>
        <uploads.FileButton accept=".txt,text/plain" on.files={open_files(value)}>
          "Open files"
        </uploads.FileButton>
        <small class="muted end">"Nothing leaves this browser."</small>
      </div>
    </form>
    <div class="row samples">
      <span class="muted">"Or try a sample"</span>
      <button class="small" on.click={open(samples.revision)}>"Mixed revision"</button>
      <button class="small" on.click={open(samples.grammar)}>"Grammar quiz"</button>
      <button class="small" lang="ar" on.click={open(samples.science)}>"علوم ورياضيات"</button>
    </div>
  </uploads.DropZone>
}

view SheetRow(shelved: Shelved) {
  <li>
    <div><a href="/?sheet={shelved.id}"><bdi>{shelved.name}</bdi></a></div>
    <Tally review={shelved.review}/>
    <button
      class="ghost icon"
      aria-label="Delete {shelved.name}"
      on.click={library.remove(shelved.id)}
    >
      <Icon name={icons.trash_2}/>
    </button>
  </li>
}
