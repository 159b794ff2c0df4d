// The worksheets that are saved in this browser.
import page
import storage
import extra/undo { History }
import widgets/toasts
import ../bank/bank_files { Filed }
import ../older/choices
import ../older/editions { brought_forward }
import ../reading/edits { only_adds }
import ../reading/review { Review }
import ../reading/shelf { Shelved, compare_copies }
import ../reading/worksheet { Worksheet }

// Undo would erase another tab's work, so its history ends there.
live saved = storage.records<Worksheet>("worksheets", on.outside_change: forget_history())

var histories = Map<Text, History<Worksheet>>()

// The field that the last change was typed in, since a burst of typing is one step to undo.
var typing_in: Text? = none

// The worksheet as it was before she began typing at the place where she is.
var before_typing: Worksheet? = none

const max_undo_steps = 200

live has_older = @saved.all.any((_, it) => it.edition != :current)

pub live is_loading = @saved.is_loading or @has_older

task bring_older_forward {
  run while @has_older

  for id in @ids {
    it = sheet(id) else continue
    if it.edition != :current { @saved.set(id, brought_forward(it)) }
  }
}

// Ids begin with the time, so these are in the order that they were added.
pub live ids = @saved.all.keys().sorted()

pub fn sheet(id: Str) -> Worksheet? { @saved.all.get(id) }

pub fn sheets_other_than(id: Str) -> List<(Text, Worksheet)> {
  all = @saved.all
  @ids.filter(other => other != id).map(other => (other, all[other]))
}

data Reading { sheet: Worksheet, review: Review }

// Each worksheet bears on the others, and reading them all again after a change would be slow.
var remembered = Map<Text, Reading>()

// A worksheet as it reads alone.
pub fn read_alone(id: Str, current: Worksheet) -> Shelved {
  review = if @remembered.get(id) is some(known) and known.sheet == current {
    known.review
  } else {
    Review(current)
  }

  Shelved { id, name: current.name(), review }
}

live each_alone = @ids.map(id => read_alone(id, @saved.all[id]))

// Every worksheet, read through and compared with the others.
pub live shelf = compare_copies(@each_alone)

pub fn remember_readings() {
  @remembered =
    Map.of(@each_alone, it => (it.id, Reading { sheet: @saved.all[it.id], review: it.review }))
}

pub fn filed(source: Shelved) -> List<Filed> {
  source.review.findings.filter_map(finding => {
    finding.question()
      .map(question => Filed { worksheet: source.name, number: finding.name, question })
  })
}

// Returns the worksheet's id. One that's pasted twice is only kept once.
pub fn add(text: Str) -> Text {
  for id, other in @saved.all {
    if other.text.trim() != text.trim() { continue }
    toasts.show("You already have that worksheet.")
    return id
  }

  id = "{Clock.now().ms()}-{@ids.size.zero_pad(4)}-{page.uuid().first_chars(4)}"
  @saved.set(id, Worksheet(text))
  id
}

pub action remove(id: Text) {
  overlap if running

  removed = sheet(id) else return
  @saved.remove(id)
  if await toasts.show_with_button("Worksheet deleted", "Bring it back") { @saved.set(id, removed) }
}

// Changes a worksheet and saves it. `field` names the field that was typed in, if one was.
pub fn change(id: Str, make_change: fn(edit Worksheet), field: Str? = none) {
  burst = field.map(name => "{id}/{name}")
  is_new_step = burst is none or burst != @typing_in
  if is_new_step { record_tasks(id) }
  before = sheet(id) else return
  var changed = copy before
  make_change(edit changed)
  if changed == before { return }
  if is_new_step {
    @histories.get_or_insert(id, History<Worksheet>.new(max_steps: max_undo_steps)).record(before)
  }

  @typing_in = burst
  @saved.set(id, changed)
}

// A line that's typed above another is part of that one until she presses Enter, and takes its
// boundary. So the worksheet is then changed as if the whole line had been pasted. In the same
// way, one that's rubbed out from the start of the next is taken as cut out whole.
pub fn retype(id: Str, text: Str) {
  is_typing = @typing_in == "{id}/text"
  if not is_typing { record_tasks(id) }
  current = sheet(id) else return
  goes_on = is_typing
    and @before_typing is some(it)
    and (only_adds(it.text.bytes, text.bytes)
      or (text.size < current.text.size and only_adds(text.bytes, it.text.bytes)))
  if not goes_on { @before_typing = current }

  origin = copy (@before_typing else current)
  ends_line =
    text.count("\n") > current.text.count("\n") and only_adds(origin.text.lines(), text.lines())
  cuts_line =
    text.count("\n") < origin.text.count("\n") and only_adds(text.lines(), origin.text.lines())
  change(id, sheet => {
    if ends_line or cuts_line { sheet = copy origin }
    sheet.rewrite(text)
  }, field: "text")
}

// This waits for her to finish typing, so that a task isn't recorded when it's half written.
pub fn record_tasks(id: Str) {
  before = sheet(id) else return
  var recorded = copy before
  choices.record_first_tasks(edit recorded)
  if recorded != before { @saved.set(id, recorded) }
}

pub fn can_undo(id: Str) -> Bool { @histories.get(id)?.can_undo() else false }

pub fn can_redo(id: Str) -> Bool { @histories.get(id)?.can_redo() else false }

pub fn undo_change(id: Str) { travel(id, (history, current) => history.undo(edit current)) }

pub fn redo_change(id: Str) { travel(id, (history, current) => history.redo(edit current)) }

fn travel(id: Str, step: fn(edit History<Worksheet>, edit Worksheet) -> Bool) {
  var current = sheet(id) else return
  if edit @histories.get(id) is some(history) { _ = step(edit history, edit current) }
  @typing_in = none
  @saved.set(id, current)
}

fn forget_history() {
  @histories.clear()
  @typing_in = none
}
