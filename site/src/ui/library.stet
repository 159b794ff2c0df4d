// The worksheets that are saved in this browser.
import page
import storage
import widgets/toasts
import ../reading/worksheet { Worksheet }

live saved = storage.records<Worksheet>("worksheets")

pub live is_loading = @saved.is_loading

// Ids begin with the time, so these are in the order that they were added.
pub live ids = @saved.all.keys().sorted()

pub fn sheet(id: Str) -> Worksheet? { @saved.all.get(id) }

// Returns the worksheet's id. One that's pasted twice is only kept once.
pub fn add(text: Str) -> Text {
  for id, other in @saved.all {
    if other.text.trim() != text.trim() { continue }
    toasts.show("You already have that worksheet.")
    return id
  }

  id = "{Clock.now().ms()}-{@ids.size.zero_pad(4)}-{page.uuid().first_chars(4)}"
  @saved.set(id, Worksheet(text))
  id
}

pub action remove(id: Text) {
  overlap if running

  removed = sheet(id) else return
  @saved.remove(id)
  if await toasts.show_with_button("Worksheet deleted", "Bring it back") { @saved.set(id, removed) }
}
