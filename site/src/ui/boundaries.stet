// What can be done to a boundary from its menu or the keyboard.
import widgets/menus { MenuItem }
import ../reading/pieces { Kind, Piece }
import ../reading/worksheet { Layout }
import ../text/script { Direction }
import ./library
import ./steps { Step, is_lit }

pub fn move(id: Str, from: Size, to: Int) {
  word = Size.of(to) else return
  reach = library.sheet(id)?.layout().reach(from) else return
  if not reach.has(word) { return }
  library.change(id, sheet => sheet.move_boundary(from, word))
  Window.focus("flag-{word}")
}

fn begin(id: Str, word: Size, kind: Kind) {
  library.change(id, sheet => sheet.begin(word, kind))
  Window.focus("flag-{word}")
}

fn remove(id: Str, word: Size) {
  if word > 0 { library.change(id, sheet => sheet.remove_boundary(word)) }
}

// An arrow moves the flag the way that it points, so Left is forward on an Arabic line.
pub fn press(id: Str, word: Size, direction: Direction, event: KeyEvent) {
  if event.alt or event.ctrl or event.meta { return }
  rightward = if direction == :rtl { -1 } else { 1 }
  match event.key {
    "ArrowRight" => move(id, word, word + rightward)
    "ArrowLeft" => move(id, word, word - rightward)
    "Delete" | "Backspace" => remove(id, word)
    else => return
  }

  event.prevent_default()
}

// The menu of a word, or of the flag in front of it. The word has a `direction` if it's a sign.
pub view BoundaryMenu(
  id: Str,
  layout: Layout,
  word: Size,
  direction: Direction?,
  step: Step,
  on.close,
) {
  at = layout.piece_at(word) else return
  piece = layout.pieces[at]
  is_boundary = piece.start == word

  <menus.ContextMenu anchor={:element("#word-{word}")} popup_label="Boundary" on.close={on.close()}>
    <small class="caption">
      "What begins at “" <bdi dir={direction?.name}>{layout.words[word].text}</bdi> "”?"
    </small>
    for kind in Kind.all.sorted_by(kind => not is_lit(step, kind)) {
      <menus.RadioItem
        checked={is_boundary and kind == piece.kind}
        on.click={begin(id, word, kind)}
      >
        <span class="swatch" data-piece={kind.name}></span>{kind.title}
      </menus.RadioItem>
    }
    <hr/>
    if is_boundary {
      <MenuItem disabled={word + 1 == piece.end} on.click={begin(id, word + 1, piece.kind)}>
        "Split after this word"
      </MenuItem>
      <MenuItem disabled={word == 0} on.click={remove(id, word)}>"Remove this boundary"</MenuItem>
    } else {
      <MenuItem on.click={move(id, piece.start, word)}>"Move the previous boundary here"</MenuItem>
      <MenuItem disabled={piece.end == layout.words.size} on.click={move(id, piece.end, word)}>
        "Move the next boundary here"
      </MenuItem>
    }
  </menus.ContextMenu>
}
