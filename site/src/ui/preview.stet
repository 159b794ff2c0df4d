// The worksheet as it was typed, with a flag at each boundary.
import page
import extra/sortable/dragging { Point }
import ../reading/preview_lines { Line, PlacedWord, Run, preview_lines }
import ../reading/review { Review }
import ../reading/sign_directions { sign_directions }
import ../text/script { Direction }
import ../text/words { Span }
import ./boundaries { BoundaryMenu }
import ./steps { Step, is_lit }

// A flag that's being dragged. Nothing changes until it's dropped, so the words hold still.
data Drag { from: Size, to: Size }

var held: Drag? = none
var menu_word: Size? = none
var pointed_out: Size? = none

// Scrolls to the piece that begins at this word, and draws the eye to it.
pub fn point_out(start: Size) {
  @pointed_out = start
  Window.scroll_into_view("word-{start}")
}

pub view Preview(id: Str, review: Review, step: Step) {
  live signs = sign_directions(review)
  live lines = preview_lines(review, @signs)
  live drag = dragging.drag<Size>(
    on.lift: aim(value),
    on.follow: if @held?.from is some(from) { aim(from) },
    on.drop: drop_flag(),
    on.cancel: @held = none,
  )

  fn aim(from: Size) {
    @held = Drag { from, to: nearest_word(review.layout.reach(from) else return, @drag.pointer) }
  }

  fn drop_flag() {
    if @held.take() is some(dropped) { boundaries.move(id, dropped.from, dropped.to) }
  }

  task give_up_on_escape {
    run while @held is not none

    await Window.wait_for_key("Escape")
    @drag.stop()
    @held = none
  }

  // Back can leave a worksheet in the middle of a gesture.
  task start_afresh {
    @held = none
    @menu_word = none
    @pointed_out = none
  }

  <div
    class="preview"
    class.dragging={@held is not none}
    role="group"
    aria-label="Preview"
    tabindex="-1"
  >
    for line in @lines {
      <p dir={line.direction.name} class.after-blank={line.is_after_blank}>
        for run in line.runs {
          <RunOfWords run={run} direction={line.direction} is_lit={is_lit(step, run.piece.kind)}>
            <button
              class="flag"
              id="flag-{run.start}"
              aria-label="{run.piece.kind.title}: {run.opening()}"
              aria-haspopup="menu"
              data-tip={run.piece.kind.title}
              on.pointerdown={@drag.begin(run.start, event.handle, on_handle: true)}
              on.click={@menu_word = run.start}
              on.keydown={boundaries.press(id, run.start, line.direction, event)}
            ></button>
          </RunOfWords>
          " "
        }
      </p>
    }
  </div>
  if @menu_word is some(word) {
    <BoundaryMenu
      key={word}
      id={id}
      layout={review.layout}
      word={word}
      direction={@signs.get(word)}
      step={step}
      on.close={@menu_word = none}
    />
  }
}

fn nearest_word(reach: Span, pointer: Point) -> Size {
  var nearest = reach.start, least: F64? = none
  for word in reach.start..reach.end {
    box = page.rect("#word-{word}") else continue
    across = (pointer.x - pointer.x.clamp(box.x, box.x + box.width)).abs()
    down = (pointer.y - pointer.y.clamp(box.y, box.y + box.height)).abs()

    // Any word on the pointer's line is nearer than one on another.
    distance = across + down * 1000.0
    if least is some(best) and best <= distance { continue }
    (nearest, least) = (word, distance)
  }

  nearest
}

// `children` is the flag, which is drawn if the run begins its piece.
view RunOfWords(run: Run, direction: Direction, is_lit: Bool, children: view()) {
  <span
    class="run"
    data-piece={run.piece.kind.name}
    class.lit={is_lit}
    class.pointed-out={@pointed_out == run.piece.start}
  >
    <span class="opening">
      if run.start == run.piece.start { children() }
      <bdi class="label" dir={direction.name}><Words placed={run.label}/></bdi>
    </span>
    if not run.label.is_empty() { "\u{a0}" }
    <bdi dir={run.direction.name}><Words placed={run.body}/></bdi>
  </span>
}

// Words aren't tab stops. By keyboard, a boundary is added from a flag's menu and then moved.
view Words(placed: [PlacedWord]) {
  for index, word in placed {
    if index > 0 and word.is_spaced { " " }
    <span
      class="word"
      role="presentation"
      id="word-{word.at}"
      dir={word.direction?.name}
      class.aimed={@held?.to == word.at or @menu_word == word.at}
      class.crossed={@held is some(it) and min(it.from, it.to) <= word.at < max(it.from, it.to)}
      on.click={@menu_word = word.at}
    >
      {word.text}
    </span>
  }
}
