// The worksheet as it was typed, with a flag at each boundary.
import ../reading/pieces { Kind, Piece }
import ../reading/preview_lines { Line, PlacedWord, preview_lines }
import ../reading/worksheet { Layout }
import ./steps { Step, is_lit }

pub view Preview(layout: Layout, step: Step) {
  live lines = preview_lines(layout)

  <div class="preview" role="group" aria-label="Preview" tabindex="-1">
    for line in @lines {
      <p dir={line.direction.name} class.after-blank={line.is_after_blank}>
        for run in line.runs {
          <span
            class="run"
            data-piece={run.piece.kind.name}
            class.lit={is_lit(step, run.piece.kind)}
          >
            <span class="opening">
              if run.start == run.piece.start { <Flag piece={run.piece}/> }
              <bdi class="label" dir={line.direction.name}><Words words={run.label}/></bdi>
            </span>
            if not run.label.is_empty() { "\u{a0}" }
            <bdi dir={run.direction.name}><Words words={run.body}/></bdi>
          </span>
          " "
        }
      </p>
    }
  </div>
}

view Words(words: [PlacedWord]) {
  for index, word in words {
    if index > 0 and word.is_spaced { " " }
    <span class="word" id="word-{word.at}">{word.text}</span>
  }
}

view Flag(piece: Piece) { <span class="flag"></span> }
