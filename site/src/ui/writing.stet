// A tutor's words, each in its own direction whatever surrounds it.
import ../text/script { Direction, direction_of, line_direction, option_direction }

pub view Written(text: Str, direction: Direction? = none) {
  <bdi class="written" dir={(direction else direction_of(text)).name}>{text}</bdi>
}

// A question's words. Each line has its own direction, but stays on the question's side.
pub view Stem(text: Str) {
  direction = direction_of(text)

  <bdi class="written" dir={direction.name}>
    for at, line in text.lines() key at {
      if at > 0 { "\n" }
      <bdi dir={line_direction(line, direction).name}>{line}</bdi>
    }
  </bdi>
}

// An option of a question whose signs are drawn in the direction `signs`.
pub view Lettered(symbol: Str, text: Str, signs: Direction) {
  <bdi class="symbol">{symbol}</bdi>
  " "
  <Written text={text} direction={option_direction(text, signs)}/>
}

// Each line has its own direction, since a passage may quote the other language.
pub view Prose(text: Str) {
  for at, line in text.lines() key at {
    <p class="written" dir={direction_of(line).name}>{line}</p>
  }
}
