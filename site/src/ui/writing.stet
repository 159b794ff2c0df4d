// A tutor's words, each in its own direction whatever surrounds it.
import ../text/script { Direction, direction_of, option_direction }

pub view Written(text: Str, direction: Direction? = none) {
  <bdi class="written" dir={(direction else direction_of(text)).name}>{text}</bdi>
}

// An option of a question that reads in the direction `asked`.
pub view Lettered(symbol: Str, text: Str, asked: Direction) {
  <bdi class="symbol">{symbol}</bdi>
  " "
  <Written text={text} direction={option_direction(text, asked)}/>
}

// Each line has its own direction, since a passage may quote the other language.
pub view Prose(text: Str) {
  for at, line in text.lines() key at {
    <p class="written" dir={direction_of(line).name}>{line}</p>
  }
}
