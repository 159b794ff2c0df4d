// A tutor's words, each in its own direction whatever surrounds it.
import ../text/script { direction_of }

pub view Written(text: Str) {
  <bdi class="written" dir={direction_of(text).name}>{text}</bdi>
}

pub view Lettered(symbol: Str, text: Str) {
  <bdi class="symbol">{symbol}</bdi>
  " "
  <Written text={text}/>
}

// Each line has its own direction, since a passage may quote the other language.
pub view Prose(text: Str) {
  for at, line in text.lines() key at {
    <p class="written" dir={direction_of(line).name}>{line}</p>
  }
}
