// What the tests use to write a worksheet, and to read back what became of its questions.
import ../bank/question { Hold, Question }
import ../text/words { split_words }
import ./review { Review, Verdict }
import ./worksheet { Worksheet }

// A line that's just a number stands for a whole question.
pub fn sheet_of(lines: [Str]) -> Worksheet {
  text =
    lines.map(line => if line.to_int() is none { Text(line) } else { "{line}. hot a) x ✓ b) y" })
  Worksheet(text.join("\n"))
}

// The options "item0", "item1" and so on, with these letters.
pub fn with_labels(letters: Str, shape: Str, gap: Str, ticked: Int = -1, tick: Str = "") -> Text {
  all = letters.words().list()
  options = List.filled_by(all.size, at => {
    "{gap}{if at == ticked { tick } else { "" }}{shape.replace("#", all[at])}item{at}"
  })

  options.join("")
}

// The position of the first word that's spelled so.
pub fn place_of(word: Str, text: Str) -> Size {
  split_words(text).find_where(it => it.text == word) else panic("it has that word")
}

// Each piece, with its kind.
pub fn shown(sheet: Worksheet) -> Text {
  layout = sheet.layout()
  layout.pieces.map(piece => "{piece.kind.name}[{piece.text(layout.words)}]").join(" ")
}

pub fn verdicts(sheet: Worksheet) -> List<Verdict> { Review(sheet).findings.map(it => it.verdict) }

// Each ready question as `show` writes it, and for each other why it's held back.
pub fn describe(sheet: Worksheet, show: fn(Question) -> Text) -> List<Text> {
  verdicts(sheet).map(verdict => match verdict {
    :ready(question) => show(question)
    :held(hold) => Text(hold.name)
  })
}

pub fn outcomes(sheet: Worksheet) -> List<Text> { describe(sheet, it => Text(it.answer_text())) }

pub fn stems_and_answers(text: Str) -> List<Text> {
  describe(Worksheet(text), it => "{it.stem} = {it.answer_text()}")
}

pub fn in_full(sheet: Worksheet) -> List<Text> {
  describe(sheet, it => "{it.stem} [{it.options.join("|")}] = {it.answer_text()}")
}

// What each question shares with others: its passage, and its task or "-".
pub fn shared(sheet: Worksheet) -> List<Text> {
  describe(sheet, it => "{passage_of(it)}{it.task else "-"}")
}

pub fn holds(text: Str) -> List<Hold?> { Review(Worksheet(text)).findings.map(it => it.hold()) }

// What reaches the bank, with nothing for a question that's held back.
pub fn imported(text: Str) -> List<Text> {
  Review(Worksheet(text))
    .ready()
    .map(it => "{passage_of(it)}{it.stem} {it.options.join("|")} = {it.answer_text()}")
}

pub fn ready_answers(text: Str) -> List<Text> {
  Review(Worksheet(text)).ready().map(it => Text(it.answer_text()))
}

fn passage_of(question: Question) -> Text {
  if question.passage is some(text) { "<{text}> " } else { "" }
}
