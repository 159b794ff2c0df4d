// Gathers each question's pieces, and takes the labels and ticks off them.
import ../text/labels { Lettering, cut_letter, read_label, without_label }
import ../text/script { Direction, is_only_signs, last_char, question_direction, terms }
import ../text/words { Word }
import ./cues { section_name }
import ./find_options { is_separator }
import ./gaps { find_gap_fillers }
import ./miscuts
import ./numbered_headings { exam_name }
import ./pieces { Piece }
import ./pointers { points_at_another }
import ./sums { find_sums }
import ./ticks { after_tick, before_tick, without_ticks }
import ./true_false

// Why a question's options may have been misread. If several reasons apply, it has the first.
pub type Doubt =
  // They seem to be cut in the wrong places.
  | miscut
  // Their letters skip or repeat.
  | out_of_turn
  // The text can't settle whether they're its two letters, or the list that ends them, and the
  // editor hasn't marked both.
  | rival_list

// A question as the tutor wrote it. It's known by `start`, the position of its first word.
pub data Draft {
  key start: Size,
  // The tutor's number, in the tutor's digits. It's empty if there's none.
  label: Text,
  // The name of the last section that began above it.
  section: Text?,
  // Which task it has is up to the editor, so only a review fills this in.
  task: Text? = none,
  // That task without the lines that are under it.
  instruction: Text = "",
  stem: Text,
  options: List<Text>,
  // The letter that the tutor gave each option, or else the one for its position.
  symbols: List<Text>,
  lettering: Lettering,
  // The kind of letters that the tutor gave its options, such as "A." or "a)", if any.
  letter_style: Text? = none,
  doubt: Doubt?,
  ticked: List<Size>,
  answer_lines: List<Text>,
  // The first word of each option that has no letter or digit.
  sign_starts: List<Size>,
  // Its words say "the previous question" or the like.
  points_at_another: Bool = false,
  // It has no words, and its number is that of a gap in a text above it.
  fills_gap: Bool = false,
  // Its options are true and false, which its task gave it.
  is_statement: Bool = false,
}

pub fn Draft.number(self) -> Int? { script.read_number(@label) }

// Whether a letter in the key, or in an option such as "a and d", means the option that has it.
pub fn Draft.can_trust_letters(self) -> Bool { @doubt is not some(:miscut | :out_of_turn) }

// Whether its task has a text of its own. The editor may have marked both as one piece.
pub fn Draft.has_text_in_task(self) -> Bool {
  terms(@task else "").size > terms(@instruction.cut_text(":\n").0).size
}

pub fn Draft.direction(self) -> Direction { question_direction(@stem, @options) }

pub fn Draft.sign_direction(self) -> Direction { script.sign_direction(@stem, @options) }

pub fn gather(words: [Word], pieces: [Piece], marked_options: [Size] = []) -> List<Draft> {
  claim result.map(draft => draft.start)
    == pieces.filter(piece => piece.kind == :question).map(piece => piece.start)

  var drafts = List<Draft>(), section: Text? = none
  sums = find_sums(words, pieces)
  for at, piece in pieces {
    invariant drafts.map(draft => draft.start)
      == pieces[..at].filter(it => it.kind == :question).map(it => it.start)

    if piece.is_between_questions() or piece.kind == :key {
      section = piece.text(words).lines().filter_map(line => section_name(line)).last()
        else exam_name(piece, words)
        else section
    }

    if piece.kind != :question { continue }
    later = pieces[at + 1..]
    end = later.find_where(other => other.kind == :question) else later.size
    drafts.push(
      read_draft(words, piece, later[..end], section, sums.has(piece.start), marked_options)
    )
  }

  fillers = find_gap_fillers(words, pieces, drafts)
  cut_short = miscuts.find_cut_short(pieces, drafts)
  numbered = drafts.map(draft => draft.number()).group_by(number => number)
  drafts.map(draft => {
    own = if numbered.get(draft.number())?.size == 1 { draft.number() } else { none }
    Draft {
      ..draft,
      doubt: if cut_short.has(draft.start) { Doubt.miscut } else { draft.doubt },
      fills_gap: fillers.has(draft.start),
      points_at_another: points_at_another(draft.stem, own, not draft.label.is_empty()),
    }
  })
}

fn read_draft(
  words: [Word],
  question: Piece,
  parts: [Piece],
  section: Text?,
  is_sum: Bool,
  marked_options: [Size],
) -> Draft {
  written = without_bold(question.text(words))
  label = if is_sum { none } else { read_label(written) }
  var stem = copy label?.rest else written, option_texts = List<Text>(), answer_lines = List<Text>()
  for part in parts {
    text = part.text(words)
    match part.kind {
      :option => option_texts.push(text)
      :answer => answer_lines.push(text)
      :rest => if not terms(text).is_empty() {
        stem.add(if is_bracketed(option_texts) { " …… {text}" } else { " {text}" })
      }
      else => {}
    }
  }

  var options = keep_true_false_labels(read_options(option_texts))
  lettering = lettering_of(options, stem)
  var sign_starts = List<Size>()
  option_pieces = parts.filter(part => part.kind == :option)
  for position, part in option_pieces {
    if is_only_signs(options[position].text) { sign_starts.push(part.start) }
  }

  is_miscut = if is_bracketed(option_texts) {
    miscuts.is_unevenly_parted(words, option_pieces, options.map(option => option.text))
  } else {
    miscuts.has_stray_label(words, option_pieces, lettering)
      or miscuts.has_next_question(words[question.start..question.end])
  }

  labels = if is_bracketed(option_texts) {
    []
  } else {
    option_texts.filter_map(it => read_label(it))
  }

  letter_style = labels.first().map(it => "{lettering.symbol(0)}{it.shape}")

  // Options in two columns are read across, as a, c, b, d.
  in_order = options.sorted_by(option => option.position(lettering) else 0)
  if options.all(option => option.symbol is not none) and are_in_turn(in_order, lettering) {
    options = in_order
  }

  var ticked = List<Size>()
  for position, option in options {
    if option.is_ticked { ticked.push(position) }
  }

  doubt: Doubt? = if is_miscut {
    :miscut
  } else if not are_in_turn(options, lettering) {
    :out_of_turn
  } else if miscuts.has_rival_list(words, option_pieces)
      and not option_pieces.all(option => marked_options.has(option.start)) {
    :rival_list
  } else {
    none
  }

  Draft {
    start: question.start,
    label: label?.symbol else "",
    section,
    stem: stem.trim(),
    options: options.map(option => option.text),
    symbols: List.filled_by(options.size, at => options[at].symbol else lettering.symbol(at)),
    lettering,
    letter_style,
    doubt,
    ticked,
    answer_lines,
    sign_starts,
  }
}

// WhatsApp marks a bold line with a star at each end.
pub fn without_bold(text: Str) -> Text {
  (bold, some(after)) = (text.strip_prefix("*") else return text).cut_last('*') else return text
  "{bold}{after}"
}

// `written` is the text with its ticks still on.
data Option { symbol: Text?, text: Text, written: Text, is_ticked: Bool }

fn keep_true_false_labels(take options: List<Option>) -> List<Option> {
  pair = true_false.labeled_pair(options.map(option => option.written)) else return options
  List.filled_by(pair.size, at => {
    text = true_false.with_label_only(pair[at], pair)
    Option { ..options[at], text, is_ticked: text != pair[at] }
  })
}

fn Option.position(self, lettering: Lettering) -> Size? { lettering.position_of(try @symbol) }

fn are_in_turn(options: [Option], lettering: Lettering) -> Bool {
  for position, option in options {
    if option.symbol is not none and option.position(lettering) != position { return false }
  }

  true
}

fn lettering_of(options: [Option], stem: Str) -> Lettering {
  symbols = options.filter_map(option => option.symbol)
  if not symbols.is_empty() { return Lettering.of(symbols) }
  texts = options.map(option => copy option.text)
  if question_direction(stem, texts) == :rtl { :abjad } else { :lower }
}

// Whether the options share one pair of brackets, as in "(go - goes)".
fn is_bracketed(texts: [Text]) -> Bool {
  var first = texts.first()?.strip_prefix("(") else return false
  if last_char(first) is some(end) and is_separator(end) { _ = first.next_back() }
  not without_ticks(first).has(')')
}

// Whether these options are all different, and none has a letter or a digit.
pub fn are_signs(texts: List<Text>) -> Bool {
  options = read_options(texts).map(option => option.text)
  Set.of(options).size == options.size
    and options.all(option => not option.is_empty() and terms(option).is_empty())
}

fn read_options(take texts: List<Text>) -> List<Option> {
  if texts.is_empty() { return [] }
  last = texts.size - 1
  shares_brackets = is_bracketed(texts)
  var separated = List<Text>()
  for text in texts[..last] {
    separated.push(without_separator(text, shares_brackets: shares_brackets) else break)
  }

  if separated.size == last { texts = separated + [texts[last]] }

  if shares_brackets {
    texts[0] = Text(texts[0].trim_prefix("("))
    texts[last] = Text(texts[last].trim_suffix(")"))
    return texts.map(text => untick(text))
  }

  has_labels = texts.any(text => read_label(text) is not none)
  List.filled_by(texts.size, position => read_option(texts[position], position, has_labels))
}

// An option without the comma or dash that parts it from the next, if it has one. Its tick may come
// after that.
pub fn without_separator(text: Str, shares_brackets: Bool = false) -> Text? {
  var unticked = text
  while before_tick(unticked) is some(before) and not without_label(before).is_empty() {
    unticked = before
  }

  if not ends_in_separator(unticked, shares_brackets) { return none }
  "{without_last_char(unticked)}{text[unticked.size..]}"
}

// Between lettered options, a dash has to stand alone, since it's part of "un-" or "Cl-".
fn ends_in_separator(text: Str, shares_brackets: Bool) -> Bool {
  end = last_char(text) else return false
  if without_label(text).char_count() == 1 { return false }
  end is ',' | '،'
    or (is_separator(end) and (shares_brackets or text.words().list().last() == "{end}"))
}

fn read_option(text: Str, position: Int, has_labels: Bool) -> Option {
  // A tick may come before the label, as well as on either side of the option's words.
  crossed = true_false.after_cross(text)
  var labeled = crossed else text
  while after_tick(labeled) is some(after) { labeled = after }
  (symbol, rest) = cut_label(labeled, position, has_labels) else return untick(text)
  inner = untick(rest)
  if labeled == text { return Option { ..inner, symbol } }
  whole = untick("{text[..text.size - labeled.size].trim()} {rest.trim()}")
  if crossed is not none { return Option { ..whole, symbol } }
  Option { ..whole, symbol, text: inner.text, is_ticked: true }
}

fn cut_label(text: Str, position: Int, has_labels: Bool) -> (Text, Text)? {
  if read_label(text) is some(label) { return (label.symbol, label.rest) }

  // The tutor has left out a label's bracket, as in "c Luxor".
  (symbol, rest) = try cut_letter(text)
  is_due = has_labels and Lettering.lower.position_of(symbol) == position
  if is_due and rest != rest.trim_start() { (symbol, rest) } else { none }
}

// A tick that's left on would give the answer away.
fn untick(text: Str) -> Option {
  rest = without_ticks(text)
  Option {
    symbol: none,
    text: rest.replace("\n", " "),
    written: text.trim().replace("\n", " "),
    is_ticked: rest.size < text.trim().size,
  }
}

fn without_last_char(text: Str) -> Text {
  var rest = text
  _ = rest.next_back()
  rest.trim()
}
