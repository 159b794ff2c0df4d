// Finds the answer lines that don't have exactly one line to themselves.
import ../text/labels { Lettering, read_label }
import ../text/script { first_char, is_arabic_letter, terms }
import ../text/words { Span, Word, join }
import ./cues
import ./find_options { find_lettered, find_options }

// An answer that has more words than this is known by its first ones.
const answer_reach = 12

// An answer may follow the options on their own line. Left there, it would be printed with them.
pub fn find_inline_answer(words: [Word]) -> Size? {
  for start in 1..words.size {
    if not cues.may_begin_answer(words[start].text) { continue }
    text = join(words[start..].first_items(answer_reach))
    answer = cues.after_answer_heading(text) else continue
    heading = text[..text.size - answer.size]
    if may_end_option(heading) and words[start].gap == :space { continue }

    // "c) Answer a" is an option.
    is_option = not heading.has(':') and read_label(words[start - 1].text)?.rest == ""
    if is_option or has_option_after(start, words) { continue }
    if find_options(words[..start]) is not none { return start }
  }

  none
}

// Whether the options' letters run on past this word, as they do in "c) a solution: salt d) air".
fn has_option_after(word: Size, words: [Word]) -> Bool {
  starts = find_lettered(words) else return false
  last = starts[starts.size - 1]
  label = read_label(join(words[last..])) else return false
  last > word and Lettering.lower.position_of(label.symbol) == starts.size - 1
}

// Whether a heading may begin with an option's words, as in "turn right Answer: b" and "the same as
// answer a".
fn may_end_option(heading: Str) -> Bool {
  if first_char(heading) is some('A'..='Z' | '(' | '[' | '*') { return false }
  is_bare = terms(heading).size == 1 and not heading.has(':') and not heading.has('/')
  is_another_word = first_char(heading) is some('a'..='z')
    and heading.char_list().any(char => char is 'A'..='Z' or is_arabic_letter(char))
  is_bare or is_another_word
}

// The answer in "1. Why? (Answer: b)", given the words before a question's options.
pub fn find_bracketed_answer(stem: [Word]) -> Size? {
  for start in max(Int(stem.size) - answer_reach, 1)..stem.size {
    if first_char(stem[start].text) is not some('(' | '[') { continue }
    if cues.is_bracketed_answer(join(stem[start..])) { return Size.of(start) }
  }

  none
}

// "Answer:" over one option's letter is read as one line. Over several, it heads a list.
pub fn with_answers_joined(lines: [Span], words: [Word]) -> List<Span> {
  texts = lines.map(line => join(words[line.start..line.end]))
  var joined = List<Span>()
  for at, line in lines {
    is_answer = at > 0
      and texts[at - 1].ends_with(":")
      and cues.names_answers(texts[at - 1])
      and cues.is_answer_line("{texts[at - 1]} {texts[at]}")
      and is_lettered(texts[at])
      and not is_lettered(texts.get(at + 1) else "")
      and find_lettered(words[lines[at - 1].start..line.end]) is none
    if is_answer { joined[joined.size - 1].end = line.end } else { joined.push(line) }
  }

  joined
}

fn is_lettered(line: Str) -> Bool {
  cues.is_lone_letter(line) or (read_label(line) is some(label) and label.number() is none)
}
