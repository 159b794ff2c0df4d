// Reads an instruction that stands over questions, such as "Part A: Round each number:".
import ../text/labels { is_closer, read_label }
import ../text/script {
  cut_while, cut_word, first_char, fold, is_digit, is_letter, is_sign, last_char, terms,
}
import ./cues
import ./passages { named_numbers }
import ./statements { asks_true_or_false }
import ./ticks { has_mark }

// `text` has no heading's name, and none of the `numbers` of the questions that it names.
pub data Instruction {
  text: Text,
  numbers: List<Int>,
  // It has no other command than to read, so it's no task.
  only_reads: Bool = false,
}

// The editor may call any words a task, so these needn't begin with a command.
pub fn Instruction.new(written: Str) -> Instruction {
  said = without_numbers(after_names(without_emphasis(written)))
  if said.text.is_empty() { Instruction { ..said, text: written } } else { said }
}

// The instruction on a line that begins with a command.
pub fn read_instruction(line: Str) -> Instruction? {
  unnamed = after_names(without_emphasis(line))
  first = fold(cut_word(unnamed).0)
  if not (is_command(first) or openers.has(first) or question_nouns.has(first)) { return none }
  said = without_numbers(unnamed)
  verb = fold(cut_word(said.text).0)
  is_meant = not said.numbers.is_empty() and is_one_of(doubtful_commands, verb)
  if is_meant or begins_with_command(unnamed) or begins_with_command(said.text) {
    said
  } else {
    none
  }
}

// "Read the letter:", which keeps its text as "Read and choose:" does.
pub fn read_request(line: Str) -> Instruction? {
  text = try bare_request(line)
  if only_reads_directions(line) or cues.is_passage_heading(line) { return none }
  Instruction { text, numbers: [], only_reads: true }
}

// A line without its name, if it says only to read something and ends in a colon.
fn bare_request(line: Str) -> Str? {
  if not ends_in_colon(line) { return none }
  unnamed = after_names(without_emphasis(line))
  is_request = fold(cut_word(unnamed).0) is "read" | "اقرا" and read_instruction(line) is none
  if is_request { unnamed } else { none }
}

const direction_nouns = terms("""
  question questions instruction instructions directions سؤال السؤال أسئلة الأسئلة تعليمات التعليمات
  الإرشادات
  """)

const direction_trappings = terms("""
  the each every all these this your following below next and of through first very carefully well
  slowly twice general exam test quiz كل جميع هذه و أولا التالية الآتية جيدا بعناية بدقة بتمعن بتركيز
  الامتحان الاختبار
  """)

// "Read each question carefully:" or "Read the instructions before you begin:".
pub fn only_reads_directions(line: Str) -> Bool {
  all = terms((bare_request(line) else return false).cut(':').0)[1..]
  named = all[..(all.find_where(term => term is "before" | "قبل") else all.size)].filter(
    term => not direction_trappings.has(term) and not cues.is_number(term)
  )
  not named.is_empty() and named.all(term => direction_nouns.has(term.trim_prefix("و")))
}

// What it's worth may come after the colon.
pub fn ends_in_colon(line: Str) -> Bool {
  (_, some(after)) = line.cut_last(':') else return false
  cues.is_trailer(after) and not after.char_list().any(char => is_sign(char) or char is '.' | '_')
}

const commands = terms("""
  choose select pick underline find fill put write rewrite rearrange arrange give explain decide
  identify calculate solve simplify evaluate convert compare estimate add subtract multiply divide
  replace translate determine indicate say spot classify define express factorize factorise
  اختر اختار تخير أجب أجيب أكمل ضع ظلل حدد صل استخرج هات اكتب اذكر رتب علل أعرب قرب أوجد احسب
  قارن اجمع اطرح اضرب اقسم استبعد احذف استبدل صوب صحح ميز صنف اختصر بسط حلل ترجم املأ وضح استخدم
  """)

// These begin titles and sentences too, as in "Round 2" and "Mark is ten".
const doubtful_commands = terms("""
  circle round mark tick cross answer complete correct match name order change state use count
  check guess work حل بين عين حول
  """)

// A line such as "Name: ...... Class:" is for the student to fill in.
const form_fields = terms("name mark answer correct order state work")

const object_openers = terms("""
  the each every all these this a an with to off up down out in as if whether using true t correct
  right following question questions word words number numbers sentence sentences الجمل الجملة
  الأعداد الكلمات المعادلات المسائل نوع ما
  """)

// "Read each question carefully" asks for nothing, unless it goes on to another command.
const lead_ins = terms("read study look اقرأ اقرئي ادرس لاحظ انظر")

const openers = terms("now please then for in في عن من")

// Arabic adds a letter to a command that's given to a girl.
fn is_one_of(verbs: [Text], term: Str) -> Bool {
  verbs.has(term) or verbs.has(term.trim_suffix("ي"))
}

fn is_command(term: Str) -> Bool {
  is_one_of(commands, term) or is_one_of(doubtful_commands, term) or lead_ins.has(term)
}

fn begins_with_command(text: Str) -> Bool {
  all = terms(text).filter(term => term is not "now" | "please" | "then")
  verb = all.first() else return false
  if all is [_, "your", "name", ..] | [_, "اسمك", ..] { return false }
  if lead_ins.has(verb) {
    return all[1..].any(term => is_command(term.trim_prefix("و")) or is_command(term))
  }

  if not is_one_of(doubtful_commands, verb) { return is_one_of(commands, verb) }
  if form_fields.has(verb) and cut_word(text).1.trim_start().starts_with(":") { return false }
  is_numbered_title = all is [_, second] and cues.is_numeral(second)
  object_openers.has(all.get(1) else "")
    or has_mark(text)
    or asks_true_or_false(text)
    or (ends_in_colon(text) and not is_numbered_title)
}

const choosing_verbs = terms("choose select pick answer اختر اختار تخير أجب أجيب")

const answer_nouns = terms("""
  answer answers option options choice choices alternative alternatives response responses question
  questions الإجابة الإجابات إجابة الجواب الخيار الخيارات الاختيار الاختيارات البديل البدائل السؤال
  الأسئلة سؤال completion التكملة
  """)

const answer_trappings = terms("""
  the correct right best most suitable appropriate only one from of for to in on with by among between
  those these each every all four three given provided following below follow that or and then now
  please brackets parentheses letter letters multiple your sheet carefully read circle tick mark
  underline put write find shade next time minutes marks points pts
  الصحيحة الصحيح الصواب المناسبة المناسب أنسب أفضل مما عما عن من بين ما فيما في على لكل كل جميع يلي
  يأتي الآتي الآتية التالي التالية القوسين الأقواس المعطاة فقط واحدة أو و ثم ضع علامة دائرة الدائرة
  حول أمام خطا تحت رمز حرف رقم الدالة ظلل حدد اكتب اقرأ جيدا درجة درجات
  """)

// False if it says only to choose the correct answer, or to answer the questions.
pub fn Instruction.is_task(self) -> Bool {
  if @only_reads { return false }
  all = terms(@text)
  is_about_answers = all.any(term => is_one_of(choosing_verbs, term) or answer_nouns.has(term))
  says_more = all.any(term => {
    not (is_one_of(choosing_verbs, term)
      or answer_nouns.has(term)
      or is_one_of(answer_trappings, term)
      or cues.is_number(term)
      or cues.is_option_letter(term))
  })

  has_sign = @text.char_list().any(char => char is '<' | '>' | '=' | '+' | '÷' | '∈')
  says_more or has_sign or not is_about_answers or asks_true_or_false(@text)
}

// A passage's own commands aren't, as "Choose your friends well" shows.
pub fn Instruction.is_worded_as_task(self) -> Bool {
  cues.sets_task(@text) or asks_true_or_false(@text) or not @numbers.is_empty()
}

// "Read and choose:" is no task, and is about the text under it. "Read each question" isn't.
pub fn Instruction.asks_to_read(self) -> Bool {
  if @only_reads { return true }
  all = terms(@text)
  reading = all[..(all.find_where(term => is_one_of(choosing_verbs, term)) else all.size)]
  cues.says_to_read(@text)
    and not @is_task()
    and not reading.any(term => question_nouns.has(term) or term == fold("سؤال"))
}

// Whether the text under it goes with its questions.
pub fn Instruction.keeps_text(self) -> Bool { @is_task() or @asks_to_read() }

// WhatsApp and Markdown put stars around a bold line.
fn without_emphasis(text: Str) -> Str {
  (marks, rest) = cut_while(text, char => char is '*' | '_' | '#' | '-' | '•' | ' ')
  if marks.has('*') { rest.trim_end_chars(ascii_set("* ")) } else { rest }
}

// What follows "Question Two (5 marks): Part A -" and the like.
fn after_names(text: Str) -> Str {
  var rest = text
  while (after_label(rest) else after_marks(rest) else after_title(rest)) is some(after) {
    rest = after_punctuation(after)
  }

  rest
}

fn after_punctuation(text: Str) -> Str {
  cut_while(text, char => is_closer(char) or char is ' ' | '\n' | '*' | ',' | '،').1
}

fn after_label(text: Str) -> Str? {
  if read_label(text) is some(label) { return text.trim_end().last_bytes(label.rest.size) }
  (word, after) = cut_word(text)
  is_roman = word is "I" | "V" | "X" or cues.numerals.has(fold(word))
  if is_roman and is_closer(first_char(after) else ' ') { after } else { none }
}

fn after_marks(text: Str) -> Str? {
  (inside, some(after)) = (try text.strip_prefix("(")).cut(')') else return none
  if terms(inside).any(term => cues.mark_words.has(term)) { after } else { none }
}

const title_words = terms("task activity instructions directions تدريب تمرين نشاط")
const max_title_words = 6

// A section's name ends at a command, and its title at a colon or a dash.
fn after_title(text: Str) -> Str? {
  (first, after) = cut_word(text)
  if not cues.section_words.has(fold(first)) and not title_words.has(fold(first)) { return none }
  var rest = after, is_in_name = true, after_name: Str? = none
  for _ in 0..max_title_words {
    (gap, next) = cut_while(rest, char => not is_letter(char))
    (word, later) = cut_word(next)
    is_parted = gap.char_list().any(char => is_closer(char) or char is '\n')
    if (is_in_name or is_parted) and is_command(fold(word)) { return next }
    if is_parted and after_name is none { after_name = next }
    is_in_name = is_in_name and cues.is_numeral(fold(word))
    rest = later
  }

  after_name
}

const one_question = terms("question السؤال للسؤال")
const question_nouns = one_question + terms("questions الأسئلة للأسئلة السؤالين للسؤالين")
const prepositions = terms("for in of في عن من")

// Takes out "for questions 1-2" or "في السؤالين ١ و٢", wherever it is.
fn without_numbers(text: Str) -> Instruction {
  var rest = text, previous = "", previous_start: Size = 0
  while not rest.is_empty() {
    from_word = cut_while(rest, char => not is_letter(char)).1
    (word, after) = cut_word(from_word)
    (term, start) = (fold(word), Size(text.size - from_word.size))
    is_led = prepositions.has(previous)

    // "Using your answer to question 1" points at that question, and isn't for it.
    may_name = is_led or start == 0 or not one_question.has(term)
    if question_nouns.has(term) and may_name and cut_numbers(after) is some((numbers, later)) {
      return Instruction {
        text: closed_up(text[..if is_led { previous_start } else { start }], later),
        numbers: named_numbers("questions {numbers}"),
      }
    }

    (rest, previous, previous_start) = (after, term, start)
  }

  Instruction { text, numbers: [] }
}

// Cuts the "1-3 and 5" off the front of a text.
fn cut_numbers(text: Str) -> (Str, Str)? {
  var rest = cut_while(text, char => char is ' ' | '(').1, after_last: Str? = none
  loop {
    (digits, after_digits) = cut_while(rest, is_digit)
    (word, after_word) = cut_word(rest)
    if not digits.is_empty() {
      // "Each question 2 marks" names none.
      unit = fold(cut_word(after_digits.trim_start()).0)
      if cues.mark_words.has(unit) and after_last is none { break }
      after_last = after_digits
      rest = after_digits
    } else if passages.range_words.has(fold(word)) {
      rest = after_word
    } else {
      break
    }

    rest = cut_while(rest, char => char is ' ' | '-' | '–' | '—' | ',' | '،' | '&').1
  }

  after = try after_last
  numbers = text[..text.size - after.size]
  (numbers, if numbers.has('(') { after.trim_start().trim_prefix(")") } else { after })
}

// Joins the words on either side of some that were taken out.
fn closed_up(before: Str, after: Str) -> Text {
  var head = before
  while last_char(head) is some(' ' | ',' | '،' | '(') { _ = head.next_back() }
  tail = if before[head.size..].has('(') { after.trim_start().trim_prefix(")") } else { after }
  if head.is_empty() { after_punctuation(tail) } else { "{head}{tail}" }
}
