// The wording by which tutors signal a key, a passage or a new section.
import ../text/labels { cut_letter, is_closer, is_ordinal, read_label, without_label }
import ../text/script {
  cut_while, cut_word, first_char, fold, is_digit, is_letter, is_sign, last_char, read_number,
  terms,
}

const answer_words = terms("answer ans solution الإجابة إجابة الجواب الحل حل")
const key_words = terms("answers key keys solutions الإجابات إجابات الأجوبة الحلول مفتاح")
const key_fillers = terms("""
  the model correct right is to for of quiz test worksheet questions teacher teachers s sheet
  نموذج النموذجية الصحيحة الصحيح هي هو الأسئلة التدريبات التمارين الاختبار الواجب
  """)

// Whether a text says "answers" in some way, and nothing else. "Answer the questions" asks for
// them.
pub fn names_answers(text: Str) -> Bool {
  named = terms(text).filter(term => not key_fillers.has(term))
  not named.is_empty()
    and named.all(term => answer_words.has(term) or key_words.has(term))
    and not is_instruction(text)
}

// "Answer key", "الإجابات: ١- ب" or "Answers 1-b".
pub fn is_key_heading(line: Str) -> Bool { after_key_heading(line) is not none }

// What's left of a line that begins with a key's heading.
pub fn after_key_heading(line: Str) -> Str? {
  if is_answer_line(line) { return none }
  (opening, from_number) = cut_while(line, char => not is_digit(char))
  if names_answers(opening) and is_key_row(from_number) { return from_number }
  if not names_answers(line.cut_in(ascii_set(":(")).0) { return none }
  line.cut(':').1 else ""
}

const explanation_words = terms("explanation reason hint التفسير التعليل الشرح السبب")

// A long explanation of one answer mustn't become the next question's passage.
pub fn is_explanation(line: Str) -> Bool {
  line.has(':') and terms(line.cut(':').0) is [word] and explanation_words.has(word)
}

// "Answer: b", under one question.
pub fn is_answer_line(line: Str) -> Bool {
  after_answer_heading(line) is some(answer) and not is_key_row(answer)
}

// What's left of a line that begins as an answer line does.
pub fn after_answer_heading(line: Str) -> Str? {
  answer = (try (after_heading_with_colon(line) else after_heading_alone(line))).trim()
  if answer.is_empty() { none } else { answer }
}

fn after_heading_with_colon(line: Str) -> Str? {
  (heading, some(answer)) = line.cut(':') else return none
  named = terms(heading)
  is_of_one = names_answers(heading) and not named.any(term => key_words.has(term))
  is_terse = named is ["key" | "correct"] | ["correct", "option" | "choice"]
  if is_of_one or (is_terse and is_lone_letter(answer)) { answer } else { none }
}

// "Solution" and "model answer" head other things too, so they need their colon.
const one_answer_words = terms("answer ans الإجابة الجواب")
const one_answer_fillers = terms("the correct right is الصحيحة الصحيح هي هو")

// "Answer (b)", "Ans. b" or "Answer - Cairo".
fn after_heading_alone(line: Str) -> Str? {
  var rest = cut_while(line, char => char is '*' | '(' | '[').1, is_named = false
  loop {
    (word, after) = cut_word(rest.trim_start())
    term = fold(word)
    if not one_answer_words.has(term) and not one_answer_fillers.has(term) { break }
    is_named = is_named or one_answer_words.has(term)
    rest = after
  }

  // "(correct answer)" is a tick on the option before it.
  if not is_named or rest.starts_with(")") or is_asking(line) or names_answers(line) { return none }
  (parting, answer) = cut_while(rest.trim_start(), char => char is '-' | '–' | '=' | '/')
  if parting.char_count() == 1 or is_lone_letter(answer) { answer } else { none }
}

// Whether a dash ends `before` that's after a space and joined to a digit, as in "Answer -4". It
// may be that number's sign, or may only set it off.
pub fn may_be_minus(before: Str, after: Str) -> Bool {
  var rest = before
  dash = rest.next_back()
  dash is some('-' | '–' | '—' | '\u{640}')
    and rest.ends_with(" ")
    and is_digit(first_char(after) else ' ')
}

// Whether an answer line that follows an option might begin with this word.
pub fn may_begin_answer(word: Str) -> Bool {
  term = fold(cut_word(cut_while(word, char => char is '*' | '(' | '[').1).0)
  answer_words.has(term) or term is "the" | "correct" | "right" | "key"
}

// "(Answer: b)", which may stand between a question's words and its options.
pub fn is_bracketed_answer(text: Str) -> Bool {
  first_char(text) is some('(' | '[')
    and last_char(text) is some(')' | ']')
    and terms(text).any(term => one_answer_words.has(term))
    and is_answer_line(text)
}

pub fn is_lone_letter(text: Str) -> Bool { terms(text) is [term] and is_option_letter(term) }

// An answer without the explanation that follows it on its line.
pub fn without_explanation(answer: Str) -> Str {
  (said, some(_)) = answer.cut(':') else return answer
  (before, some(last)) = said.trim_end().cut_last(' ') else return answer
  if is_explanation("{last}:") { before } else { answer }
}

pub fn is_number(term: Str) -> Bool { read_number(term) is not none }

pub fn is_option_letter(term: Str) -> Bool { cut_letter(term) is not none }

// "1-b 2-c", which is a key even without a heading.
pub fn is_key_row(line: Str) -> Bool {
  all = terms(line)
  not all.is_empty()
    and not line.char_list().any(char => char is '?' | '؟' | '…' | '_' | '+')
    and not line.contains("..")
    and all.chunks(2)
      .all(pair => pair.size == 2 and is_number(pair[0]) and is_option_letter(pair[1]))
}

// Options' letters, with or without numbers, in any order.
pub fn is_only_answers(line: Str) -> Bool {
  all = terms(line)
  all.any(term => is_option_letter(term))
    and all.all(term => is_option_letter(term) or is_number(term))
}

// The two rows of a key that was a table, each of which may have a title.
pub fn is_number_row(line: Str) -> Bool { is_row_of(line, term => is_number(term)) }

pub fn is_letter_row(line: Str) -> Bool {
  is_row_of(line, term => is_option_letter(term)) and not has_sign_after_letter(line)
}

// The terms of "a) < b) >" are only letters too, but those are a question's options.
fn has_sign_after_letter(line: Str) -> Bool {
  var before = line
  while before.next_back() is some(char) and not is_sign(char) {}
  terms(before).any(term => is_option_letter(term))
}

fn is_row_of(line: Str, is_cell: fn(Text) -> Bool) -> Bool {
  all = terms(line)
  first = all.find_where(term => is_cell(term)) else return false
  first <= 2 and all.size - first >= 2 and all[first..].all(term => is_cell(term))
}

const passage_words = terms(
  "passage text paragraph story poem dialogue extract القطعة قطعة النص الفقرة الأبيات القصة الحوار"
)

const reading_words = terms("read study اقرأ اقرئي ادرس")
const onward_words = terms("following below answer التالي التالية الآتي الآتية يلي أجب")

pub fn says_to_read(line: Str) -> Bool { terms(line).any(term => reading_words.has(term)) }

// "Read the text, then answer questions 4–6", or just "Passage 2".
pub fn is_passage_heading(line: Str) -> Bool { passage_heading(line) is not none }

// The line from where it begins to introduce a passage. An exam's heading may say something else
// first, as in "Question One (5 marks): Read the passage".
pub fn passage_heading(line: Str) -> Text? {
  said = without_label(line)
  if introduces_passage(said) { return said }
  if after_numbered_name(line) is some(asked) and asked != said and introduces_passage(asked) {
    return asked
  }

  // "أ) النص الأول" is an option.
  if has_ordinal_name(said) and (said == line or said.ends_with(":")) { return said }
  asked = try after_exam_heading(line)
  if has_question_mark(asked) { return none }
  var rest = asked[..], may_have_subject = false
  while not rest.is_empty() {
    (word, after) = cut_word(rest)

    // "Ali read the story" asks for nothing.
    is_statement = may_have_subject and first_char(word) is some('a'..='z')
    is_request = reading_words.has(fold(word)) and not is_statement
    if is_request and introduces_passage(rest) { return rest }
    (gap, next) = cut_while(after, char => not is_letter(char))
    may_have_subject = gap == " " and fold(word) is not "please" | "carefully"
    rest = next
  }

  none
}

fn introduces_passage(said: Str) -> Bool {
  all = terms(said)
  title = terms(said.cut(':').0)
  is_title = title.any(term => passage_words.has(term))
    and title.all(
      term => passage_words.has(term) or is_number(term) or term is "reading" | "questions"
    )
  verb = all.first_where(term => not is_preamble(term)) else ""
  is_request = reading_words.has(verb)
    and all.first_items(8).any(term => passage_words.has(term) or onward_words.has(term))
  is_title
    or introduces_verse(said)
    or is_request
    or (all.first() == "questions" and all.any(term => passage_words.has(term)))
    or (all.has("refer") and only_refers_to_text(said))
}

// "Questions 1 and 2 refer to the following:", with no word such as "passage".
pub fn only_refers_to_text(line: Str) -> Bool {
  all = terms(line)
  all.first() == "questions"
    and all.has("refer")
    and all.any(term => term is "following" | "below")
    and not all.any(term => passage_words.has(term))
}

// "النص الثاني:". Other words aren't enough, since "القطعة الثانية:" may be a length of cloth.
pub fn has_ordinal_name(line: Str) -> Bool {
  terms(line.cut(':').0) is ["النص", second] and is_ordinal(second)
}

// Whether a heading has something for questions to call its passage by, as "Passage 2" and "Poem:"
// do.
pub fn names_passage(heading: Str) -> Bool {
  all = terms(heading)
  for at in 1..all.size {
    if passage_words.has(all[at - 1]) and (is_number(all[at]) or is_ordinal(all[at])) {
      return true
    }
  }

  all is [word] and passage_words.has(word)
}

pub fn introduces_verse(line: Str) -> Bool {
  terms(line.cut(':').0) is ["قال" | "يقول", "الشاعر" | "تعالي", ..]
}

// What may come before "read", as in "Part B: Please read the text".
fn is_preamble(term: Str) -> Bool {
  section_words.has(term)
    or term.char_count() <= 2
    or term is "now" | "please" | "first" | "questions"
}

const passage_mentions = [
  "the passage", "the text", "the paragraph", "the writer", "the poem", "the story", "الابيات",
  "البيت السابق", "القطعه", "بالقطعه", "للقطعه", "النص", "بالنص", "للنص", "الفقره",
]

// Whether a question can't be answered without a passage.
pub fn mentions_passage(stem: Str) -> Bool {
  spaced = " {terms(stem).join(" ")} "
  passage_mentions.any(mention => spaced.contains(" {mention} "))
}

pub const section_words = terms(
  "section part unit exercise grammar vocabulary أولا ثانيا ثالثا رابعا خامسا القسم الجزء النحو"
)

const max_section_heading_terms = 10

// "Section B", or "ثانيًا: النحو". A sentence that only begins that way isn't one.
pub fn is_section_heading(line: Str) -> Bool {
  if is_exam_heading(line) { return true }
  all = terms(without_label(line))
  first = all.first() else return false
  section_words.has(first) and all.size <= max_section_heading_terms and not line.ends_with(".")
}

const title_openers = terms("unit exercise grammar vocabulary النحو")
const worksheet_words = terms("""
  quiz test exam worksheet sheet revision review homework اختبار امتحان مراجعة واجب تدريبات
  """)

// "Unit 3" may head a section or the whole worksheet. "Section B" and "ثانيًا:" never head that.
pub fn may_be_title(line: Str) -> Bool { title_openers.has(terms(line).first() else "") }

pub fn names_worksheet(line: Str) -> Bool { terms(line).any(term => worksheet_words.has(term)) }

// "Name: ......", with nothing filled in.
pub fn asks_for_name(line: Str) -> Bool {
  field = terms(line.cut(':').0)
  field is ["name" | "اسم" | "الاسم", ..] | [.., "name"]
    and is_asking(line)
    and not has_question_mark(line)
}

// "Question One:" or "السؤال الأول:". It may head a section, or a single question.
pub fn is_exam_heading(line: Str) -> Bool { after_exam_heading(line) is not none }

fn without_bullet(line: Str) -> Str {
  cut_while(line.trim(), char => char is '*' | '_' | '#' | '-' | '•' | '(' | '[' | ' ').1
}

// What follows "Question 2:" or "س٢ (٥ درجات):", which may label a question or head a section.
pub fn after_numbered_name(line: Str) -> Text? {
  bare = without_bullet(line)
  if not labels.question_labels.has(fold(cut_word(bare).0)) { return none }
  label = try read_label(bare)
  if not bare[..bare.size - label.rest.size].char_list().any(is_digit) { return none }
  (remark, some(after)) = label.rest.cut(')') else return label.rest
  if not remark.starts_with("(") or not is_trailer(remark) { return label.rest }
  cut_while(after, char => is_closer(char) or char == ' ').1
}

pub fn after_exam_heading(line: Str) -> Text? {
  bare = without_bullet(line)
  label = try read_label(bare)
  name = bare[..bare.size - label.rest.size].char_list()
  if label.shape is not "question" | "السؤال" or name.any(is_digit) { return none }

  // "السؤال الأول الذي شغلهم هو الفيضان." is a line of a passage.
  is_sentence = not name.any(is_closer)
    and first_char(label.rest) is some(next)
    and (is_letter(next) or next is ',' | '،')
    and (line.ends_with(".") or terms(line).size > max_section_heading_terms)
    and not (line.ends_with(":") or is_instruction(bare) or introduces_passage(label.rest))
  if is_sentence { none } else { label.rest }
}

pub const mark_words = terms("mark marks points درجة درجات")

// Whether the end of a heading says nothing, or only what it's worth, as in "(5 marks)".
pub fn is_trailer(text: Str) -> Bool {
  all = terms(text)
  all.is_empty() or (all is [_, unit] and mark_words.has(unit))
}

const mark_units = mark_words + terms("point pt pts درجتان درجتين")
const mark_fillers = terms("""
  total each per for question a half one two three four five six seven eight nine ten x لكل سؤال
  واحدة نصف ونصف ثلاث أربع خمس ست سبع ثمان ثماني تسع عشر
  """)

// "(4 marks)" or "Marks: 4". Those in "Marks: 3, 5, 7" are data, and "Marks" alone may head some.
pub fn gives_only_marks(line: Str) -> Bool {
  all = terms(line).filter(term => not mark_fillers.has(term))
  if all is ["marks" | "الدرجه", amount] and is_number(amount) { return true }
  unit = all.last() else return false
  is_bracketed = first_char(line.trim_prefix("*")) is some('(' | '[')
  amounts = line.words().list().count(word => word.char_list().any(is_digit))
  mark_units.has(unit)
    and all[..all.size - 1].all(term => is_number(term))
    and (is_bracketed or unit is "درجتان" | "درجتين" or (terms(line).size > 1 and amounts <= 1))
}

const instructions = [
  "choose the correct answer",
  "choose the best answer",
  "choose the right answer",
  "answer the following",
  "answer questions",
  "answer the questions",
  "اختر الاجابه",
  "تخير الاجابه",
  "اجب عن",
]

pub fn is_instruction(line: Str) -> Bool {
  said = terms(without_label(line)).join(" ")
  instructions.any(instruction => said.starts_with(instruction))
}

const task_verbs = terms("""
  choose select pick circle underline tick mark answer complete fill put match write rewrite
  rearrange find give explain correct decide read اختر اختاري تخير تخيري أجب أجيبي أكمل أكملي ضع
  ضعي ظلل حدد صل استخرج هات اكتب اذكر رتب علل أعرب اقرأ اقرئي
  """)

const task_fillers = terms("""
  the and from each these your only one most best right correct suitable appropriate whether
  مما عما بين الصحيح الصواب المناسب
  """)

const task_words = terms("""
  answer answers question questions option options choice choices alternative response responses
  letter word words phrase sentence sentences statement statements blank blanks gap gaps spaces
  brackets verb verbs form meaning synonym antonym title idea ending mistakes true odd following
  below الإجابة الإجابات إجابة الجواب السؤال الأسئلة التكملة البديل البدائل الاختيار الاختيارات
  الخيار الخيارات الكلمة الكلمات كلمة الجمل الجملة العبارة العبارات الفراغ الفراغات القوسين الأقواس
  علامة دائرة معنى المعنى مرادف المرادف مضاد المضاد العنوان الفكرة المطلوب يلي يأتي الآتي الآتية
  التالي التالية
  """)

// "Complete the sentences". The verb isn't enough, since a passage may say "Choose your friends".
pub fn sets_task(text: Str) -> Bool {
  all = terms(text).filter(term => term is not "now" | "please" | "then" | "ثم")
  if not task_verbs.has(all.first() else return false) { return false }
  object = all.filter(
    term => term.char_count() > 2 and not task_verbs.has(term) and not task_fillers.has(term)
  )
  object.all(term => mark_words.has(term))
    or object.first_items(2).any(term => task_words.has(term) or passage_words.has(term))
}

// Whether it has a word such as "sentence" or "following".
pub fn speaks_of_exercise(text: Str) -> Bool { terms(text).any(term => task_words.has(term)) }

// Whether a line ends as "in the story" or "فيما يلي" does.
pub fn announces_text(line: Str) -> Bool {
  terms(line).last() is some(last) and (passage_words.has(last) or onward_words.has(last))
}

pub fn is_example(line: Str) -> Bool { terms(line) is ["example" | "مثال", ..] | ["e", "g", ..] }

// "Solution: a dam was built."
pub fn tells_of_solution(line: Str) -> Bool { terms(line) is ["solution" | "الحل", _, _, ..] }

const direction_words = terms(
  "question questions option options choices answer answers السؤال الأسئلة سؤال الإجابة إجابة البدائل"
)

// "Each question has four options", which may be as long as a passage.
pub fn is_about_task(line: Str) -> Bool {
  terms(line).count(term => direction_words.has(term)) >= 2
}

// The instruction that a subheading goes on to give, as in "Part A: Choose the correct answer".
pub fn subheading_task(line: Str) -> Text? {
  said = without_label(line)
  var rest = cut_while(said, char => not is_letter(char)).1
  if not section_words.has(fold(cut_word(rest).0)) { return none }
  for count in 1..=max_section_heading_terms {
    (word, after) = cut_word(rest)
    (gap, next) = cut_while(after, char => not is_letter(char))

    // None is given by "Exercise is good. Choose one." or "Part 2: The Match".
    if count > 2 and gap.has('.') { break }
    is_mid_phrase = gap == " " and word != word.upper_ascii() and not is_ordinal(fold(word))
    if not is_mid_phrase and sets_task(next) { return next }
    rest = next
  }

  none
}

// A subheading that gives an instruction may be as long as a sentence, and end like one.
pub fn begins_section(line: Str) -> Bool {
  is_section_heading(line) or subheading_task(line) is not none
}

// "Part A" or "أولًا:", with no title.
pub fn is_section_name(line: Str) -> Bool {
  is_section_heading(line) and terms(line).all(term => is_preamble(term) or is_ordinal(term))
}

pub const numerals = terms("ii iii iv vi vii viii ix")
const subjects = terms("grammar vocabulary النحو")

// A name with no other word at all, however short. "Part of me" may be a poem's last line, and
// "Part B: Grammar" has a title.
pub fn is_bare_name(line: Str) -> Bool {
  is_section_heading(line) and not is_exam_heading(line) and terms(line)[1..].all(term => {
    is_numeral(term) or (section_words.has(term) and not subjects.has(term))
  })
}

pub fn is_numeral(term: Str) -> Bool {
  term.char_count() == 1 or is_number(term) or is_ordinal(term) or numerals.has(term)
}

// What a line calls the section that it begins, such as "part b", by which a key may name it too.
pub fn section_name(line: Str) -> Text? {
  all = terms(line.cut(':').0)
  first = try all.first()
  if not section_words.has(first) and not is_exam_heading(line) { return none }
  if all.get(1) is some(second) and is_numeral(second) { "{first} {second}" } else { first }
}

// "Read and choose the correct answer:" may mean only the questions under it.
pub fn is_read_and_choose(heading: Str) -> Bool {
  (said, after) = heading.cut(':')
  all = terms(said)
  is_trailer(after else "")
    and all.any(term => term is "choose" | "اختر" | "تخير")
    and not all.any(term => passage_words.has(term))
}

// Whether a heading ends as "Choose from (a), (b) or (c):" does, with letters that aren't options.
pub fn ends_by_naming_letters(heading: Str) -> Bool {
  (said, after) = heading.cut(':')
  last_two = terms(said).filter(term => term is not "or" | "او").last_items(2)
  is_trailer(after else "") and last_two.size == 2 and last_two.all(term => is_option_letter(term))
}

pub fn has_question_mark(line: Str) -> Bool { line.has('?') or line.contains("؟") }

// Whether a line asks something, or has a blank to fill.
pub fn is_asking(line: Str) -> Bool {
  line.ends_with(":") or ["?", "؟", "…", "...", "__"].any(sign => line.contains(sign))
}
