// Notices a question whose words point at another, which a paper would shuffle away from it.
import ../text/labels { ordinal_value }
import ../text/script { fold, read_number, terms }

// Arabic joins "the" and a preposition to the front of these.
const one_question = terms("question سؤال")
const several_questions = terms("questions سؤالين سؤالان أسئلة")

const earlier_words = terms("above السابق السابقين السابقان السابقة")
const number_words = terms("no number رقم")

// The number in "each question 2 marks" is a quantity.
const counting_words = terms("each every per كل لكل عدد")

// "A question one might ask" and "السؤال الأول الذي طرحه" have no question's number.
const clause_words = terms("might may can could should would must الذي")

// `own` is the question's number, if no other has it. Words that have no label in front may begin
// with one that wasn't read as such, as in "السؤال رقم ٢: ما السبب؟".
pub fn points_at_another(stem: Str, own: Int?, is_labeled: Bool) -> Bool {
  for place, clause in clauses_of(stem) {
    for at, term in clause {
      is_several = several_questions.any(noun => term.ends_with(noun))
      if not is_several and not one_question.any(noun => term.ends_with(noun)) { continue }
      (before, after) = (clause[..at].last() else "", clause[at + 1..])
      if before == "previous" or earlier_words.has(after.first() else "") { return true }
      is_label = not is_labeled and place == 0 and at == 0
      if is_label or counting_words.has(before) { continue }
      if leading_number(after) is some(number) and (is_several or number != own) { return true }
    }
  }

  false
}

// The terms between one mark of punctuation and the next.
fn clauses_of(stem: Str) -> List<List<Text>> {
  var text = fold(stem)
  if not (one_question + several_questions).any(noun => text.contains(noun)) { return [] }
  text = text.replace(" no.", " no ")
  for mark in ["?", "؟", "!", ",", "،", ";", "؛", ":", "…"] { text = text.replace(mark, ".") }
  text.split('.').list().map(clause => terms(clause)).filter(clause => not clause.is_empty())
}

fn leading_number(words: [Text]) -> Int? {
  rest = if number_words.has(try words.first()) { words[1..] } else { words }
  first = try rest.first()
  if read_number(first) is some(number) { return number }
  if clause_words.has(rest.get(1) else "") { none } else { ordinal_value(first) }
}
