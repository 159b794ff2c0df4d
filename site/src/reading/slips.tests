// Small things in a worksheet that each made a wrong question ready.
import ./fixtures { opposite, synonym, two_tasks }
import ./helpers { in_full, shared }
import ./review { Review }
import ./worksheet { Worksheet }

test "a tick that's joined to a letter's bracket is on that option" {
  expect in_full(Worksheet("1. The capital of Egypt is (a) Tanta (b) Qena ✓(c) Cairo"))
    == ["The capital of Egypt is [Tanta|Qena|Cairo] = Cairo"]
}

test "the marks on صحيح and خطأ are labels" {
  [found] = Review(Worksheet("٢- الشمس تدور حول الأرض\nأ) صحيح (√) ب) خطأ (×)")).findings
    else panic("it has one question")
  expect found.hold() == :missing_answer and found.draft.options == ["صحيح (√)", "خطأ (×)"]
}

test "ء is the fourth letter" {
  expect in_full(Worksheet("٣- عاصمة مصر (أ) طنطا (ب) قنا (ج) القاهرة (ء) أسوان\nالإجابات: ٣- ج"))
    == ["عاصمة مصر [طنطا|قنا|القاهرة|أسوان] = القاهرة"]
}

test "a numbered task may have the number of the question above it" {
  expect shared(Worksheet(two_tasks)) == [opposite, opposite, synonym, synonym]
}

const shapes = ["#) ", "(#) ", "[#] ", "( # ) ", "#- "]

fn lettered(letters: Str, shape: Str, gap: Str, ticked: Int = -1, tick: Str = "") -> Text {
  all = letters.words().list()
  options = List.filled_by(all.size, at => {
    "{gap}{if at == ticked { tick } else { "" }}{shape.replace("#", all[at])}item{at}"
  })

  options.join("")
}

test "a tick that's joined to any option's label is on that option, and is never printed" {
  (tick, ticked) = (each("✓", "✔\u{fe0f}", "✅", "☑", "*"), each(0..3))
  (letters, shape) = (each("a b c", "أ ب ج"), shapes[each(0..shapes.size)])
  options = lettered(letters, shape, each(" ", "\t", "\n"), ticked: ticked, tick: tick)
  expect in_full(Worksheet("1. Which one{options}"))
    == ["Which one [item0|item1|item2] = item{ticked}"]
}

test "a tick and a cross are labels on any two words that a statement's key may use" {
  yes = each("true", "صح", "صحيح", "صحيحة", "صواب")
  no = each("false", "خطأ", "خاطئ", "خاطئة", "غلط")
  asked = "1. Ice is cold\na) {yes} (√) b) {no} (×)"
  expect in_full(Worksheet(asked)) == ["missing_answer"]
  expect in_full(Worksheet("{asked}\nAnswers: 1- {no}"))
    == ["Ice is cold [{yes} (√)|{no} (×)] = {no} (×)"]
}

test "a question reads the same with ء as with د, in its options and in its answer" {
  (shape, gap) = (shapes[each(0..shapes.size)], each(" ", "\t", "\n"))
  answer = each("الإجابات: ١- #", "الإجابة: (#)", "١-#", "الإجابات\n١) #) item3")
    .replace("#", each("ء", "د"))
  sheet = Worksheet("١- أيها؟{lettered("أ ب ج ء", shape, gap)}\n{answer}")
  expect in_full(sheet) == ["أيها؟ [item0|item1|item2|item3] = item3"]
  expect Review(sheet).ready().map(it => it.lettering.symbol(it.answer)) == ["د"]
}

test "a hamza that a question is about is no letter" {
  (options, answer, expected) = each(
    ("(أ) ؤ (ب) ئ (ج) ء", "ء", "[ؤ|ئ|ء] = ء"),
    ("(ؤ - ء - ئ)", "ء", "[ؤ|ء|ئ] = ء"),
    ("(أ) ياء (ب) واو (ج) سطر (ء).", "ج", "[ياء|واو|سطر (ء).] = سطر (ء)."),
    ("(أ) ياء (ب) سطر (ء) فقط", "أ", "[ياء|سطر (ء) فقط] = ياء"),
    ("(أ) ياء (ب) واو (ج) سطر (ء) فقط (د) ألف", "د", "[ياء|واو|سطر (ء) فقط|ألف] = ألف"),
  )
  sheet = Worksheet("١- كيف تكتب؟ {options}\nالإجابات: ١- {answer}")
  expect in_full(sheet) == ["كيف تكتب؟ {expected}"] and not Review(sheet).ready()[0].keeps_order
}

test "an option that names ء keeps its question's order" {
  sheet = Worksheet("١- أيها؟ أ) س ب) ص ج) {each("أ و ء", "أ وء")} ء) ع ✓")
  expect Review(sheet).ready()[0].keeps_order
}

type Count = Int where 1 <= it <= 3
type Counts = List<Count> where 2 <= it.size <= 4

test "each question has its own numbered task, however many are under each" (counts: Counts) {
  (shape, stop) = (each("#- ", "#. ", "(#) "), each(":", ""))
  options = each(" a) x ✓ b) y", "\na) x ✓\nb) y", " (x ✓ - y)", "\n1) x ✓\n2) y\n3) z")
  var text = "", expected = List<Text>()
  for at, count in counts {
    // Only the number of the question above, or 1, tells a task from a question.
    task = "Choose the {["antonym", "synonym", "meaning", "form"][at]} of each word{stop}"
    label = if at == 0 { "" } else { shape.replace("#", "{expected.size}") }
    text.add("{label}{task}\n")
    for _ in 0..count {
      expected.push(task)
      text.add("{expected.size}. word{expected.size}{options}\n")
    }
  }

  expect shared(Worksheet(text)) == expected
}

test "a question that repeats a number is still one if it has options, or sets no task" {
  second =
    each("{synonym} a) x b) y", "{synonym}\na) x\nb) y", "Find the value of 3 + 4", "Explain.")
  sheet = Worksheet("2. hot a) x ✓ b) y\n2- {second}\n3. old a) x ✓ b) y")
  expect Review(sheet).findings.map(it => copy it.draft.task) == [none, none, none]
}
