// Each worksheet has the corrections that the earlier page saved for what the editor did.
import ../reading/fixtures { car, letter, omar, opposite, speed, story, synonym, two_tasks }
import ../reading/helpers { in_full, place_of, shared }
import ../reading/review { Review }
import ../reading/worksheet { Choice, Correction, Worksheet }

const out = Correction.begins(:note)
const joins = Correction.joins_previous
const option = Correction.begins(:option)

// Each correction is at the first word that's spelled so.
fn older(text: Str, corrections: [(Str, Correction)]) -> Worksheet {
  var sheet = Worksheet { ..Worksheet(text), edition: :fewer_guesses }
  for (word, correction) in corrections {
    sheet.corrections[place_of(word, sheet.text)] = correction
  }

  sheet
}

fn options(sheet: Worksheet) -> List<Text> {
  Review(sheet).findings.map(it => it.draft.options.join("|"))
}

const ice = "1. Ice is (cold - hot - warm)"

test "a question that she left out stays out whole, even if she had marked it herself" {
  label = each("2.", "2")
  saved = older("{ice}\n{label} Fire is a) x b) y", [(label, out), ("a)", joins), ("b)", joins)])
  var sheet = with_new_guesses(saved)
  expect sheet.layout() == saved.layout() and sheet.corrections.values() == [:leaves_out]
  sheet.rewrite("{sheet.text} c) z\nAnswer: b")
  expect options(sheet) == ["cold|hot|warm"] and shared(sheet) == ["missing_answer"]
}

test "what it had given to the question above is taken back" {
  typed = older("{ice}\n2. Fire is\na) x\nb) y\nc) z", [("2.", out), ("a)", joins), ("b)", joins)])
  pasted = older("{ice}\n2. Grass is (green - blue - red)", [("2.", out)])
  expect options(with_new_guesses(each(typed, pasted))) == ["cold|hot|warm"]
}

test "options that she gave to the question above stay there" {
  saved = each(
    older("1. Why?\n2. junk\na) x\nb) y", [("2.", out), ("a)", option), ("b)", option)]),
    older("1. Why?\n2. junk\na) x\nb) y", [("2.", out)]),
    older("1. Why?\na) x\n2. junk\nb) y\nc) z", [("2.", out)]),
  )
  expect with_new_guesses(saved).layout() == saved.layout()
}

test "so do the lines that she saw in a task" {
  saved = older("Use the data:\n7) x y\n\n3, 5\n1. hot a) x ✓ b) y", [("7)", out)])
  expect shared(with_new_guesses(saved)) == ["Use the data:\n3, 5"]
}

const vitamins = "1. Vitamin (A) and vitamin (B) are in ...... ( milk - salt )\nAnswers: 1-a"
const cities = "1. Which? (أ) طنطا (ب) قنا (ج) القاهرة (ء) أسوان"
const referring = "Questions 1-2 refer to the following:"

// Each is read differently now.
const reread: List<Text> = [
  vitamins,
  "1. Complete it:\nA: How are you?\nB: ......\n(Fine - Good night)\nAnswers: 1-a",
  "My quiz\nRead the letter:\n{letter}\nSee you\n{omar}",
  "Read the following instructions:\nNo calculators.\n{omar}",
  "{referring}\n{car}\n{speed}",
  "{referring}\n{story}\n{speed}",
  "Read the passage:\nThe Key\n{story}\n{omar}",
  "1. Which? (a) Tanta (b) Qena ✓(c) Cairo",
  "{cities}\nAnswer: a",
  two_tasks,
]

test "a worksheet gains the new guesses where she had left it alone" {
  text = "Week one\nWhy? a) x ✓ b) y\n{reread[each(0..reread.size)]}"
  saved = older(text, each([], [("Week", Correction.begins(:note))]))
  expect saved.layout() != Worksheet(text).layout()
  expect with_new_guesses(saved).layout() == Worksheet(text).layout()
}

type Place = Int where 0 <= it < 48
type Markings = List<(Place, Kind?)> where 1 <= it.size <= 3

test "each passage, task or key that she marked is as she saw it" (markings: Markings) {
  var saved = older(reread[each(0..reread.size)], [])
  size = saved.layout().words.size
  for (place, kind) in markings {
    saved.corrections[place % size] = if kind is some(it) { :begins(it) } else { joins }
  }

  (seen, forward) = (saved.layout(), with_new_guesses(saved).layout())
  for piece in seen.pieces {
    if saved.corrections.get(piece.start) is some(:begins(:passage | :task | :key | :opening)) {
      expect forward.pieces.has(piece)
    }
  }
}

test "a text that she had made a passage, or left out, stays so" {
  (text, word) =
    each((reread[2], "Read"), (reread[2], "See"), (reread[4], "A"), (reread[6], "Mona"))
  saved = older(text, [(word, Correction.begins(:passage))])
  expect shared(with_new_guesses(saved)) == shared(saved)
  expect shared(with_new_guesses(older(reread[2], [(each("Read", "Dear"), out)]))) == ["-"]
  expect shared(with_new_guesses(older(reread[5], [("Mona", out)]))) == ["-", "-", "-"]
}

test "so do the options that she marked, and a question that she left out" {
  mended = older(vitamins, [("(A)", joins), ("(B)", joins), ("milk", option), ("salt", option)])
  expect in_full(with_new_guesses(mended)) == in_full(mended)
  left_out = older("0. Why? a) x b) y\n{vitamins}", [("1.", out), ("(A)", joins), ("(B)", joins)])
  expect options(with_new_guesses(left_out)) == ["x|y"]
}

test "a passage that she attached is still attached" {
  var saved = older(reread[each(5, 6)], [])
  question = Review(saved).findings.last()?.start else panic("it has questions")
  saved.attach(question, :to(place_of("Mona", saved.text)))
  expect shared(with_new_guesses(saved)).last() == "<{story}> -"
}

// The worksheet once she has chosen the last option of the question at `place`.
fn chosen(take saved: Worksheet, place: Size) -> Worksheet {
  draft = Review(saved).findings[place].draft
  saved.rule(draft.start, it => it.choice = Choice(draft, draft.options[draft.options.size - 1]))
  with_new_guesses(saved)
}

test "a choice stands if its question and option are the ones that she saw" {
  expect in_full(chosen(older(cities, [("(ء)", option)]), 0))[0].ends_with("= أسوان")
  expect in_full(chosen(older("1. Ice is cold أ) خطأ (×) ب) صحيح (√)", []), 0))[0]
    .ends_with("= صحيح (√)")
  expect shared(chosen(older("{synonym}\n{reread[4]}", []), 0))[0] == "<{car}> {synonym}"
}

test "it's held back if she chose for a misread question, or under the wrong task" {
  expect shared(chosen(older(each(vitamins, cities), []), 0)) == ["stale_choice"]
  expect shared(chosen(older(two_tasks, []), 3)) == [opposite, opposite, "stale_choice", synonym]
}
