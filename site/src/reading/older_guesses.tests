// Each worksheet has the corrections that the earlier page saved for what the editor did.
import ./review { Review }
import ./texts_under { place_of, shared }
import ./worksheet { Correction }

const out = Correction.begins(:note)
const joins = Correction.joins_previous
const option = Correction.begins(:option)

// Each correction is at the first word that's spelled so.
fn older(text: Str, corrections: [(Str, Correction)]) -> Worksheet {
  var sheet = Worksheet { ..Worksheet(text), guesses_as_before: true }
  for (word, correction) in corrections { sheet.corrections[place_of(word, sheet)] = correction }
  sheet
}

fn options(sheet: Worksheet) -> List<Text> {
  Review(sheet).findings.map(it => it.draft.options.join("|"))
}

const ice = "1. Ice is (cold - hot - warm)"

test "a question that she left out stays out whole, even if she had marked it herself" {
  label = each("2.", "2")
  saved = older("{ice}\n{label} Fire is a) x b) y", [(label, out), ("a)", joins), ("b)", joins)])
  var sheet = with_new_guesses(saved)
  expect sheet.layout() == saved.layout() and sheet.corrections.values() == [:leaves_out]
  sheet.rewrite("{sheet.text} c) z\nAnswer: b")
  expect options(sheet) == ["cold|hot|warm"] and shared(sheet) == ["missing_answer"]
}

test "what it had given to the question above is taken back" {
  typed = older("{ice}\n2. Fire is\na) x\nb) y\nc) z", [("2.", out), ("a)", joins), ("b)", joins)])
  pasted = older("{ice}\n2. Grass is (green - blue - red)", [("2.", out)])
  expect options(with_new_guesses(each(typed, pasted))) == ["cold|hot|warm"]
}

test "options that she gave to the question above stay there" {
  saved = each(
    older("1. Why?\n2. junk\na) x\nb) y", [("2.", out), ("a)", option), ("b)", option)]),
    older("1. Why?\n2. junk\na) x\nb) y", [("2.", out)]),
    older("1. Why?\na) x\n2. junk\nb) y\nc) z", [("2.", out)]),
  )
  expect with_new_guesses(saved).layout() == saved.layout()
}

test "so do the lines that she saw in a task" {
  saved = older("Use the data:\n7) x y\n\n3, 5\n1. hot a) x ✓ b) y", [("7)", out)])
  expect shared(with_new_guesses(saved)) == ["Use the data:\n3, 5"]
}
