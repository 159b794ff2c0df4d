// Small things in a worksheet that each made a wrong question ready.
import ./review { Review }
import ./seeming_options { in_full }
import ./texts_under { shared }
import ./worksheet { Worksheet }

test "a tick that's joined to a letter's bracket is on that option" {
  expect in_full(Worksheet("1. The capital of Egypt is (a) Tanta (b) Qena ✓(c) Cairo"))
    == ["The capital of Egypt is [Tanta|Qena|Cairo] = Cairo"]
}

test "the marks on صحيح and خطأ are labels" {
  [found] = Review(Worksheet("٢- الشمس تدور حول الأرض\nأ) صحيح (√) ب) خطأ (×)")).findings
    else panic("it has one question")
  expect found.hold() == :missing_answer and found.draft.options == ["صحيح (√)", "خطأ (×)"]
}

test "ء is the fourth letter" {
  expect in_full(Worksheet("٣- عاصمة مصر (أ) طنطا (ب) قنا (ج) القاهرة (ء) أسوان\nالإجابات: ٣- ج"))
    == ["عاصمة مصر [طنطا|قنا|القاهرة|أسوان] = القاهرة"]
}

pub const opposite = "Choose the opposite of each word:"
pub const synonym = "Choose the synonym of each word:"

pub const two_tasks = """
  1- {opposite}
  1. big a) small b) huge
  2. hot a) cold b) warm
  2- {synonym}
  3. old a) aged b) new
  4. fast a) quick b) slow
  Answers: 1-a 2-a 3-a 4-a
  """

test "a numbered task may have the number of the question above it" {
  expect shared(Worksheet(two_tasks)) == [opposite, opposite, synonym, synonym]
}
