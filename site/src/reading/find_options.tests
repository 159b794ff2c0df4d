import ../text/words { split_words }
import ./fixtures { label_shapes }
import ./helpers { imported, in_full, with_labels }
import ./review { Review }
import ./worksheet { Worksheet }

// The text with a bar at each boundary that's found.
fn barred(text: Str) -> Text {
  var all = split_words(text)
  found = find_options(all) else return "no options"
  for start in found.starts { all[start].text = "|{all[start].text}" }
  if found.rest is some(rest) { all[rest].text = "|{all[rest].text}" }
  join(all)
}

test "options are found where the bars are" {
  expected = each(
    "1. Why?\n|a) x\n|b) y",
    "1. Why? |(a)Cairo|(b)Giza",
    "١- لماذا؟\n|( أ ) نعم |( ب ) لا |(جـ) ربما",
    "١- لماذا؟\n|أ- نعم |ب- لا |ت- ربما |ث- أبدا",
    "1. Mixed? |a) x |ب) y |c- z",
    "1. Points (a) and (b) are |(a) near |(b) far |(c) both (a) and (b) too",
    "1. If f(a) = f(b) then\n|a) x\n|b) y",
    "1. Which?\n|A) Plan (B) only\n|B) Vitamin C.",
    "١- من؟ |أ) طه |ب) نجيب |ج) د. زويل |د) د. مجدي",
    "1. Which?\n|(1) x |(2) y |(3) z",
    "1. Which?\n|a) x\n|*b) y",
    "1. Skipped?\n|a) x\n|b) y\n|d) z",
    "1. Mistyped? |a) w |b) x c y |d) z",
    "1. He |(go - |goes - |well-known) |to school.",
    "١- الناتج .... |( -٥ – |٥ – |١٠ )",
    "١- العاصمة .... |(القاهرة، |الجيزة، |أسوان)",
  )
  expect barred(expected.replace("|", "")) == expected
}

test "options in two columns are all found" {
  expect barred("1. Why?\na) w\tc) y\nb) x\td) z") == "1. Why?\n|a) w |c) y\n|b) x |d) z"
}

test "brackets alone aren't options" {
  text = each("1. Nasser (1918 - 1970) was", "1. Explain (briefly).", "1. Name part (a) here", "")
  expect barred(text) == "no options"
}

test "a farewell isn't part of the last option" {
  expect imported("1. Which of these two is it? a) x* b) y\nGood luck")[0].ends_with("x|y = x")
}

test "a fifth option is found in the alphabet's order too" {
  expect imported("١- أين؟ أ- قنا ب- طنطا ت- بنها ث- دمياط ج- أسوان\n١-ث")
    == ["أين؟ قنا|طنطا|بنها|دمياط|أسوان = دمياط"]
}

test "ء is the fourth letter" {
  expect in_full(Worksheet("٣- عاصمة مصر (أ) طنطا (ب) قنا (ج) القاهرة (ء) أسوان\nالإجابات: ٣- ج"))
    == ["عاصمة مصر [طنطا|قنا|القاهرة|أسوان] = القاهرة"]
}

test "a question reads the same with ء as with د, in its options and in its answer" {
  (shape, gap) = (label_shapes[each(0..label_shapes.size)], each(" ", "\t", "\n"))
  answer = each("الإجابات: ١- #", "الإجابة: (#)", "١-#", "الإجابات\n١) #) item3")
    .replace("#", each("ء", "د"))
  sheet = Worksheet("١- أيها؟{with_labels("أ ب ج ء", shape, gap)}\n{answer}")
  expect in_full(sheet) == ["أيها؟ [item0|item1|item2|item3] = item3"]
  expect Review(sheet).ready().map(it => it.lettering.symbol(it.answer)) == ["د"]
}

test "a hamza that a question is about is no letter" {
  (options, answer, expected) = each(
    ("(أ) ؤ (ب) ئ (ج) ء", "ء", "[ؤ|ئ|ء] = ء"),
    ("(ؤ - ء - ئ)", "ء", "[ؤ|ء|ئ] = ء"),
    ("(أ) ياء (ب) واو (ج) سطر (ء).", "ج", "[ياء|واو|سطر (ء).] = سطر (ء)."),
    ("(أ) ياء (ب) سطر (ء) فقط", "أ", "[ياء|سطر (ء) فقط] = ياء"),
    ("(أ) ياء (ب) واو (ج) سطر (ء) فقط (د) ألف", "د", "[ياء|واو|سطر (ء) فقط|ألف] = ألف"),
  )
  sheet = Worksheet("١- كيف تكتب؟ {options}\nالإجابات: ١- {answer}")
  expect in_full(sheet) == ["كيف تكتب؟ {expected}"] and not Review(sheet).ready()[0].keeps_order
}

test "an option that names ء keeps its question's order" {
  sheet = Worksheet("١- أيها؟ أ) س ب) ص ج) {each("أ و ء", "أ وء")} ء) ع ✓")
  expect Review(sheet).ready()[0].keeps_order
}
