import ../text/words { split_words }

// The text with a bar at each boundary that's found.
fn barred(text: Str) -> Text {
  var all = split_words(text)
  found = find_options(all) else return "no options"
  for start in found.starts { all[start].text = "|{all[start].text}" }
  if found.rest is some(rest) { all[rest].text = "|{all[rest].text}" }
  join(all)
}

test "options are found where the bars are" {
  expected = each(
    "1. Why?\n|a) x\n|b) y",
    "1. Why? |(a)Cairo|(b)Giza",
    "١- لماذا؟\n|( أ ) نعم |( ب ) لا |(جـ) ربما",
    "١- لماذا؟\n|أ- نعم |ب- لا |ت- ربما |ث- أبدا",
    "1. Mixed? |a) x |ب) y |c- z",
    "1. Points (a) and (b) are |(a) near |(b) far |(c) both (a) and (b) too",
    "1. If f(a) = f(b) then\n|a) x\n|b) y",
    "1. Which?\n|A) Plan (B) only\n|B) Vitamin C.",
    "١- من؟ |أ) طه |ب) نجيب |ج) د. زويل |د) د. مجدي",
    "1. Which?\n|(1) x |(2) y |(3) z",
    "1. Which?\n|a) x\n|*b) y",
    "1. Skipped?\n|a) x\n|b) y\n|d) z",
    "1. Mistyped? |a) w |b) x c y |d) z",
    "1. He |(go - |goes - |well-known) |to school.",
    "١- الناتج .... |( -٥ – |٥ – |١٠ )",
    "١- العاصمة .... |(القاهرة، |الجيزة، |أسوان)",
  )
  expect barred(expected.replace("|", "")) == expected
}

test "options in two columns are all found" {
  expect barred("1. Why?\na) w\tc) y\nb) x\td) z") == "1. Why?\n|a) w |c) y\n|b) x |d) z"
}

test "brackets alone aren't options" {
  text = each("1. Nasser (1918 - 1970) was", "1. Explain (briefly).", "1. Name part (a) here", "")
  expect barred(text) == "no options"
}
