test "English options that refer to others" {
  option = each(
    "All of the above",
    "None of these",
    "Both A and B",
    "a & c",
    "(a) and (b)",
    "A, B and C",
    "Both",
    "Neither",
    "b only",
    "The first two",
    "The opposite of (b)",
    "Statements a and c hold",
    "No correct answer",
    "All are correct",
  )
  expect refers_to_others(option, :lower)
}

test "Arabic options that refer to others" {
  option = each(
    "كل ما سبق",
    "جميع ماسبق",
    "لا شيء مما سبق",
    "أ و ب معًا",
    "أ وب",
    "(أ) ، (جـ)",
    "الأولى والثانية",
    "كلاهما",
    "أوب",
    "ليس أيًّا منها",
    "جميع الإجابات صحيحة",
    "لا توجد إجابة صحيحة",
    "غير ذلك",
    "ب فقط",
    "كلُّ ما سَبَقَ",
  )
  expect refers_to_others(option, :abjad)
}

test "ordinary options don't" {
  option = each(
    "Cairo",
    "a cat",
    "A",
    "salt and water",
    "Vitamin C",
    "1 and 2",
    "2a",
    "5 g",
    "False",
    "خطأ",
    "القاهرة",
    "الماء والهواء",
    "وردة",
    "ماليزيا",
    "المماليك",
    "Hurry, otherwise we'll be late",
    "د. أحمد زويل",
    "",
  )
  expect not refers_to_others(option, each(Lettering.lower, Lettering.abjad))
}

test "numbers refer to options where the options are numbered" {
  expect refers_to_others("1 and 2", :digits) and refers_to_others("١ و ٣", :arabic_digits)
}

test "other everyday wording that refers to others" {
  expect refers_to_others(
    each("كل المذكور", "خلاف ذلك", "All of the mentioned", "None of the mentioned", "Otherwise"),
    each(Lettering.lower, Lettering.abjad),
  )
}

test "a phrase with ما or مما counts whether or not a space follows that word" {
  opening = each("ما", "مما", "جميع ما", "لاشيء مما", "كلُّ مَا", "ليس ممّا", "وما", "كلما")
  ending = each("", ".", " صحيح")

  // Every word of the lists is tried, so that a phrase that's added later is covered too.
  for word in pointers + phrases.flat_map(phrase => terms(phrase)) {
    if refers_to_others("{opening} {word}{ending}", :abjad) {
      expect (word, refers_to_others("{opening}{word}{ending}", :abjad)) == (word, true)
    }
  }
}

test "options that name others by number, or call them all wrong" {
  option =
    each("Both 1 and 2", "الاختياران الأول والثاني", "الكل خطأ", "All false", "All mentioned")
  expect refers_to_others(option, each(Lettering.lower, Lettering.abjad))
}

test "any way to point at options counts with any verdict on them" {
  english = each("All", "Both", "Neither", "a and b", "Both 1 and 2", "1st and 2nd", "All listed")
  verdict = each("", " correct", " are true", " false", " are incorrect", " are possible")
  expect refers_to_others("{english}{verdict}", :lower)
}

test "any Arabic way to point at options counts with any verdict on them" {
  noun = each("", "الاختياران ", "الاختيارين ", "البديلان ", "الإجابتان ")
  named =
    each("{noun}الأول والثاني", "{noun}أ و ب", "الكل", "الاتنين", "جميع ما تم ذكره", "كل ما ورد")
  expect refers_to_others("{named}{each("", " صحيح", " صح", " خطأ", " خاطئان")}", :abjad)
}
