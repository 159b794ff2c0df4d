import ./helpers { holds }

test "options that have run together, or been cut in two, are held back" {
  text = each(
    "1. Which? a) x b) y c) z c) w\nKey: 1-c",
    "1. Which? a) x c) z b) y\nKey: 1-a",
    "1. Capital? a) Giza b) Cairo 2. River? a) Nile b) Congo\nKey: 1-b",
    "١- العاصمة (قنا -القاهرة - أسوان)\n١-ب",
    "١- العامل هو (س - ١ ، س + ١ ، ٢س)\n١-ب",
  )
  expect holds(text) == [:broken_lettering]
}
