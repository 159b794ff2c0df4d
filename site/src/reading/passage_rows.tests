import ./helpers { imported }

test "two passages in a row both go with their questions, under their names" {
  first = "Passage 1:\nMona lives in Aswan. She walks to school every day."
  second = "Passage 2:\nOmar lives in Tanta. He takes the bus to school."
  (walks, lives) = ("Who walks to school?", "Who lives in Tanta?")
  questions = "1. {walks} a) Mona b) Omar\n2. {lives} a) Mona b) Omar\nAnswers: 1-a 2-b"
  expect imported("{first}\n\n{second}\n\n{questions}") == [
    "<{first}\n{second}> {walks} Mona|Omar = Mona",
    "<{first}\n{second}> {lives} Mona|Omar = Omar",
  ]
}

test "two passages in a row may be named in Arabic" {
  (first, second) = ("النص الأول:\nتعيش منى في أسوان.", "النص الثاني:\nيعيش عمر في طنطا.")
  expect imported("{first}\n\n{second}\n\n١- من يعيش في أسوان؟\nأ) منى ب) عمر\nالإجابات: ١-أ")
    == ["<{first}\n{second}> من يعيش في أسوان؟ منى|عمر = منى"]
}
