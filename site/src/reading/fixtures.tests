// Texts that several files of tests use.

pub const mona = "Mona is twelve. She lives in Aswan with her family."

pub const story =
  "Mona lives in Aswan with her family. She walks to school every day with her brother "
    + "Ali. She likes science and maths, and she wants to be a doctor."

pub const letter = "Dear Ali, I will come on Sunday. Yours, Omar"

pub const omar = "1. Omar comes on a) Sunday b) Monday\nAnswers: 1-a"

pub const car = "A car travels 100 km in 2 hours."

pub const speed = """
  1. Its speed is a) 50 km/h b) 200 km/h
  2. In 4 hours it goes a) 100 km b) 200 km
  3. Ice is a) cold b) hot
  Answers: 1-a 2-b 3-a
  """

pub const opposite = "Choose the opposite of each word:"

pub const synonym = "Choose the synonym of each word:"

pub const two_tasks = """
  1- {opposite}
  1. big a) small b) huge
  2. hot a) cold b) warm
  2- {synonym}
  3. old a) aged b) new
  4. fast a) quick b) slow
  Answers: 1-a 2-a 3-a 4-a
  """

pub const lettered = """
  1. Water is found as
  a) a solid only
  b) three states (solid - liquid - gas)
  2. A factor of x² - 2x is a) (x + 2) b) (x - 2)
  3. He is ...... tall ...... short.
  a) either ... nor
  b) neither ... nor
  Answers: 1-b 2-b 3-b
  """

pub const arithmetic = """
  ١- أي المتتابعات الآتية حسابية؟
  أ) (٢ ، ٤ ، ٨ ، ...)
  ب) (٣ ، ٥ ، ٧ ، ...)
  ج) (١ ، ٤ ، ٩ ، ...)
  د) (١ ، ٣ ، ٩ ، ...)
  """

pub const sequences = [
  "(٢ ، ٤ ، ٨ ، ...)", "(٣ ، ٥ ، ٧ ، ...)", "(١ ، ٤ ، ٩ ، ...)", "(١ ، ٣ ، ٩ ، ...)",
]

pub const keyed = "{arithmetic}\nالإجابات: ١- ب"

pub const ticked = arithmetic.replace(sequences[1], "{sequences[1]} ✓")

pub const settled = """
  1. Vitamins (A), (B) and (C) are found in ...... (milk - salt - water)
  2. Complete the dialogue:
  A: ...... is it?
  B: It's five. (What time - Where - Who)
  3. Complete the dialogue:
  A- ...... are you?
  B- Fine, thanks.
  (How - Where - Who)
  4. Water is found as
  a) a solid only
  b) three states (solid - liquid - gas)
  Answers: 1-a 2-a 3-a 4-b
  """

pub const clean = "الطاقة النظيفة (الشمس ، الرياح ، ...)"

pub const fossil = "الوقود الحفري (الفحم ، البترول ، ...)"

pub const unsettled = """
  ١- من مصادر الطاقة المتجددة
  أ) {clean}
  ب) {fossil}
  2. Vitamin (A) is in ...... and vitamin (B) is in bread (milk - salt - water)
  Answers: 1-a 2-a
  """

pub const science = """
  Science
  1. Ice is a) cold b) hot
  2. Fire is a) cold b) hot
  3. Milk is a) white b) black
  Answers: 1-a 2-b 3-a
  """

// An option's letter goes at #.
pub const label_shapes = ["#) ", "(#) ", "[#] ", "( # ) ", "#- "]
