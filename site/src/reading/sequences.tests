// Lettered options may have dots, and end in a bracketed list of their own.
import ./review { Review }
import ./seeming_options { in_full }
import ./worksheet { Worksheet }

pub const arithmetic = """
  ١- أي المتتابعات الآتية حسابية؟
  أ) (٢ ، ٤ ، ٨ ، ...)
  ب) (٣ ، ٥ ، ٧ ، ...)
  ج) (١ ، ٤ ، ٩ ، ...)
  د) (١ ، ٣ ، ٩ ، ...)
  """

pub const sequences = [
  "(٢ ، ٤ ، ٨ ، ...)", "(٣ ، ٥ ، ٧ ، ...)", "(١ ، ٤ ، ٩ ، ...)", "(١ ، ٣ ، ٩ ، ...)",
]

pub const keyed = "{arithmetic}\nالإجابات: ١- ب"
pub const ticked = arithmetic.replace(sequences[1], "{sequences[1]} ✓")

test "each sequence is one option, with its brackets and dots" {
  expect in_full(Worksheet(each(keyed, ticked)))
    == ["أي المتتابعات الآتية حسابية؟ [{sequences.join("|")}] = (٣ ، ٥ ، ٧ ، ...)"]
}

test "so it is where they share the question's line" {
  expect in_full(Worksheet("""
    ١- أي المتتابعات الآتية هندسية؟ (أ) (٣ ، ٥ ، ٧ ، …) (ب) (٢ ، ٤ ، ٨ ، …) (ج) (١ ، ٤ ، ٩ ، …)
    الإجابات: ١- ب
    """))
    == [
      "أي المتتابعات الآتية هندسية؟ [(٣ ، ٥ ، ٧ ، …)|(٢ ، ٤ ، ٨ ، …)|(١ ، ٤ ، ٩ ، …)] = (٢ ، ٤ ، ٨ ، …)",
    ]
}

test "a last option may list the others, which then keep their order" {
  sheet = Worksheet("""
    ١- أي مما يلي يفيد التخيير؟
    أ) لا ... ولا
    ب) إما ... أو
    ج) ليس ... بل
    د) الإجابتان (أ ، ب)
    الإجابات: ١- ب
    """)
  expect in_full(sheet) == [
    "أي مما يلي يفيد التخيير؟ [لا ... ولا|إما ... أو|ليس ... بل|الإجابتان (أ ، ب)] = إما ... أو",
  ]
  expect Review(sheet).ready()[0].keeps_order
}

pub const settled = """
  1. Vitamins (A), (B) and (C) are found in ...... (milk - salt - water)
  2. Complete the dialogue:
  A: ...... is it?
  B: It's five. (What time - Where - Who)
  3. Complete the dialogue:
  A- ...... are you?
  B- Fine, thanks.
  (How - Where - Who)
  4. Water is found as
  a) a solid only
  b) three states (solid - liquid - gas)
  Answers: 1-a 2-a 3-a 4-b
  """

test "a list is the options after the last letter's blank, after colons or on its own line" {
  expect in_full(Worksheet(settled)) == [
    "Vitamins (A), (B) and (C) are found in ...... [milk|salt|water] = milk",
    "Complete the dialogue:\nA: ...... is it?\nB: It's five. [What time|Where|Who] = What time",
    "Complete the dialogue:\nA- ...... are you?\nB- Fine, thanks. [How|Where|Who] = How",
    "Water is found as [a solid only|three states (solid - liquid - gas)] = three states (solid - liquid - gas)",
  ]
}
