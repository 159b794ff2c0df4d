// Lettered options may have dots, and end in a bracketed list of their own.
import ./fixtures { clean, fossil, keyed, sequences, settled, ticked, unsettled }
import ./helpers { in_full, place_of }
import ./review { Review }
import ./worksheet { Choice, Worksheet }

test "each sequence is one option, with its brackets and dots" {
  expect in_full(Worksheet(each(keyed, ticked)))
    == ["أي المتتابعات الآتية حسابية؟ [{sequences.join("|")}] = (٣ ، ٥ ، ٧ ، ...)"]
}

test "so it is where they share the question's line" {
  expect in_full(Worksheet("""
    ١- أي المتتابعات الآتية هندسية؟ (أ) (٣ ، ٥ ، ٧ ، …) (ب) (٢ ، ٤ ، ٨ ، …) (ج) (١ ، ٤ ، ٩ ، …)
    الإجابات: ١- ب
    """))
    == [
      "أي المتتابعات الآتية هندسية؟ [(٣ ، ٥ ، ٧ ، …)|(٢ ، ٤ ، ٨ ، …)|(١ ، ٤ ، ٩ ، …)] = (٢ ، ٤ ، ٨ ، …)",
    ]
}

test "a sequence's own letters begin no option" {
  text = "1. Which? أ- ٣ ، ٦ ، … ب- (b - c - d - e - …) ج- Fuel (coal / oil / …).\nAnswer: a"
  expect in_full(Worksheet(text))
    == ["Which? [٣ ، ٦ ، …|(b - c - d - e - …)|Fuel (coal / oil / …).] = ٣ ، ٦ ، …"]
}

test "a last option may list the others, which then keep their order" {
  sheet = Worksheet("""
    ١- أي مما يلي يفيد التخيير؟
    أ) لا ... ولا
    ب) إما ... أو
    ج) ليس ... بل
    د) الإجابتان (أ ، ب)
    الإجابات: ١- ب
    """)
  expect in_full(sheet) == [
    "أي مما يلي يفيد التخيير؟ [لا ... ولا|إما ... أو|ليس ... بل|الإجابتان (أ ، ب)] = إما ... أو",
  ]
  expect Review(sheet).ready()[0].keeps_order
}

test "a list is the options after the last letter's blank, after colons or on its own line" {
  expect in_full(Worksheet(settled)) == [
    "Vitamins (A), (B) and (C) are found in ...... [milk|salt|water] = milk",
    "Complete the dialogue:\nA: ...... is it?\nB: It's five. [What time|Where|Who] = What time",
    "Complete the dialogue:\nA- ...... are you?\nB- Fine, thanks. [How|Where|Who] = How",
    "Water is found as [a solid only|three states (solid - liquid - gas)] = three states (solid - liquid - gas)",
  ]
}

test "with only two letters, it's held back until the editor chooses or mends it" {
  var sheet = Worksheet(unsettled)
  drafts = sheet.layout().drafts()
  expect in_full(sheet) == ["broken_lettering", "broken_lettering"]
  expect drafts.map(it => it.options.join("|"))
    == ["{clean}|{fossil}", "is in ...... and vitamin|is in bread (milk - salt - water)"]

  sheet.rule(0, it => it.choice = Choice(drafts[0], clean))
  for word in ["(A)", "(B)"] { sheet.remove_boundary(place_of(word, sheet.text)) }
  for word in ["(milk", "salt", "water)"] { sheet.begin(place_of(word, sheet.text), :option) }
  expect in_full(sheet) == [
    "من مصادر الطاقة المتجددة [{clean}|{fossil}] = {clean}",
    "Vitamin (A) is in ...... and vitamin (B) is in bread [milk|salt|water] = milk",
  ]
}

test "dots that are only in the last list raise no doubt" {
  expect in_full(Worksheet("1. Which?\na) wind ✓\nb) fuel (coal - oil - ...)"))
    == ["Which? [wind|fuel (coal - oil - ...)] = wind"]
}

test "she settles it too by marking both letters as options" {
  var sheet = Worksheet(unsettled)
  sheet.begin(place_of("أ)", sheet.text), :option)
  expect in_full(sheet) == ["broken_lettering", "broken_lettering"]
  sheet.begin(place_of("ب)", sheet.text), :option)
  expect in_full(sheet)
    == ["من مصادر الطاقة المتجددة [{clean}|{fossil}] = {clean}", "broken_lettering"]
}
