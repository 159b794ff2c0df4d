// Retypes the sample worksheets with the other characters that draw the same Arabic letters.
import unicode
import ../samples/samples
import ./helpers { describe, holds }
import ./review { Review }
import ./worksheet { Worksheet }

// Each letter's shapes at the start, middle and end of a word and alone, as a PDF stores them.
fn shapes() -> Map<Text, List<Text>> {
  all = List.filled_by(0xfefd - 0xfe80, offset => "{Char(u32(0xfe80 + offset))}")
  all.group_by(shape => unicode.nfkc(shape))
}

fn in_shapes(text: Str, choice: Size) -> Text {
  var shaped = Text(text)

  // The pairs such as "لا" come last, and have to be replaced first.
  for (letters, all) in shapes().map((letters, all) => (copy letters, copy all)).reversed() {
    shaped = shaped.replace(letters, all[choice % all.size])
  }

  shaped
}

// All that's decided of each question, apart from its words.
fn decided(text: Str) -> List<Text> {
  describe(Worksheet(text), ready => {
    "{ready.answer} of {ready.options.size} {ready.lettering.name} {ready.direction().name}"
      + " {ready.keeps_order} {ready.passage is none}"
  })
}

test "a worksheet is read in the same way whichever characters its letters are typed in" {
  text = each(samples.revision, samples.grammar, samples.science)
  retyped = match each(0..5) {
    4 => text.replace("ي", "ی").replace("ك", "ک").replace("ه", "ھ")
    choice => in_shapes(text, Size(choice))
  }

  expect retyped != text or text == samples.grammar
  expect decided(retyped) == decided(text)
}

test "Arabic from a PDF or another keyboard is read as any other is" {
  expect holds("١- العاصمة؟\nأ) قنا\nب) القاهرة\nا\u{fef9}جابة: ب\nالإجابات: ١-أ") == [:conflicting]
  option = each("ﺟﻤﻴﻊ ﻣﺎ ﺳﺒﻖ", "کل ما ذکر")
  expect Review(Worksheet("1. أي؟ a) قنا b) طنطا c) {option} ✓")).ready()[0].keeps_order
}
