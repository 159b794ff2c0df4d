// Corrects the boundaries of worksheets, and looks at what becomes of the rest.
import ./drafts { Draft }
import ./pieces { Kind }
import ./worksheet { Worksheet }

// Each has a # for a word of its own.
table Form   | pattern: Str {
  lettered   | "Why #? a) x# b) y#"
  answered   | "Why #?\na) x#\nb) y#\nAnswer: b"
  explained  | "Why #?\na) x#\nb) y#\nExplanation: it is #\nAnswer: a"
  bracketed  | "He # (go# - goes#) to school"
  true_false | "Is # so?\na) True\nb) False"
}

type Forms = List<Form> where 2 <= it.size <= 4
type Place = Int where 0 <= it < 4

fn write(forms: [Form], first_number: Int = 1) -> Text {
  List
    .filled_by(forms.size, at => {
      "{first_number + at}. {forms[at].pattern.replace("#", "n{at}")}"
    })
    .join("\n")
}

test "taking a question out changes no other question" (forms: Forms, place: Place) {
  var sheet = Worksheet(write(forms))
  var others = sheet.layout().drafts()
  taken = others.remove(place % forms.size)
  sheet.begin(taken.start, each(Kind.note, Kind.passage, Kind.key))
  expect sheet.layout().drafts() == others
}
