// Corrects the boundaries of worksheets, and looks at what becomes of the rest.
import ./drafts { Draft }
import ./pieces { Kind }
import ./worksheet { Worksheet }

// Each has a # for a word of its own.
table Form   | pattern: Str {
  lettered   | "Why #? a) x# b) y#"
  answered   | "Why #?\na) x#\nb) y#\nAnswer: b"
  explained  | "Why #?\na) x#\nb) y#\nExplanation: it is #\nAnswer: a"
  bracketed  | "He # (go# - goes# - went) to school"
  true_false | "Is # so?\na) True\nb) False"
}

type Forms = List<Form> where 2 <= it.size <= 4
type Place = Int where 0 <= it < 4

fn write(forms: [Form], first_number: Int = 1) -> Text {
  List
    .filled_by(forms.size, at => {
      "{first_number + at}. {forms[at].pattern.replace("#", "n{at}")}"
    })
    .join("\n")
}

test "taking a question out changes no other question" (forms: Forms, place: Place) {
  var sheet = Worksheet(write(forms))
  var others = sheet.layout().drafts()
  taken = others.remove(place % forms.size)
  sheet.begin(taken.start, each(Kind.note, Kind.passage, Kind.key))
  expect sheet.layout().drafts() == others
}

type Change = leave_out(Place) | make_passage(Place) | move_question(Place) | join_options(Place)
type Changes = List<Change> where it.size <= 3

fn corrected(text: Str, changes: [Change]) -> Worksheet {
  var sheet = Worksheet(text)
  layout = sheet.layout()
  starts = layout.drafts().map(draft => draft.start)
  options = layout.pieces.filter(piece => piece.kind == :option).map(piece => piece.start)
  for change in changes {
    match change {
      :leave_out(at) => sheet.begin(starts[at % starts.size], :note)
      :make_passage(at) => sheet.begin(starts[at % starts.size], :passage)
      :move_question(at) =>
        sheet.move_boundary(starts[at % starts.size], starts[at % starts.size] + 1)
      :join_options(at) => sheet.remove_boundary(options[at % options.size])
    }
  }

  sheet
}

test "pasting a mended worksheet leaves it as if she had corrected that one" (
  forms: Forms,
  changes: Changes,
  is_renumbered: Bool,
) {
  mended = "{each("Quiz", "My first quiz")}\n{write(forms, if is_renumbered { 11 } else { 1 })}"
    + "\nAnswers: 1-b 2-b"
  var sheet = corrected("Quizz\n{write(forms)}\nAnswers: 1-a", changes)
  sheet.rewrite(mended)
  expect sheet.layout() == corrected(mended, changes).layout()
}

test "pasting another worksheet brings none of the old one's corrections" (
  forms: Forms,
  changes: Changes,
) {
  var sheet = corrected("Quiz\n{write(forms)}", changes)
  sheet.rewrite("Test\n1. Who ran? a) Ali b) Mona\n2. She (is - are) here\nAnswer: a\nThe end")
  expect sheet.corrections.is_empty()
}

test "a question stays left out when a paste moves it among others that begin alike" {
  [one, two, added] = ["red", "blue", "new"].map(it => "Which of these is {it}?\na) x\nb) y")
    else panic("there are three")
  var sheet = corrected("Quizz\n1. {one}\n2. {two}\nThe ned", [:leave_out(1)])
  pasted = each("1. {one}\n2. {added}\n3. {two}", "1. {two}\n2. {added}\n3. {one}")
  sheet.rewrite("Quiz\n{pasted}\nThe end")
  expect sheet.layout().drafts().map(it => "{it.stem} {it.options.size}").sorted()
    == ["Which of these is new? 2", "Which of these is red? 2"]
}
