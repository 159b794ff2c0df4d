// Leaves questions out and edits the text. What's left should read as if they had never been there.
import ./drafts { Draft }
import ./review { Review }
import ./worksheet { Ruling, Worksheet }

// Each has a # for a word of its own, and a + where it may gain an option.
table Form  | pattern: Str                                   | option: Str {
  inline    | "Why #? a) cold b) hot+"                       | " c) wet"
  stacked   | "Why #?\na) cold\nb) hot+"                     | "\nc) wet"
  explained | "Why #?\na) cold\nb) hot+\nExplanation: it is" | "\nc) wet"
  bracketed | "The # is (cold - hot - warm+)"                | " - wet"
  sentence  | "The # (is - are+) here"                       | " - be"
  arabic    | "ما #؟ أ) بارد ب) حار+"                        | " ج) رطب"
}

table Gain | text: Str {
  answer   | "\nAnswer: b"
  remark   | "\nSee the book."
}

data Asked {
  id: Int,
  form: Form,
  number: Int,
  is_left_out: Bool = false,
  has_more_options: Bool = false,
  gains: List<Gain> = [],
  rewordings: Int = 0,
}

fn Asked.text(self) -> Text {
  own = @form.pattern
    .replace("#", "thing{@id}{" here".repeat(@rewordings)}")
    .replace("+", if @has_more_options { @form.option } else { "" })
  "{@number}. {own}{@gains.map(gain => Text(gain.text)).join("")}"
}

fn write(top: Str, all: [Asked]) -> Text { "{top}\n{all.map(it => it.text()).join("\n")}" }

type Place = Int where 0 <= it < 4
type Forms = List<Form> where 2 <= it.size <= 4

type Edit =
  | delete(Place)
  | insert(Place, Form)
  | swap(Place, Place)
  | reword(Place)
  | add_option(Place)
  | gain(Place, Gain)

type Edits = List<(Edit, Bool)> where it.size <= 4

fn apply(edit all: List<Asked>, change: Edit, id: Int) {
  match change {
    :insert(at, form) => all.insert(min(at, all.size), Asked { id, form, number: id + 1 })
    :delete(at) if at < all.size => { _ = all.remove(at) }
    :swap(one, other) if max(one, other) < all.size => all.swap(one, other)
    :reword(at) if at < all.size => all[at].rewordings += 1
    :add_option(at) if at < all.size => all[at].has_more_options = true
    :gain(at, gain) if at < all.size => all[at].gains.push(gain)
    else => {}
  }
}

// All that's known of each question, apart from its place.
fn read(sheet: Worksheet) -> List<(Draft, Ruling)> {
  Review(sheet).findings.map(it => (Draft { ..it.draft, start: 0 }, copy it.ruling))
}

test "whatever is edited, the other questions read as they would without those that are left out" (
  forms: Forms,
  left_out: List<Place>,
  edits: Edits,
  has_task: Bool,
) {
  top = if has_task { "Choose the opposite of each word:" } else { "Quiz" }
  var all = List.filled_by(forms.size, id => Asked { id, form: forms[id], number: id + 1 })
  var sheet = Worksheet(write(top, all))
  starts = Review(sheet).findings.map(found => found.start)
  for id in left_out.map(place => place % forms.size) {
    sheet.rule(starts[id], ruling => ruling.is_pinned = true)
    sheet.begin(starts[id], :note)
    all[id].is_left_out = true
  }

  for step, (change, renumbers) in edits {
    apply(edit all, change, 4 + step)

    // A question that gets new words and a new number at one stroke is a new question.
    if renumbers and change is not :reword(_) {
      for at in 0..all.size { all[at].number = at + 1 }
    }

    sheet.rewrite(write(top, all))
    expect read(sheet) == read(Worksheet(write(top, all.filter(it => not it.is_left_out))))
  }
}

test "a question stays out as its number is spoiled, taken away and typed again" {
  form = Form.all[each(0..Form.all.size)]
  first = Asked { id: 0, form, number: 1 }.text()
  second = Asked { id: 1, form, number: 2, gains: [:answer] }.text().trim_prefix("2. ")
  var sheet = Worksheet("{first}\n2. {second}")
  sheet.begin(Review(sheet).findings[1].start, :note)
  for label in each("2 | ||3|3.|3. ", "|3. ", ". | |").split('|') {
    sheet.rewrite("{first}\n{label}{second}")
    expect read(sheet) == read(Worksheet(first))
  }
}

test "a question that's left out and marked as one again is as it was" {
  last = each("Explanation: it melts.\nAnswer: a\nAnswers: 1-b", "Model answer: a\nAnswers: 1-a")
  fresh = Worksheet("1. Ice is\na) cold\nb) hot\n{last}")
  var sheet = copy fresh
  sheet.begin(0, :note)
  sheet.begin(0, :question)
  expect sheet.layout() == fresh.layout()
}
