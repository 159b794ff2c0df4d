// Retypes a key in each script's digits, and compares the verdicts.
import ./helpers { verdicts }
import ./worksheet { Worksheet }

table Digits | written: Str {
  western    | "0123456789"
  arabic     | "٠١٢٣٤٥٦٧٨٩"
  persian    | "۰۱۲۳۴۵۶۷۸۹"
}

fn Digits.retype(self, western: Str) -> Text {
  var text = Text(western)
  for value, digit in @written.char_list() { text = text.replace("{value}", "{digit}") }
  text
}

// Some of these are an option's number too, and some differ only in a capital or a full stop.
table Value      | text: Str {
  one            | "1"
  two            | "2"
  three          | "3"
  twelve         | "12"
  negative       | "-2"
  decimal        | "1.5"
  length         | "3 cm"
  gas            | "CO2"
  metal          | "Co2"
  year           | "عام 1952"
  year_with_stop | "عام 1952."
  either         | "1 or 2"
}

table Labels     | symbols: Str {
  numbers        | "(1) (2) (3)"
  arabic_numbers | "(١) (٢) (٣)"
  letters        | "a) b) c)"
}

table KeyStyle | pattern: Str {
  listed       | "الإجابات\n7- #"
  inline       | "Answers: 7) #"
  bracketed    | "Key\n7. (#)"
  stopped      | "Key\nQ7: #."
  lettered     | "Key\n7- b) #"
  answer_line  | "Answer: #"
}

data Typed { value: Value, digits: Digits }

fn keyed(labels: Labels, options: [Text], key: Str) -> Worksheet {
  var text = "س٧: ما الناتج؟\n"
  for at, symbol in labels.symbols.words().list() { text.add("{symbol} {options[at]}\n") }
  Worksheet(text + key)
}

test "retyping a key's digits changes no verdict and no answer" (
  labels: Labels,
  first: Typed,
  second: Typed,
  third: Typed,
) {
  typed = [first, second, third]

  // Only the script can tell such options apart.
  if typed.any(a => typed.any(b => a.value == b.value and a.digits != b.digits)) { return }
  options = typed.map(it => it.digits.retype(it.value.text))
  for style in KeyStyle.all {
    for answer in Value.all {
      key = style.pattern.replace("#", answer.text)
      for digits in [Digits.arabic, :persian] {
        expect verdicts(keyed(labels, options, digits.retype(key)))
          == verdicts(keyed(labels, options, key))
      }
    }
  }
}

test "a number is an answer only if the option in that place is the one with that value" {
  values = each([1, 2, 3], [1, 3, 2], [2, 1, 3], [2, 3, 1], [3, 1, 2], [3, 2, 1])
  option_digits = Digits.all[each(0..3)]
  key_digits = Digits.all[each(0..3)]
  options = values.map(value => option_digits.retype("{value}"))
  for place, value in values {
    found = verdicts(keyed(:arabic_numbers, options, key_digits.retype("الإجابات\n7- {place + 1}")))
    if value == place + 1 {
      expect found is [:ready(question)] and question.answer == place
    } else {
      expect found == [:held(:conflicting)]
    }
  }
}
