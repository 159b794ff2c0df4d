// Tasks that have a number of their own, as "2- Choose the synonym of each word:" does.
import ./fixtures { opposite, synonym, two_tasks }
import ./helpers { shared }
import ./review { Review }
import ./worksheet { Worksheet }

test "a numbered task may have the number of the question above it" {
  expect shared(Worksheet(two_tasks)) == [opposite, opposite, synonym, synonym]
}

type Count = Int where 1 <= it <= 3

type Counts = List<Count> where 2 <= it.size <= 4

test "each question has its own numbered task, however many are under each" (counts: Counts) {
  (shape, stop) = (each("#- ", "#. ", "(#) "), each(":", ""))
  options = each(" a) x ✓ b) y", "\na) x ✓\nb) y", " (x ✓ - y)", "\n1) x ✓\n2) y\n3) z")
  var text = "", expected = List<Text>()
  for at, count in counts {
    // Only the number of the question above, or 1, tells a task from a question.
    task = "Choose the {["antonym", "synonym", "meaning", "form"][at]} of each word{stop}"
    label = if at == 0 { "" } else { shape.replace("#", "{expected.size}") }
    text.add("{label}{task}\n")
    for _ in 0..count {
      expected.push(task)
      text.add("{expected.size}. word{expected.size}{options}\n")
    }
  }

  expect shared(Worksheet(text)) == expected
}

test "a question that repeats a number is still one if it has options, or sets no task" {
  second =
    each("{synonym} a) x b) y", "{synonym}\na) x\nb) y", "Find the value of 3 + 4", "Explain.")
  sheet = Worksheet("2. hot a) x ✓ b) y\n2- {second}\n3. old a) x ✓ b) y")
  expect Review(sheet).findings.map(it => copy it.draft.task) == [none, none, none]
}
