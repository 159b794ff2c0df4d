// The editor works on each worksheet as the earlier page read it.
import ../reading/fixtures { story }
import ../reading/helpers { place_of, shared, sheet_of }
import ../reading/pieces { Kind }
import ./editions { brought_forward }

const task = "Use the data:"
const choose = "Choose the correct answer:"

fn older(lines: [Str]) -> Worksheet { Worksheet { ..sheet_of(lines), edition: :parted_openings } }

test "a correction elsewhere leaves a passage to gain its opening" {
  var sheet = older(["Quiz", each(task, choose), "Hi.", "(4 marks)", "Bye.", story, "1"])
  sheet.begin(0, :note)
  forward = with_openings(sheet)
  expect forward.corrections == sheet.corrections
  expect shared(forward)[0].starts_with("<Hi.\nBye.\n{story}>")
}

test "a line that she left out stays out, and the others open the passage" {
  (above, shown) = each((task, task), (choose, "-"))
  var sheet = older([above, "Hi.", "Example: 1", "(4 marks)", "Bye.", story, "1"])
  sheet.begin(place_of("Example:", sheet.text), :note)
  opening = if above == task { "Hi.\nBye." } else { "Hi." }
  expect shared(with_openings(sheet)) == ["<{opening}\n{story}> {shown}"]
}

test "lines stay out with the task or the passage that she left out" {
  (word, expected) = each(("Use", "<{story}> -"), ("Mona", "{task}\nHi."))
  var sheet = older([task, "Hi.", story, "1"])
  sheet.begin(place_of(word, sheet.text), :note)
  expect shared(with_openings(sheet)) == [expected]
}

test "a passage still begins where she began it" {
  (word, expected) = each(
    ("Hi.", "<Hi.\n(4 marks)\nBye.\n{story}> {task}\nExample: 1"),
    ("lives", "<{story.trim_prefix("Mona ")}> {task}\nExample: 1\nHi.\nBye.\nMona"),
  )
  var sheet = older([task, "Example: 1", "Hi.", "(4 marks)", "Bye.", story, "1"])
  if word == "Hi." {
    for joined in ["(4", "Bye."] { sheet.remove_boundary(place_of(joined, sheet.text)) }
  }

  sheet.move_boundary(place_of("Mona", sheet.text), place_of(word, sheet.text))
  expect shared(with_openings(sheet)) == [expected]
}

test "lines that she marked, or joined to their task, are as she left them" {
  var sheet = older([task, "Hi.", "Bye.", story, "1"])
  if each(none, some(Kind.rest_of_task), some(Kind.passage), some(Kind.task)) is some(kind) {
    sheet.begin(place_of("Hi.", sheet.text), kind)
  } else {
    sheet.remove_boundary(place_of("Hi.", sheet.text))
  }

  expect with_openings(sheet).layout() == sheet.layout()
}

test "a passage and a task that she gave to another section's question are still attached" {
  var sheet = older([task, "Hi.", each("", "(4 marks)"), story, "1", "Section B", "2"])
  sheet.attach(place_of("2.", sheet.text), :to(place_of("Mona", sheet.text)))
  sheet.rule(place_of("2.", sheet.text), ruling => ruling.task = :to(0))
  expect shared(with_openings(sheet))[1] == "<Hi.\n{story}> {task}"
}

test "so is a text to read that began above a line of marks" {
  var sheet = older(["Read and choose:", "Hi.", "(4 marks)", story, "1", "Section B", "2"])
  sheet.attach(place_of("2.", sheet.text), :to(place_of("Hi.", sheet.text)))
  expect shared(with_openings(sheet))[1] == "<Hi.\n{story}> -"
}

fn chosen_under(seen: Text) -> Worksheet {
  var sheet = older([task, "Hi.", story, "1"])
  choice = Choice { stem: "hot", answer: "y", task: :task(seen) }
  sheet.rule(place_of("1.", sheet.text), ruling => ruling.choice = copy choice)
  sheet
}

test "a choice stands when its task loses the opening, but not one that was made under other lines" {
  expect Review(with_openings(chosen_under("{task}\nHi."))).ready()[0].answer_text() == "y"
  expect shared(with_openings(chosen_under("{task}\nHello."))) == ["stale_choice"]
}

test "a choice from before a task had lines stands through both changes" {
  ready = Review(brought_forward(Worksheet { ..chosen_under(task), edition: :lost_texts })).ready()
  expect ready.map(it => (copy it.passage, it.answer_text())) == [(some("Hi.\n{story}"), "y")]
}
