import ./fixtures { asked, small_bank }

test "each paper's key names the right answers" (seed: Int) {
  for paper in make_papers(small_bank(), 4, 3, seed) {
    keyed = paper.items().map(item => {
      position = item.question.lettering.position_of(item.answer_symbol()) else panic("no letter")
      item.options[position]
    })

    expect keyed.sorted() == ["At dawn", "Cairo", "Mona", "كل ما سبق"]
  }
}

test "shorter papers share their questions, and keep their passages" (seed: Int) {
  [first, second] = make_papers(small_bank(), 2, 2, seed) else panic("two were asked for")
  stems = first.items().map(item => item.question.stem).sorted()
  expect stems.size == 2 and stems[0] != stems[1]
  expect second.items().map(item => item.question.stem).sorted() == stems
  has_passage = first.sections.any(section => section.passage is not none)
  expect has_passage == (stems.has("When?") or stems.has("Who fished?"))
}

test "any question may be picked for a shorter paper" {
  stems =
    List.filled_by(40, seed => make_papers(small_bank(), 1, 1, seed)[0].items()[0].question.stem)
  expect Set.of(stems).size == small_bank().size
}

test "a passage's questions keep the tutor's order" (seed: Int) {
  stems = make_papers(small_bank(), 4, 1, seed)[0].items().map(item => item.question.stem)
  expect stems.join(" ").contains("Who fished? When?")
}

test "questions and options do move" {
  var places = Set<Int>(), answers = Set<Text>()
  for paper in make_papers(small_bank(), 4, 26, 1) {
    for place, item in paper.items() {
      if item.question.stem != "Capital?" { continue }
      places.add(place)
      answers.add(item.answer_symbol())
    }
  }

  expect places.size == 4 and answers.size == 4
}

test "asking for another paper leaves the others as they were" (seed: Int) {
  three = make_papers(small_bank(), 4, 3, seed)
  expect three[..2] == make_papers(small_bank(), 4, 2, seed)
  expect three.map(paper => paper.name) == ["A", "B", "C"]
}

expect make_papers([], 5, 1, 0)[0].sections.is_empty()

test "a task's questions come together in any order, unless they have a passage" {
  bank: List<Question> = [
    asked("a", ["x", "y"], 0, task: "Round:"),
    asked("b", ["x", "y"], 0),
    asked("c", ["x", "y"], 0, task: "Round:"),
    asked("d", ["x", "y"], 0, passage: "Rain.", task: "Round:"),
    asked("e", ["x", "y"], 0, passage: "Rain.", task: "Add:"),
  ]
  sections = make_papers(bank, 5, 26, 1).flat_map(paper => paper.sections)
  orders = Set.of(sections.map(section => section.items.map(it => copy it.question.stem).join("")))
  expect orders == Set.of([Text("ac"), Text("ca"), Text("b"), Text("de")])
}
