import ./fixtures { asked, small_bank }

fn filed_bank() -> List<Filed> {
  small_bank().map(question => Filed { worksheet: "Quiz", number: "7", question })
}

test "the JSON has each question's answer, order and passage" {
  records = json.decode<List<Record>>(to_json(filed_bank()))
  expect records.map(record => record.options[record.answer_index])
    == ["Cairo", "Mona", "كل ما سبق", "At dawn"]
  expect records.map(record => record.answer_letter) == ["b", "a", "ج", "c"]
  expect records.map(record => record.keep_option_order) == [false, false, true, false]
  expect records.map(record => record.passage == "Mona fished at dawn.")
    == [false, true, false, true]
}

test "the spreadsheet has a row for each question, and a column for each option" {
  expect to_csv(filed_bank()[..3]).lines() == [
    "Worksheet,Number,Passage,Task,Question,Answer letter,Answer,Keep option order,Option 1,Option 2,Option 3,Option 4",
    "Quiz,7,,,Capital?,b,Cairo,no,Giza,Cairo,Luxor,Suez",
    "Quiz,7,Mona fished at dawn.,,Who fished?,a,Mona,no,Mona,Ali,Omar,",
    "Quiz,7,,,أيها مدينة؟,ج,كل ما سبق,yes,طنطا,أسوان,كل ما سبق,",
  ]
}

test "the spreadsheet gives the answer's letter and words, wherever it is" {
  (answer, cells) = each((0, "a,red"), (1, "b,green"), (2, "c,blue"), (3, "d,pink"), (4, "e,gray"))
  question = asked("Which?", ["red", "green", "blue", "pink", "gray"], answer)
  expect to_csv([Filed { worksheet: "Quiz", number: "7", question }]).lines()[1]
    == "Quiz,7,,,Which?,{cells},no,red,green,blue,pink,gray"
}

test "both files have a question's task, and the JSON has null where there's none" {
  odd = asked("", ["تفاح", "موز", "قطار"], 2, task: "Circle the odd one out:")
  bank: List<Filed> = [Filed { worksheet: "Quiz", number: "1", question: odd }, filed_bank()[0]]
  expect json.decode<List<Record>>(to_json(bank))
      .map(record => (copy record.task, copy record.question, copy record.direction))
    == [(some("Circle the odd one out:"), "", "rtl"), (none, "Capital?", "ltr")]
  expect to_json(bank).contains(`"task": null`)
  expect to_csv(bank).lines()[1] == "Quiz,1,,Circle the odd one out:,,c,قطار,no,تفاح,موز,قطار,"
}
