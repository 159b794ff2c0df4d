// The question bank as a file, for a program or a spreadsheet.
import csv
import json { Json }
import ./question { Question }

// A question, with the worksheet that it came from and its number there.
pub data Filed { worksheet: Text, number: Text, question: Question }

// Each record has its passage and task in full, so that no way of picking from the file can part
// them.
data Record {
  worksheet: Text,
  number: Text,
  direction: Text,
  passage: Text?,
  task: Text?,
  question: Text,
  options: List<Text>,
  answer_index: Size,
  answer_letter: Text,
  keep_option_order: Bool,
}

Record is Json { writes_null = true }

fn Record.new(filed: Filed) -> Record {
  // A record has its question's own answer, passage, task and lock.
  claim result.question == filed.question.stem and result.options == filed.question.options
  claim result.answer_index == filed.question.answer
  claim result.answer_letter == filed.question.lettering.symbol(result.answer_index)
  claim result.passage == filed.question.passage and result.task == filed.question.task
  claim result.keep_option_order == filed.question.keeps_order

  question = filed.question
  Record {
    worksheet: filed.worksheet,
    number: filed.number,
    direction: question.direction().name,
    passage: question.passage,
    task: question.task,
    question: question.stem,
    options: question.options,
    answer_index: question.answer,
    answer_letter: question.lettering.symbol(question.answer),
    keep_option_order: question.keeps_order,
  }
}

pub fn to_json(bank: [Filed]) -> Text { json.pretty(json.encode(bank.map(filed => Record(filed)))) }

const headings: List<Text> = [
  "Worksheet", "Number", "Passage", "Task", "Question", "Answer letter", "Answer",
  "Keep option order",
]

pub fn to_csv(bank: [Filed]) -> Text {
  width = bank.map(filed => filed.question.options.size).max() else 0

  // Without :words, a spreadsheet would make a date of an option such as 3/4.
  var writer =
    csv.Writer.for_people(',', List.filled(headings.size + width, csv.ColumnFormat.words))
  writer.write_row(headings + List.filled_by(width, at => "Option {at + 1}"))
  for record in bank.map(filed => Record(filed)) {
    var cells: List<Text> = [
      record.worksheet,
      record.number,
      record.passage else "",
      record.task else "",
      record.question,
      record.answer_letter,
      record.options[record.answer_index],
      if record.keep_option_order { "yes" } else { "no" },
    ]

    cells.extend(record.options)
    cells.grow_to(headings.size + width, "")
    writer.write_row(cells)
  }

  // Excel needs this mark to read Arabic.
  "\u{feff}{writer.take_text()}"
}
