// The words that a paper and its key print, and each as plain text to send back to a tutor.
import crc
import ../text/script { Direction, direction_of, first_line, write_number }
import ./paper { Item, Paper, Run, Section }

// A paper and its key both print this, so that a key from another shuffle isn't used by mistake.
pub fn code(paper: Paper) -> Text {
  content = paper.items().map(item => {
    "{item.question.task else ""}{item.question.stem}{item.options.join("|")}{item.answer}"
  })

  Int(crc.crc32(0, content.join("\n")) % 10_000).zero_pad(4)
}

pub fn passage_heading(section: Section, first_number: Int, direction: Direction) -> Text {
  from = write_number(first_number, direction)
  to = write_number(first_number + section.items.size - 1, direction)
  match (direction, section.items.size) {
    (:ltr, 1) => "Read the passage, then answer question {from}:"
    (:ltr, 2) => "Read the passage, then answer questions {from} and {to}:"
    (:ltr, _) => "Read the passage, then answer questions {from} to {to}:"
    (:rtl, 1) => "اقرأ القطعة ثم أجب عن السؤال {from}:"
    (:rtl, 2) => "اقرأ القطعة ثم أجب عن السؤالين {from} و{to}:"
    (:rtl, _) => "اقرأ القطعة ثم أجب عن الأسئلة من {from} إلى {to}:"
  }
}

// The numbers that go in front of a run's task. `first_number` is that of the run's section.
pub fn task_numbers(run: Run, first_number: Int, direction: Direction) -> Text {
  from = write_number(first_number + run.start, direction)
  to = write_number(first_number + run.end - 1, direction)
  match (direction, run.end - run.start) {
    (:ltr, 1) => "For question {from}:"
    (:ltr, 2) => "For questions {from} and {to}:"
    (:ltr, _) => "For questions {from} to {to}:"
    (:rtl, 1) => "للسؤال {from}:"
    (:rtl, 2) => "للسؤالين {from} و{to}:"
    (:rtl, _) => "للأسئلة من {from} إلى {to}:"
  }
}

// The number in front of an item, in the digits of its own language.
pub fn numeral(item: Item, number: Int) -> Text { write_number(number, item.question.direction()) }

pub fn write_paper(paper: Paper, title: Str) -> Text {
  var text = "{title}\nPaper {paper.name}, code {code(paper)}\n"
  for at, section in paper.sections {
    first = paper.first_number(at)
    if section.passage is some(passage) {
      text.add("\n{passage_heading(section, first, direction_of(passage))}\n{passage}\n")
    }

    for run in section.runs() {
      if run.task is some(task) {
        text.add("\n{task_numbers(run, first, direction_of(first_line(task)))} {task}\n")
      }

      for offset in run.start..run.end {
        text.add("\n{write_item(section.items[offset], first + offset)}")
      }
    }
  }

  text
}

fn write_item(item: Item, number: Int) -> Text {
  var text = "{numeral(item, number)}) {item.question.stem}\n"
  for position, option in item.options { text.add("{item.symbol(position)}) {option}\n") }

  text
}

pub fn write_key(paper: Paper) -> Text {
  var text = "Answer key (Paper {paper.name}, code {code(paper)})\n"
  for at, item in paper.items() {
    text.add("{numeral(item, at + 1)}- {item.answer_symbol()}) {item.options[item.answer]}\n")
  }

  text
}
