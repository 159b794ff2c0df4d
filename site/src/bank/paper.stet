// Shuffles questions into practice papers.
import random { Rng }
import ../text/labels
import ./question { Question }
import ./spread { is_evenly_spread, spread_answers }

// A question as one paper prints it. `answer` is a position in this item's own `options`.
pub type Item {
  pub readonly question: Question,
  pub readonly options: List<Text>,
  pub readonly answer: Size,
}
  claim is_permutation(@options, @question.options)
  // Shuffling never changes which answer is correct.
  claim @answer < @options.size and @options[@answer] == @question.options[@question.answer]
  claim if @question.keeps_order {
    @options == @question.options and @answer == @question.answer
  }

fn Item.new(question: Question, edit rng: Rng) -> Item {
  claim result.question == question

  var options = copy question.options
  if not question.keeps_order { rng.shuffle(edit options) }
  answer = options.find(question.options[question.answer]) else panic("a shuffle loses nothing")
  Item { question, options, answer }
}

// The right option trades places with the one at `place`.
pub fn Item.with_answer_at(self, place: Size) -> Item {
  proved require place < @options.size and not @question.keeps_order
  claim result.question == @question
    and result.answer == place
    and result.options.size == @options.size

  var options = copy @options
  options.swap(@answer, place)
  Item { question: @question, options, answer: place }
}

// What a paper prints before the option at this position, such as "b" or "ج".
pub fn Item.symbol(self, position: Size) -> Text { @question.lettering.symbol(position) }

// What the key says for this item.
pub fn Item.answer_symbol(self) -> Text {
  // It's the symbol of exactly one option, and only that one has the right answer's words.
  claim every at in 0..@options.size { (@symbol(at) == result) == (at == @answer) }
  claim every at in 0..@options.size {
    (@symbol(at) == result) == (@options[at] == @question.options[@question.answer])
  }

  prove every at in 0..@options.size { (@symbol(at) == @symbol(@answer)) == (at == @answer) } by {
    labels.symbols_differ(@question.lettering, at, @answer)
  }

  @symbol(@answer)
}

// A passage with its questions, a task with those that have no passage, or a question that stands
// alone.
pub type Section { pub readonly passage: Text?, task: Text?, pub readonly items: List<Item> }
  claim @items.size > 0
  // Passages always travel with their questions.
  claim every item in @items { item.question.passage == @passage }
  claim every item in @items { gathering_task(item.question) == @task }
  claim @passage is none or @task is none

// The task that brings a question together with others. A passage comes first in that.
fn gathering_task(question: Question) -> Text? {
  if question.passage is none { question.task } else { none }
}

// A section's items from `start` up to, but not including, `end`, which all have this task.
pub data Run { key start: Size, end: Size, task: Text? }

// A paper prints each run's task, and then its items.
pub fn Section.runs(self) -> List<Run> {
  // Each item is in exactly one run.
  claim result.size > 0 and result[0].start == 0 and result[result.size - 1].end == @items.size
  claim every at in 1..result.size { result[at - 1].end == result[at].start }

  // No question is printed without its task, or under another's.
  claim every run in result {
    run.start < run.end <= @items.size
      and every at in run.start..run.end { @items[at].question.task == run.task }
  }

  // A task isn't printed again until another comes between, so never twice where there's no
  // passage.
  claim every at in 1..result.size { result[at - 1].task != result[at].task }
  claim @passage is not none or result.size == 1

  var runs: List<Run> = [Run { start: 0, end: 1, task: @items[0].question.task }]
  for at in 1..@items.size {
    invariant runs.size > 0 and runs[0].start == 0 and runs[runs.size - 1].end == at

    task = @items[at].question.task
    if task == runs[runs.size - 1].task {
      runs[runs.size - 1].end = at + 1
    } else {
      runs.push(Run { start: at, end: at + 1, task })
    }
  }

  runs
}

spec fn times_asked(sections: [Section], question: Question) -> Int {
  sections.sum(section => section.items.count(item => item.question == question))
}

spec fn times_printed(sections: [Section], passage: Text) -> Int {
  sections.count(section => section.passage == some(passage))
}

spec fn times_set(sections: [Section], task: Text) -> Int {
  sections.count(section => section.task == some(task))
}

spec fn question_count(sections: [Section]) -> Int { sections.sum(section => section.items.size) }

spec fn asked_under(sections: [Section], passage: Text) -> [Question] {
  section = sections.first_where(it => it.passage == some(passage)) else return []
  section.items.map(item => item.question)
}

// Under each passage are all of its questions, in the order that they have in `questions`.
spec fn keeps_passages_in_order(sections: [Section], questions: [Question]) -> Bool {
  every passage: Text {
    asked_under(sections, passage) == questions.filter(it => it.passage == some(passage))
  }
}

pub fn shuffle(questions: [Question], edit rng: Rng) -> List<Section> {
  // No question is lost, repeated or made up, and a passage isn't split over two places.
  claim every question: Question {
    times_asked(result, question) == questions.count(other => other == question)
  }

  claim every passage: Text { times_printed(result, passage) <= 1 }
  claim every task: Text { times_set(result, task) <= 1 }
  claim question_count(result) == questions.size
  claim keeps_passages_in_order(result, questions)

  var sections = List<Section>()
  for question in questions {
    item = Item(question, edit rng)
    deal(edit sections, item, edit rng)
  }

  sections
}

// Puts the item last under its passage, anywhere under its task, or else in a new section at a
// random place. A passage's questions keep the tutor's order, since one often builds on the last.
fn deal(edit sections: List<Section>, take item: Item, edit rng: Rng) {
  claim every question: Question {
    times_asked(sections, question)
      == times_asked(old sections, question) + (if item.question == question { 1 } else { 0 })
  }

  claim every text: Text {
    times_printed(sections, text) <= max(1, times_printed(old sections, text))
  }

  claim every text: Text {
    times_set(sections, text) <= max(1, times_set(old sections, text))
  }

  claim question_count(sections) == question_count(old sections) + 1
  claim every text: Text {
    asked_under(sections, text)
      == if item.question.passage == some(text) {
        asked_under(old sections, text) + [item.question]
      } else {
        asked_under(old sections, text)
      }
  }

  (passage, task) = (copy item.question.passage, gathering_task(item.question))
  if passage is not none
      and sections.find_where(section => section.passage == passage) is some(at) {
    var items = copy sections[at].items
    items.push(item)
    sections[at] = Section { passage, task, items }
  } else if task is not none and sections.find_where(section => section.task == task) is some(at) {
    var items = copy sections[at].items
    items.insert(rng.below(items.size + 1), item)
    sections[at] = Section { passage, task, items }
  } else {
    sections.insert(rng.below(sections.size + 1), Section { passage, task, items: [item] })
  }
}

// Both have the same questions, in the same sections and the same order.
spec fn asks_alike(one: [Section], other: [Section]) -> Bool {
  one.size == other.size and every at in 0..one.size {
    one[at].passage == other[at].passage
      and one[at].task == other[at].task
      and one[at].items.map(item => item.question) == other[at].items.map(item => item.question)
  }
}

// Spreads the answers of all the sections together, and puts each item back where it was.
fn spread_sections(sections: [Section], edit rng: Rng) -> List<Section> {
  claim asks_alike(result, sections)
  claim is_evenly_spread(result.flat_map(section => section.items))

  // So whatever was true of the shuffle's questions, passages and tasks still is.
  claim every passage: Text {
    asked_under(result, passage) == asked_under(sections, passage)
  }

  claim every passage: Text {
    times_printed(result, passage) == times_printed(sections, passage)
  }

  claim every task: Text { times_set(result, task) == times_set(sections, task) }
  claim every question: Question {
    times_asked(result, question) == times_asked(sections, question)
  }

  claim question_count(result) == question_count(sections)

  items = spread_answers(sections.flat_map(section => section.items), edit rng)
  var spread = List<Section>(), start = 0
  for at, section in sections {
    invariant start == question_count(sections[..at]) and asks_alike(spread, sections[..at])
    invariant identical(spread.flat_map(section => section.items), items[..start])

    proof items_line_up(sections, at)
    end = start + section.items.size
    spread.push(Section { ..section, items: items[start..end] })
    start = end
  }

  proof items_line_up(sections, 0)
  prove identical(spread.flat_map(section => section.items), items)
  spread
}

pub data Paper { key name: Text, sections: List<Section> }

pub fn Paper.items(self) -> List<Item> { @sections.flat_map(section => section.items) }

// The number that's printed on the first question of a section.
pub fn Paper.first_number(self, section: Size) -> Int {
  // The key numbers `items` from 1, so each number means the same question on both.
  claim if @sections.get(section) is some(printed) {
    every offset, item in printed.items { @items().get(result + offset - 1) == item }
  }

  proof items_line_up(@sections, section)
  1 + @sections[..section].sum(earlier => earlier.items.size)
}

// Papers are named from A to Z.
pub type PaperCount = Int where 1 <= it <= 26, "Choose from 1 to 26 papers."

spec fn ascends(positions: [Size]) -> Bool {
  every later in 0..positions.size {
    every earlier in 0..later { positions[earlier] < positions[later] }
  }
}

// Where in the bank a set's questions are. They stay in the bank's order.
fn pick(bank_size: Size, length: Size, seed: Int) -> List<Size> {
  claim result.size == min(length, bank_size)
  claim every position in result { position < bank_size }
  claim ascends(result)

  var picker = random.stream(seed, 0)
  picker.sample(List.filled_by(bank_size, at => Size(at)), length).sorted()
}

spec fn plain_shuffle(questions: [Question], seed: Int, index: Int) -> [Section] {
  var rng = random.stream(seed, index + 1)
  shuffle(questions, edit rng)
}

// The sections of the paper at `index` in its set.
fn arrange(questions: [Question], seed: Int, index: Size, spreads_answers: Bool) -> List<Section> {
  // Spreading changes neither the questions nor their order, and without it a paper is its shuffle.
  claim if spreads_answers {
    asks_alike(result, plain_shuffle(questions, seed, index))
  } else {
    result == plain_shuffle(questions, seed, index)
  }

  var rng = random.stream(seed, index + 1)
  sections = shuffle(questions, edit rng)
  if spreads_answers { spread_sections(sections, edit rng) } else { sections }
}

// Every paper of a set has the same questions, so that none is harder than another. Asking for
// more papers leaves the earlier ones as they were.
pub fn make_papers(
  bank: [Question],
  length: Size,
  count: PaperCount,
  seed: Int,
  spreads_answers: Bool = false,
) -> List<Paper> {
  claim result.size == count
  claim every paper in result {
    every question: Question {
      times_asked(paper.sections, question) == times_asked(result[0].sections, question)
    }
  }

  // Each has as many questions as were asked for, or else the whole bank.
  claim every paper in result { question_count(paper.sections) == min(length, bank.size) }

  // No question is made up, or asked more often than the bank has it.
  claim every paper in result {
    every question: Question {
      times_asked(paper.sections, question) <= bank.count(other => other == question)
    }
  }

  // A passage is printed once, and its questions are in the bank's order.
  claim every paper in result {
    every passage: Text { times_printed(paper.sections, passage) <= 1 }
  }

  claim every paper in result {
    keeps_passages_in_order(paper.sections, pick(bank.size, length, seed).map(at => bank[at]))
  }

  // Questions that have the same task and no passage are in one section.
  claim every paper in result {
    every task: Text { times_set(paper.sections, task) <= 1 }
  }

  // The answers are counted over the whole paper, and only over what's on it.
  claim if spreads_answers {
    every paper in result {
      is_evenly_spread(paper.sections.flat_map(section => section.items))
    }
  }

  // A paper doesn't depend on how many were asked for.
  claim every index, paper in result {
    paper.sections
      == arrange(pick(bank.size, length, seed).map(at => bank[at]), seed, index, spreads_answers)
  }

  positions = pick(bank.size, length, seed)
  picked = positions.map(at => bank[at])
  prove every question: Question {
    picked.count(other => other == question) <= bank.count(other => other == question)
  } by {
    picks_none_twice(bank, positions, bank.size, question)
  }

  var papers = List<Paper>()
  for index in 0..count {
    invariant every paper in papers {
      every question: Question {
        times_asked(paper.sections, question) == picked.count(other => other == question)
      }
    }

    invariant every earlier, paper in papers {
      paper.sections == arrange(picked, seed, earlier, spreads_answers)
    }

    sections = arrange(picked, seed, index, spreads_answers)
    papers.push(Paper { name: "{Char(u32('A' + index))}", sections })
  }

  papers
}

proof fn picks_none_twice(bank: [Question], positions: [Size], end: Size, question: Question) {
  require end <= bank.size and ascends(positions) and every at in positions { at < end }
  claim positions.map(at => bank[at]).count(other => other == question)
    <= bank[..end].count(other => other == question)

  if positions.last() is some(last) {
    picks_none_twice(bank, positions[..positions.size - 1], last, question)
  }
}

proof fn items_line_up(sections: [Section], at: Size) {
  spec all = sections.flat_map(section => section.items)
  claim all.size == sections.sum(section => section.items.size)
  claim if sections.get(at) is some(printed) {
    every offset, item in printed.items {
      all.get(sections[..at].sum(earlier => earlier.items.size) + offset) == item
    }
  }

  if sections.size > 0 { items_line_up(sections[..sections.size - 1], at) }
}
