import ./paper { Paper, make_papers }
import ./question { Candidate, Clue, Question, admit }

type OptionCount = Size where 2 <= it <= 5
type Group = alone | under_passage | under_task

data Drawn { option_count: OptionCount, answer: u8, is_locked: Bool, group: Group }

fn question_of(drawn: Drawn, number: Int) -> Question {
  answer = Size(drawn.answer) % drawn.option_count
  clues: List<Clue> = [Clue { source: :key, quote: "", option: answer }]
  var candidate = Candidate {
    stem: "Word {number}?",
    options: List.filled_by(drawn.option_count, at => "w{at}"),
    clues,
    is_pinned: drawn.is_locked,
  }

  if drawn.group == :under_passage { candidate.passage = Text("Passage {number % 2}.") }
  if drawn.group == :under_task { candidate.task = Text("Round:") }
  admit(candidate) catch hold { panic("a drawn question was held back: {hold.title}") }
}

fn bank_of(drawn: [Drawn]) -> List<Question> {
  List.filled_by(drawn.size, at => question_of(drawn[at], at))
}

// Questions with four options: some that are free, and then one that's locked at each given place.
fn four_option_bank(free: Size, locked_at: [u8] = []) -> List<Question> {
  one = Drawn { option_count: 4, answer: 0, is_locked: false, group: :alone }
  bank_of(
    List.filled(free, one) + locked_at.map(answer => Drawn { ..one, answer, is_locked: true })
  )
}

fn spread_papers(bank: [Question], seed: Int) -> List<Paper> {
  make_papers(bank, bank.size, 26, seed, spreads_answers: true)
}

fn letter_counts(items: [Item], option_count: Size) -> List<Int> {
  List.filled_by(option_count, place => {
    Int(items.count(item => item.options.size == option_count and item.answer == place))
  })
}

// The counts from the highest down, so that of two with one total, the lesser is the more even.
fn ranked(counts: [Int]) -> List<Int> { counts.sorted().reversed() }

// The slow model tries every way to share the free questions among the letters from `from` on.
fn most_even(counts: [Int], free: Int, from: Size = 0) -> List<Int> {
  var tried = List<List<Int>>()
  for given in 0..=free {
    var shared: List<Int> = counts
    shared[from] += given
    if from + 1 < counts.size {
      tried.push(most_even(shared, free - given, from: from + 1))
    } else if given == free {
      tried.push(ranked(shared))
    }
  }

  tried.min() else panic("there's always a way")
}

// The model's time grows as the fifth power of a paper's length.
type ShortPaper = List<Drawn> where it.size <= 24

test "no other choice of letters would be more even" (drawn: ShortPaper, left_off: u8, seed: Int) {
  bank = bank_of(drawn)
  length = bank.size - min(Size(left_off % 4), bank.size)
  for made in make_papers(bank, length, 2, seed, spreads_answers: true) {
    items = made.items()
    for option_count in 2..=5 {
      locked = letter_counts(items.filter(item => item.question.keeps_order), option_count)
      free = items.count(item => item.options.size == option_count) - locked.sum()
      expect ranked(letter_counts(items, option_count)) == most_even(locked, free)
    }
  }
}

test "spreading moves only options that are free to move, and the key follows" (
  drawn: [Drawn],
  length: u8,
  seed: Int,
) {
  bank = bank_of(drawn)
  plain = make_papers(bank, length, 3, seed)
  spread = make_papers(bank, length, 3, seed, spreads_answers: true)
  expect spread[..2] == make_papers(bank, length, 2, seed, spreads_answers: true)
  for at, made in spread {
    expect made.sections.map(section => section.items.map(item => item.question))
      == plain[at].sections.map(section => section.items.map(item => item.question))
    for item in made.items() {
      keyed = item.question.lettering.position_of(item.answer_symbol()) else panic("no letter")
      expect item.options[keyed] == item.question.answer_text()
      expect item.options.sorted() == item.question.options
      expect item.options == item.question.options or not item.question.keeps_order
    }
  }
}

test "twenty questions have each letter five times, and ten have each two or three times" {
  (size, counts) = each(
    (20, [5, 5, 5, 5]),
    (10, [3, 3, 2, 2]),
    (0, [0, 0, 0, 0]),
    (1, [1, 0, 0, 0]),
    (201, [51, 50, 50, 50]),
  )
  for made in spread_papers(four_option_bank(size), 1) {
    expect ranked(letter_counts(made.items(), 4)) == counts
  }
}

test "answers that can't move are counted, and the others make up for them" {
  for made in spread_papers(four_option_bank(6, locked_at: [3, 3]), 1) {
    expect letter_counts(made.items(), 4) == [2, 2, 2, 2]
  }

  for made in spread_papers(four_option_bank(3, locked_at: [3, 3, 3]), 1) {
    expect letter_counts(made.items(), 4) == [1, 1, 1, 3]
  }
}

test "a paper with nothing to move is as it was" {
  bank = four_option_bank(0, locked_at: [0, 0, 0, 1])
  expect spread_papers(bank, 1) == make_papers(bank, 4, 26, 1)
}

// How often each value of `read` comes up in 2,600 papers.
fn frequencies(bank: [Question], read: fn([Item]) -> Text) -> List<Int> {
  var seen = Map<Text, Int>()
  for seed in 0..100 {
    for made in spread_papers(bank, seed) { seen.get_or_insert(read(made.items()), 0) += 1 }
  }

  seen.values()
}

// Each of `ways` outcomes came up, and their chi-squared is within four standard deviations of what
// fair draws would give.
fn is_fair(counts: [Int], ways: Int) -> Bool {
  (share, freedom) = (F64(counts.sum()) / F64(ways), F64(ways - 1))
  chi_squared = counts.sum(count => (F64(count) - share) * (F64(count) - share) / share)
  counts.size == ways and chi_squared < freedom + 4.0 * (2.0 * freedom).sqrt()
}

test "every even key is as likely as any other, so no letter tells the next" {
  // The keys of five questions: four choices of the doubled letter, and sixty orders of each.
  keys = frequencies(four_option_bank(5), items => items.map(it => it.answer_symbol()).join(""))
  expect is_fair(keys, 4 * 60)
}

test "a question's options may come in any order, each as likely" {
  orders = frequencies(four_option_bank(5), items => {
    first = items.first_where(item => item.question.stem == "Word 0?") else panic("it's asked")
    first.options.join("")
  })

  expect is_fair(orders, 24)
}
