// Spreads a paper's right answers over the letters, as evenly as they can be.
import random { Rng }
import ./paper { Item }

part proofs/spread

// How often each place is right, by the question's number of options and then the place.
type Tally = Map<(Size, Size), Int>

spec fn times_right(items: [Item], option_count: Int, place: Int) -> Int {
  items.count(item => item.options.size == option_count and item.answer == place)
}

// The letter of an answer that's free to move is right at most once more than any other letter, so
// moving it wouldn't make the key more even.
pub spec fn is_evenly_spread(items: [Item]) -> Bool {
  every item in items {
    item.question.keeps_order or every place in 0..item.options.size {
      times_right(items, item.options.size, item.answer)
        <= times_right(items, item.options.size, place) + 1
    }
  }
}

// The answers that can't move are counted first. Then each of the others takes a place that's right
// least often so far. They take their turns in a random order, or the key would run in rounds.
pub fn spread_answers(items: [Item], edit rng: Rng) -> List<Item> {
  claim is_evenly_spread(result)
  claim result.size == items.size
  claim every at in 0..items.size { result[at].question == items[at].question }

  var tally = Tally(), turns = List<Size>()
  for at, item in items {
    invariant every turn in turns { turn < at and not items[turn].question.keeps_order }
    invariant every earlier in 0..at { items[earlier].question.keeps_order or turns.has(earlier) }
    invariant every turn: Size { turns.count_of(turn) <= 1 }
    invariant counts_all_but(tally, items[..at], turns.map(turn => items[turn]))

    if item.question.keeps_order {
      tally.get_or_insert((item.options.size, item.answer), 0) += 1
    } else {
      turns.push(at)
    }
  }

  rng.shuffle(edit turns)
  var spread: List<Item> = items
  for done, at in turns {
    invariant spread.size == items.size
    invariant every other in 0..items.size { spread[other].question == items[other].question }
    invariant every turn in turns[done..] { spread[turn] == items[turn] }
    invariant counts_all_but(tally, spread, turns[done..].map(turn => items[turn]))
    invariant every other, item in spread {
      item.question.keeps_order or turns[done..].has(other) or is_near_rarest(tally, item)
    }

    option_count = items[at].options.size
    place = rarest_place(tally, option_count, edit rng)
    spread[at] = items[at].with_answer_at(place)
    tally.get_or_insert((option_count, place), 0) += 1
  }

  spread
}

// A tie is settled by chance, so that any letter may be the one that gets one more.
fn rarest_place(tally: Tally, option_count: Size, edit rng: Rng) -> Size {
  require option_count > 0
  claim result < option_count
  claim every place in 0..option_count {
    (tally.get((option_count, result)) else 0) <= (tally.get((option_count, place)) else 0)
  }

  var places = List.filled_by(option_count, at => Size(at))
  rng.shuffle(edit places)
  places.min_by(place => tally.get((option_count, place)) else 0) else panic("it has options")
}

// A student who ticks one letter throughout gets no more than a fair share of the marks, rounded
// up, unless all of that letter's questions had to keep their order.
pub proof fn one_letter_gets_only_its_share(items: [Item], option_count: Size, ticked: Size) {
  require is_evenly_spread(items) and ticked < option_count

  spec asked = items.count(item => item.options.size == option_count)
  spec marks = times_right(items, option_count, ticked)
  claim marks * option_count < asked + option_count or every item in items {
    if item.options.size == option_count and item.answer == ticked { item.question.keeps_order }
  }

  if any item in items {
    item.options.size == option_count and item.answer == ticked and not item.question.keeps_order
  } {
    shares_add_up(items, option_count, ticked, option_count)
  }
}
