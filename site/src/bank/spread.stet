// Spreads a paper's right answers over the letters, as evenly as they can be.
import random { Rng }
import ./paper { Item }

// How often each place is right, by the question's number of options and then the place.
type Tally = Map<(Size, Size), Int>

// The answers that can't move are counted first. Then each of the others takes a place that's right
// least often so far. They take their turns in a random order, or the key would run in rounds.
pub fn spread_answers(items: [Item], edit rng: Rng) -> List<Item> {
  var tally = Tally(), turns = List<Size>()
  for at, item in items {
    if item.question.keeps_order {
      tally.get_or_insert((item.options.size, item.answer), 0) += 1
    } else {
      turns.push(at)
    }
  }

  rng.shuffle(edit turns)
  var spread: List<Item> = items
  for at in turns {
    option_count = items[at].options.size
    place = rarest_place(tally, option_count, edit rng)
    spread[at] = items[at].with_answer_at(place)
    tally.get_or_insert((option_count, place), 0) += 1
  }

  spread
}

// A tie is settled by chance, so that any letter may be the one that gets one more.
fn rarest_place(tally: Tally, option_count: Size, edit rng: Rng) -> Size {
  var places = List.filled_by(option_count, at => Size(at))
  rng.shuffle(edit places)
  places.min_by(place => tally.get((option_count, place)) else 0) else panic("it has options")
}
