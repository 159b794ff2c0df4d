part of spread

// The tally has each item's answer, apart from those that are still waiting for a place.
spec fn counts_all_but(tally: Tally, items: [Item], waiting: [Item]) -> Bool {
  every option_count: Size {
    every place: Size {
      (tally.get((option_count, place)) else 0)
        == times_right(items, option_count, place) - times_right(waiting, option_count, place)
    }
  }
}

spec fn is_near_rarest(tally: Tally, item: Item) -> Bool {
  every place in 0..item.options.size {
    (tally.get((item.options.size, item.answer)) else 0)
      <= (tally.get((item.options.size, place)) else 0) + 1
  }
}

// If no letter is right much less often than the ticked one, there must be that many questions.
proof fn shares_add_up(items: [Item], option_count: Size, ticked: Size, end: Size) {
  spec marks = times_right(items, option_count, ticked)

  require every place in 0..end { marks <= times_right(items, option_count, place) + 1 }

  claim items.count(item => item.options.size == option_count and item.answer < end)
    >= (marks - 1) * end + Int(ticked < end)

  if end > 0 {
    shares_add_up(items, option_count, ticked, end - 1)
    last_place_adds(items, option_count, end - 1)
  }
}

proof fn last_place_adds(items: [Item], option_count: Size, last: Size) {
  claim items.count(item => item.options.size == option_count and item.answer < last + 1)
    == items.count(item => item.options.size == option_count and item.answer < last)
      + times_right(items, option_count, last)

  if items.size > 0 { last_place_adds(items[1..], option_count, last) }
}
