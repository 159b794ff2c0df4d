// The set of papers that the editor has asked for.
import json { Json }
import storage
import ../bank/paper { PaperCount, make_papers }
import ./library

// This is saved, so that the keys can still be printed on the day after the papers.
pub data Setup {
  title: Text = "Practice paper",
  count: PaperCount = 3,
  // With none, a paper has every question.
  length: Size? = none,
  seed: Int = 1,
  left_out: List<Text> = [],
  spreads_answers: Bool = false,
}

Setup is Json

live saved = storage.slot("papers", Setup {}, area: :unsent)
pub live setup = @saved.value
live chosen = library.shelf.filter(shelved => not @setup.left_out.has(shelved.id))
pub live bank = @chosen.flat_map(shelved => shelved.review.ready())
pub live held_count = @chosen.sum(shelved => shelved.review.held().size)
pub live length = min(@setup.length else @bank.size, @bank.size)

pub live papers =
  make_papers(@bank, @length, @setup.count, @setup.seed, spreads_answers: @setup.spreads_answers)

pub fn set_title(title: Text) { @saved.change(it => it.title = copy title) }

pub fn set_count(count: PaperCount) { @saved.change(it => it.count = count) }

// Asking for every question also takes in those that are added later.
pub fn set_length(wanted: Size) {
  limit: Size? = if wanted < @bank.size { wanted } else { none }
  @saved.change(it => it.length = limit)
}

pub fn set_spreading(is_on: Bool) { @saved.change(it => it.spreads_answers = is_on) }

pub fn include(id: Text, is_included: Bool) {
  @saved.change(it => {
    if is_included { it.left_out.retain(other => other != id) } else { it.left_out.push_unique(id) }
  })
}

pub fn reshuffle() {
  seed = Random.below(1 << 31)
  @saved.change(it => it.seed = seed)
}
