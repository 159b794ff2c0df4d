// Tells where a word, a question or a passage has gone when a worksheet's text is edited.

part proofs/edits

// The words from `start` to `old_end` were replaced by those from `start` to `new_end`.
pub type Change { pub readonly start: Size, old_end: Size, new_end: Size }
  claim @start <= @old_end and @start <= @new_end

pub fn Change.new(before: [Text], after: [Text]) -> Change {
  // A word is followed to that same word, unless it's the one that was respelled.
  claim every word in 0..before.size {
    if result.follow(word) is some(to) {
      to < after.size and (after[to] == before[word] or (to == word and word == result.start))
    }
  }

  start = before.common_prefix(after).size
  same_after = before[start..].common_suffix(after[start..]).size
  Change { start, old_end: before.size - same_after, new_end: after.size - same_after }
}

pub fn Change.undone(self) -> Change {
  claim every word: Size {
    if @follow(word) is some(to) { result.follow(to) == some(word) }
  }

  Change { start: @start, old_end: @new_end, new_end: @old_end }
}

// Where a word is after the change, or none if it's gone. A word that's respelled stays, even if
// that splits it or joins it to the next.
pub fn Change.follow(self, word: Size) -> Size? {
  is_respelled = min(@old_end, @new_end) == @start + 1 and word == @start
  if word >= @old_end { return Size.of(word - @old_end + @new_end) }
  if word < @start or is_respelled { word } else { none }
}

// Whether `after` is `before` with something put in at one place.
pub fn only_adds<T: Equal>(before: [T], after: [T]) -> Bool {
  same = before.common_prefix(after).size
  after[same..].ends_with(before[same..])
}

// A keystroke may split a word or join two.
const keystroke_words = 2

// Whether the change is as small as a keystroke, and either moves no word or is well away from this
// one.
pub fn Change.is_keystroke_clear_of(self, word: Size) -> Bool {
  // Such a change never takes the word away.
  claim if result and word < @old_end { @follow(word) == some(word) }

  is_near = @start - keystroke_words <= word <= @old_end
  max(@old_end, @new_end) - @start <= keystroke_words
    and (not is_near or @old_end == @new_end == @start + 1)
}

// A question or a passage, with what it can be known by wherever it is.
pub data Landmark { start: Size, text: Text, label: Text = "", options: List<Text> = [] }

pub fn Landmark.reads_as(self, other: Landmark) -> Bool {
  @text == other.text and @options == other.options
}

spec fn is_reworded(mark: Landmark, others: [Landmark]) -> Bool {
  every other in others { not other.reads_as(mark) }
}

// These can only be the same question or passage. They have the same words, and nothing else has.
// Or of those that have these words, or of those that were reworded, only they have this number.
pub spec fn are_the_same(
  one: Landmark,
  other: Landmark,
  here: [Landmark],
  there: [Landmark],
) -> Bool {
  opaque

  if other.reads_as(one) {
    alike_here = here.filter(it => it.reads_as(one))
    alike_there = there.filter(it => it.reads_as(one))
    (alike_here.size == 1 and alike_there.size == 1)
      or alone_share_label(one, other, alike_here, alike_there)
  } else {
    is_reworded(one, there)
      and is_reworded(other, here)
      and alone_share_label(
        one,
        other,
        here.filter(it => is_reworded(it, there)),
        there.filter(it => is_reworded(it, here)),
      )
  }
}

spec fn alone_share_label(
  one: Landmark,
  other: Landmark,
  here: [Landmark],
  there: [Landmark],
) -> Bool {
  other.label == one.label
    and here.count(it => it.label == one.label) == 1
    and there.count(it => it.label == one.label) == 1
}

pub spec fn are_apart(marks: [Landmark]) -> Bool {
  every later in 0..marks.size {
    every earlier in 0..later { marks[earlier].start < marks[later].start }
  }
}

// Leads from one version of a text to another. A change alone can't, since it takes in all that's
// between two corrections, and may be placed a word late where two questions begin alike.
pub type Trail { change: Change, pairs: Map<Size, Size>, taken: Set<Size> }

pub fn Trail.new(change: Change, here: [Landmark], there: [Landmark]) -> Trail {
  proved require are_apart(here) and are_apart(there)
  claim if here.is_empty() {
    every word: Size { result.follow(word) == change.follow(word) }
  }

  claim every one in here {
    every other in there {
      if are_the_same(one, other, here, there) { result.follow(one.start) == some(other.start) }
    }
  }

  // Nothing else leads there, so a new question can't take the ruling of one that's still in the
  // text.
  claim every one in here {
    every other in there {
      if are_the_same(one, other, here, there) {
        every word: Size {
          result.follow(word) != some(other.start) or word == one.start
        }
      }
    }
  }

  reworded_here = here.filter(it => not there.any(other => other.reads_as(it)))
  reworded_there = there.filter(it => not here.any(other => other.reads_as(it)))
  var pairs = Map<Size, Size>()
  for at, mark in here {
    invariant at > 0 or pairs.is_empty()
    invariant every one in here[..at] {
      every other in there {
        if are_the_same(one, other, here, there) { pairs.get(one.start) == some(other.start) }
      }
    }

    invariant every from, to in pairs { is_unrivaled(from, to, here, there) }

    alike = there.filter(it => it.reads_as(mark))
    found = if alike.is_empty() {
      counterpart(mark, reworded_here, reworded_there)
    } else {
      counterpart(mark, here.filter(it => it.reads_as(mark)), alike)
    }

    prove every other in there {
      if are_the_same(mark, other, here, there) { found == some(other.start) }
    }

    if found is some(start) {
      prove every one in here {
        every other in there {
          if are_the_same(one, other, here, there) and other.start == start {
            one.start == mark.start
          }
        }
      } by {
        no_rival(mark, one, other, here, there)
      }

      pairs[mark.start] = start
    }
  }

  Trail { change, pairs, taken: Set.of(pairs.values()) }
}

// Where the one of `there` begins that `mark`, which is one of `here`, has to be.
fn counterpart(mark: Landmark, here: [Landmark], there: [Landmark]) -> Size? {
  claim if result is some(start) {
    any other in there { other.start == start and may_be(mark, other, here) }
  }

  claim every other in there {
    if alone_share_label(mark, other, here, there)
        or (here.size == 1 and there.size == 1 and other.options == mark.options) {
      result == some(other.start)
    }
  }

  if here.size == 1 and there is [only] and only.options == mark.options { return only.start }
  if here.count(it => it.label == mark.label) != 1 { return none }
  [namesake] = there.filter(it => it.label == mark.label) else return none
  namesake.start
}

// Where what began at this word begins in the other version. What has no counterpart goes with its
// first word, unless something else is known to begin there.
pub fn Trail.follow(self, word: Size) -> Size? {
  if @pairs.get(word) is some(start) { return start }
  moved = try @change.follow(word)
  if @taken.has(moved) { none } else { moved }
}
