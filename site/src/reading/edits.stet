// Tells where a word, a question or a passage has gone when a worksheet's text is edited.

// The words from `start` to `old_end` were replaced by those from `start` to `new_end`.
pub type Change { start: Size, old_end: Size, new_end: Size }

pub fn Change.new(before: [Text], after: [Text]) -> Change {
  start = before.common_prefix(after).size
  same_after = before[start..].common_suffix(after[start..]).size
  Change { start, old_end: before.size - same_after, new_end: after.size - same_after }
}

pub fn Change.undone(self) -> Change {
  Change { start: @start, old_end: @new_end, new_end: @old_end }
}

// Where a word is after the change, or none if it's gone. A word that's respelled stays, even if
// that splits it or joins it to the next.
pub fn Change.follow(self, word: Size) -> Size? {
  is_respelled = min(@old_end, @new_end) == @start + 1 and word == @start
  if word >= @old_end { return word - @old_end + @new_end }
  if word < @start or is_respelled { word } else { none }
}

// A keystroke may split a word or join two.
const keystroke_words = 2

// Whether the change is as small as a keystroke, and either moves no word or is well away from this
// one.
pub fn Change.is_keystroke_clear_of(self, word: Size) -> Bool {
  is_near = @start - keystroke_words <= word <= @old_end
  max(@old_end, @new_end) - @start <= keystroke_words
    and (not is_near or @old_end == @new_end == @start + 1)
}

// A question or a passage, with what it can be known by wherever it is.
pub data Landmark { start: Size, text: Text, label: Text = "", options: List<Text> = [] }

fn Landmark.reads_as(self, other: Landmark) -> Bool {
  @text == other.text and @options == other.options
}

// Leads from one version of a text to another. A change alone can't, since it takes in all that's
// between two corrections, and may be placed a word late where two questions begin alike.
pub type Trail { change: Change, pairs: Map<Size, Size>, taken: Set<Size> }

pub fn Trail.new(change: Change, here: [Landmark], there: [Landmark]) -> Trail {
  reworded_here = here.filter(it => not there.any(other => other.reads_as(it)))
  reworded_there = there.filter(it => not here.any(other => other.reads_as(it)))
  var pairs = Map<Size, Size>()
  for mark in here {
    alike = there.filter(it => it.reads_as(mark))
    found = if alike.is_empty() {
      counterpart(mark, reworded_here, reworded_there)
    } else {
      counterpart(mark, here.filter(it => it.reads_as(mark)), alike)
    }

    if found is some(start) { pairs[mark.start] = start }
  }

  Trail { change, pairs, taken: Set.of(pairs.values()) }
}

// Where the one of `there` begins that `mark`, which is one of `here`, has to be.
fn counterpart(mark: Landmark, here: [Landmark], there: [Landmark]) -> Size? {
  if here.size == 1 and there is [only] and only.options == mark.options { return only.start }
  if here.count(it => it.label == mark.label) != 1 { return none }
  [namesake] = there.filter(it => it.label == mark.label) else return none
  namesake.start
}

// Where what began at this word begins in the other version. What has no counterpart goes with its
// first word, unless something else is known to begin there.
pub fn Trail.follow(self, word: Size) -> Size? {
  if @pairs.get(word) is some(start) { return start }
  moved = try @change.follow(word)
  if @taken.has(moved) { none } else { moved }
}
