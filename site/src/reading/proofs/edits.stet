part of edits

spec fn is_unrivaled(from: Size, to: Size, here: [Landmark], there: [Landmark]) -> Bool {
  every one in here {
    every other in there {
      if are_the_same(one, other, here, there) and other.start == to { one.start == from }
    }
  }
}

spec fn may_be(mark: Landmark, other: Landmark, here: [Landmark]) -> Bool {
  here.size == 1 or (other.label == mark.label and here.count(it => it.label == mark.label) == 1)
}

proof fn no_rival(
  mark: Landmark,
  one: Landmark,
  other: Landmark,
  here: [Landmark],
  there: [Landmark],
) {
  require here.has(mark)
    and here.has(one)
    and there.has(other)
    and are_the_same(one, other, here, there)
  require if is_reworded(mark, there) {
    is_reworded(other, here) and may_be(mark, other, here.filter(it => is_reworded(it, there)))
  } else {
    other.reads_as(mark) and may_be(mark, other, here.filter(it => it.reads_as(mark)))
  }

  claim one == mark
}
