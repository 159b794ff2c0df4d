import ../text/words { split_words }
import ./find_boundaries { find_boundaries }

fn drafted(text: Str) -> Draft {
  all = split_words(text)
  gather(all, pieces.cut(find_boundaries(all)))[0]
}

test "labels come off, and the tutor's lettering is remembered" {
  draft = drafted("س٣: ما العاصمة؟\n(أ) الجيزة ، (ب) القاهرة ، (جـ) أسوان")
  expect draft.label == "٣" and draft.number() == 3 and draft.stem == "ما العاصمة؟"
  expect draft.options == ["الجيزة", "القاهرة", "أسوان"] and draft.lettering == :abjad
}

test "options in two columns are put in order" {
  draft = drafted("1. Why?\na) w\tc) y*\nb) x\td) z")
  expect draft.options == ["w", "x", "y", "z"] and draft.ticked == [2] and draft.doubt is none
}

test "letters that skip or repeat aren't sound" {
  draft = drafted(each("1. Why?\na) x\nb) y\nd) z", "1. Why?\na) x\nb) y\nb) z"))
  expect draft.doubt == :out_of_turn and not draft.can_trust_letters()
}

test "options in the middle of a sentence leave a blank" {
  draft = drafted("1. He (go - goes - going) to school.")
  expect draft.stem == "He …… to school." and draft.options == ["go", "goes", "going"]
}

test "a tick comes off its option" {
  draft = drafted("1. Why?\na) x\n{each("b) y ✓", "*b) y", "b) *y*", "b) ✔️ y")}")
  expect draft.options == ["x", "y"] and draft.ticked == [1]
}

test "a sign that's the whole option stays" {
  draft = drafted("1. True?\na) ✓\nb) ✗")
  expect draft.options == ["✓", "✗"] and draft.ticked.is_empty()
  expect drafted("1. Which?\na) -\nb) /\nc) *").options == ["-", "/", "*"]
}

test "a prefix keeps its hyphen" {
  expect drafted("1. Which? a) un- b) dis- c) re-").options == ["un-", "dis-", "re-"]
}

test "a bare √ is a square root, unless it's last and follows a space" {
  option = each("√2", "2√2", "√ 3", "2 √ 3", "2√", "(√2)", "√(x)", "2 (√ 3)", "x (√) y")
  draft = drafted("1. Which?\na) {option}\nb) 5")
  expect draft.options == [option, "5"] and draft.ticked.is_empty()
}

test "a bare √ that begins a line doesn't tick the option above it" {
  expect drafted("1. Why?\na) x\n√ b) y").ticked.is_empty()
}

test "a tick between two options on a line is on the first, unless it's joined to a letter" {
  expect drafted("1. Why? a) x {each("✓", "(✓)", "√")} b) y").ticked == [0]
  draft = drafted("1. Why? a) x b) y ✓c) z")
  expect draft.options == ["x", "y", "z"] and draft.ticked == [2]
}
