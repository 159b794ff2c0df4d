// What's saved of a worksheet: the tutor's text, and the editor's corrections to how it's read.
import ../older/editions { Edition, Stored }
import ../older/saved_corrections
import ../older/saved_rulings { in_force, up_to_date }
import ../text/script { first_line }
import ../text/words { Span, Word, split_words }
import ./carried_corrections { carry_corrections }
import ./carried_rulings { carry_rulings, is_clear_of_rulings, questions_keep, words_keep }
import ./cues
import ./drafts { Draft }
import ./edits { Change }
import ./find_boundaries { find_boundaries, find_parts }
import ./guesses { Guesses }
import ./instructions { read_instruction }
import ./left_out { gives_nothing, whole }
import ./openings
import ./passages
import ./pieces { Kind, Piece, is_part }
import ./texts_under

// An answer that the editor chose. It's kept by its words, since moving a boundary may put another
// option in its position.
pub data Choice { stem: Text, answer: Text, task: TaskSeen = :unrecorded }

// The task that a question had when she chose. An earlier page didn't save that.
pub type TaskSeen = unrecorded | no_task | task(Text)

pub fn Choice.new(draft: Draft, answer: Str) -> Choice {
  // It stands for this question's words and task, and for no others.
  claim result.answer == answer
  claim every other: Draft {
    result.is_for(other) == (other.stem == draft.stem and other.task == draft.task)
  }

  Choice {
    stem: draft.stem,
    answer,
    task: if draft.task is some(text) { :task(text) } else { :no_task },
  }
}

pub fn Choice.is_for(self, draft: Draft) -> Bool {
  @stem == draft.stem and match @task {
    :unrecorded => true
    :no_task => draft.task is none
    :task(text) => draft.task == text
  }
}

pub type Attachment = automatic | detached | to(Size)

// What the editor has decided about one question.
pub data Ruling {
  choice: Choice? = none,
  passage: Attachment = :automatic,
  is_pinned: Bool = false,
  task: Attachment = :automatic,
}

// `leaves_out` is at the first word of a question. See left_out.stet.
pub type Correction = begins(Kind) | joins_previous | leaves_out

pub fn Correction.mark(self) -> Kind? {
  match self {
    :begins(kind) => kind
    :joins_previous => none
    :leaves_out => :note
  }
}

// Both maps are keyed by a word's position in the text.
pub data Worksheet {
  title: Text,
  text: Text,
  corrections: Map<Size, Correction> = Map(),
  rulings: Map<Size, Ruling> = Map(),
  // An earlier edition's worksheet is read as it was then, until it's been brought forward.
  edition: Edition = :current,
}

pub Worksheet is StandIn {
  fn stand_in(self) -> Stored { Stored(self) }
  fn from_stand_in(take value: Stored) -> Worksheet? { value.opened() }
}

const max_title_chars = 60

pub fn Worksheet.new(text: Str) -> Worksheet {
  title = first_line(words.join(split_words(text))).first_chars(max_title_chars)
  Worksheet { title, text }
}

pub fn Worksheet.name(self) -> Text {
  if @title.is_blank() { "Untitled worksheet" } else { @title }
}

pub type Layout {
  pub readonly words: List<Word>,
  pub readonly pieces: List<Piece>,
  // The first word of each option that the editor marked herself.
  marked_options: List<Size>,
}
  // Whatever the editor has corrected, each word is in exactly one piece.
  claim pieces.are_in_order(@pieces)
  claim (@pieces.first()?.start else 0) == 0 and (@pieces.last()?.end else 0) == @words.size
  claim every at in 1..@pieces.size { @pieces[at - 1].end == @pieces[at].start }

pub fn Worksheet.layout(self) -> Layout { Layout(@text, @corrections, @edition.guesses()) }

fn Layout.new(text: Str, corrections: Map<Size, Correction>, guesses: Guesses) -> Layout {
  claim result.words == split_words(text)

  // The editor's boundaries outrank the guesses. The first word always begins a piece.
  claim every word, correction in corrections {
    if word < result.words.size {
      match correction {
        :begins(kind) => any piece in result.pieces { piece.start == word and piece.kind == kind }
        :joins_previous => word == 0 or every piece in result.pieces { piece.start != word }
        :leaves_out => any piece in result.pieces { piece.start == word and piece.kind == :note }
      }
    }
  }

  // A left-out question gives nothing to another.
  claim gives_nothing(corrections, result.pieces)

  all = split_words(text)
  var marks = find_boundaries(all, guesses: guesses)
  if guesses.openings { openings.begin_passages(all, edit marks) }
  saved_corrections.fit_guesses(all, corrections, edit marks)
  texts_under.cut(all, edit marks, guesses)
  left_out.take_parts_along(corrections, edit marks)
  spec uncorrected = marks
  for word, correction in corrections {
    invariant every other, mark in uncorrected { corrections.has(other) or marks[other] == mark }
    invariant every done, earlier in corrections {
      if done < marks.size and not _rest.has(done) { marks[done] == earlier.mark() }
    }

    if word < marks.size { marks[word] = correction.mark() }
  }

  var cut = pieces.cut(marks)
  spec guessed = cut
  proof left_out.pieces_give_nothing(corrections, uncorrected, marks, guessed)
  for at in 1..cut.size {
    invariant left_out.keeps_questions(corrections, guessed, cut)
    invariant every place, piece in guessed {
      cut[place].start == piece.start
        and cut[place].end == piece.end
        and (cut[place].kind == piece.kind or not corrections.has(piece.start))
    }

    if corrections.has(cut[at].start) and not corrections.has(cut[at - 1].start) {
      cut[at - 1].kind = reconsider(cut[at - 1], cut[at].kind, all)
    }
  }

  // These come last, since the editor may have marked a task, or left out one or a passage.
  corrected = corrections.keys()
  cut = openings.without_stranded(cut, corrected)
  prove every place, piece in guessed {
    cut[place].start == piece.start
      and (cut[place].kind == piece.kind or not corrections.has(piece.start))
  }

  in_tasks = texts_under.find_rest_of_tasks(all, cut, corrected, left_out.starts_in(corrections))
  settled = cut.map(piece => {
    is_in_task = piece.kind == :note and in_tasks.has(piece.start)
    if is_in_task { Piece { ..piece, kind: :rest_of_task } } else { piece }
  })

  proof left_out.still_gives_nothing(corrections, guessed, settled)
  marked_options = corrected.filter(word => corrections.get(word) == :begins(:option))
  Layout { words: all, pieces: settled, marked_options }
}

fn Worksheet.correct(edit self, layout: Layout, word: Size, correction: Correction) {
  claim @corrections.get(word) == correction
  claim every other, earlier in old @corrections {
    other == word or @corrections.get(other) == earlier
  }

  claim @text == old @text and identical(@rulings, old @rulings)

  for kept in saved_corrections.to_save_along(word, layout.words) {
    piece = layout.pieces.first_where(it => it.start == kept)
    _ = @corrections.get_or_insert(
      kept,
      if piece is some(it) { :begins(it.kind) } else { :joins_previous },
    )
  }

  @corrections[word] = correction
}

// What an exam's heading is depends on what follows it, so the editor's boundary there decides.
fn reconsider(piece: Piece, next: Kind, all: [Word]) -> Kind {
  if not piece.opens_with_exam_heading(all) { return piece.kind }
  match (piece.kind, next) {
    (:note | :task, :option) => :question
    (:question, :question) if not cues.has_question_mark(piece.text(all)) => {
      if read_instruction(piece.text(all))?.is_task() == true { :task } else { :note }
    }
    (:passage, :passage) if passages.is_only_heading(piece.text(all)) => :note
    else => piece.kind
  }
}

pub spec fn Layout.has_question_at(self, word: Size) -> Bool {
  any piece in @pieces { piece.kind == :question and piece.start == word }
}

pub fn Layout.drafts(self) -> List<Draft> {
  // There's one for each question, in order.
  claim result.map(draft => draft.start)
    == @pieces.filter(piece => piece.kind == :question).map(piece => piece.start)
  claim every draft in result { @has_question_at(draft.start) and draft.start < @words.size }
  claim every later in 0..result.size {
    every earlier in 0..later { result[earlier].start < result[later].start }
  }

  drafts.gather(@words, @pieces, marked_options: @marked_options)
}

// The position in `pieces` of the one that has this word.
pub fn Layout.piece_at(self, word: Int) -> Size? {
  @pieces.find_where(piece => piece.start <= word < piece.end)
}

// The words that the boundary at `start` can move to, without emptying a piece.
pub fn Layout.reach(self, start: Size) -> Span? {
  claim (result is none) == every piece in @pieces { piece.start != start }
  claim if result is some(span) {
    every piece in @pieces { span.has(piece.start) == (piece.start == start) }
  }

  at = try @pieces.find_where(piece => piece.start == start)
  Span { start: if at == 0 { 0 } else { @pieces[at - 1].start + 1 }, end: @pieces[at].end }
}

// Adds a boundary, or changes the kind of the one that's there.
pub fn Worksheet.begin(edit self, word: Size, kind: Kind) {
  claim @text == old @text and identical(@rulings, old @rulings)

  if @corrections.get(word) == :leaves_out { @corrections[word] = :begins(:question) }
  layout = @layout()
  at = layout.piece_at(word) else return
  piece = layout.pieces[at]
  is_question = piece.kind == :question and piece.start == word
  if is_question and kind == :note { return @leave_out(layout, word) }
  @correct(layout, word, :begins(kind))

  // A question that was missed probably had its options missed too.
  if kind == :question and layout.pieces.get(at + 1)?.kind != :option {
    for (offset, part) in find_parts(layout.words[word..piece.end]) {
      @correct(layout, word + offset, :begins(part))
    }
  }

  if is_question and kind != :question and not is_part(kind) { @join_parts(layout, at) }
}

// Her corrections to its parts are forgotten, so that an edit can't carry them to another question.
fn Worksheet.leave_out(edit self, layout: Layout, question: Size) {
  claim @text == old @text and identical(@rulings, old @rulings)

  (own, guessed) = (left_out.span_of(question, layout), find_boundaries(layout.words))
  @corrections.retain((word, it) => {
    not (own.has(word) and is_part(it.mark() else guessed[word] else :option))
  })

  @correct(layout, question, :leaves_out)
}

// A question that becomes something else takes its parts along, or they'd join the question before.
fn Worksheet.join_parts(edit self, layout: Layout, question: Size) {
  claim @text == old @text and identical(@rulings, old @rulings)

  var is_adjoining = true
  for part in layout.pieces[question + 1..] {
    if part.kind == :question { break }
    if is_part(part.kind) {
      @correct(layout, part.start, if is_adjoining { :joins_previous } else { :begins(:note) })
    } else {
      is_adjoining = false
    }
  }
}

pub fn Worksheet.remove_boundary(edit self, word: Size) {
  claim @corrections.get(word) == :joins_previous
  claim @text == old @text and identical(@rulings, old @rulings)

  if @corrections.get(word) == :leaves_out {
    with_parts = whole(self).layout()
    if with_parts.piece_at(word) is some(at) { @join_parts(with_parts, at) }
  }

  @correct(@layout(), word, :joins_previous)
}

spec fn after_move(ruling: Ruling?, from: Size, to: Size) -> Ruling? {
  it = try ruling
  Ruling {
    ..it,
    passage: if it.passage == :to(from) { :to(to) } else { it.passage },
    task: if it.task == :to(from) { :to(to) } else { it.task },
  }
}

// Does nothing if `to` is out of the boundary's reach.
pub fn Worksheet.move_boundary(edit self, from: Size, to: Size) {
  spec before = (old self).layout()
  spec moves = to != from and before.reach(from) is some(span) and span.has(to)
  claim if not moves { identical(self, old self) }

  // Each question has the ruling that it had, or still has none. An attachment follows its passage
  // or task.
  claim if moves {
    every draft in before.drafts() {
      @rulings.get(if draft.start == from { to } else { draft.start })
        == after_move(in_force(draft, old self, before), from, to)
    }
  }

  // The same kind of piece is to begin at the new place, and the text is as it was.
  claim if moves {
    every piece in before.pieces {
      if piece.start == from {
        @corrections.get(to)
          == if (old @corrections).get(from) == :leaves_out {
            :leaves_out
          } else {
            :begins(piece.kind)
          }
      }
    }
      and @corrections.get(from) == :joins_previous
      and @text == old @text
  }

  layout = @layout()
  reach = layout.reach(from) else return
  if to == from or not reach.has(to) { return }
  @rulings = move_rulings(up_to_date(self, layout), from, to)
  at = layout.piece_at(from) else return
  is_left_out = @corrections.get(from) == :leaves_out

  // Marks are still left out when they gain the first words of the passage under them.
  if layout.pieces[at].kind == :passage
      and layout.pieces.get(Int(at) - 1) is some(above)
      and above.kind == :note
      and cues.gives_only_marks(above.text(layout.words)) {
    @correct(layout, above.start, :begins(:note))
  }

  @correct(layout, from, :joins_previous)
  @correct(layout, to, if is_left_out { :leaves_out } else { :begins(layout.pieces[at].kind) })
}

// A ruling that's at `to` already is on no question, and mustn't become this one's.
fn move_rulings(rulings: Map<Size, Ruling>, from: Size, to: Size) -> Map<Size, Ruling> {
  claim every word: Size {
    if word != to {
      result.get(if word == from { to } else { word }) == after_move(rulings.get(word), from, to)
    }
  }

  var kept = Map<Size, Ruling>()
  for word, ruling in rulings {
    invariant every other: Size {
      if other != to {
        kept.get(if other == from { to } else { other })
          == if _rest.has(other) { none } else { after_move(rulings.get(other), from, to) }
      }
    }

    if word == to { continue }
    passage = if ruling.passage == :to(from) { Attachment.to(to) } else { ruling.passage }
    task = if ruling.task == :to(from) { Attachment.to(to) } else { ruling.task }
    kept[if word == from { to } else { word }] = Ruling { ..ruling, passage, task }
  }

  kept
}

// Corrections stay with their words, unless those were deleted or reworded. Rulings stay with
// their questions, even those that are left out.
pub fn Worksheet.rewrite(edit self, text: Str) {
  spec edit_made = Change(spellings(old @text), spellings(text))
  claim @text == text and @title == old @title
  claim if is_clear_of_rulings(edit_made, old self) {
    words_keep(@rulings, old self, edit_made, spellings(text).size)
  } else {
    questions_keep(@rulings, whole(old self), whole(self).layout())
  }

  (before, after) = (spellings(@text), spellings(text))
  change = Change(before, after)
  corrections = carry_corrections(@corrections, change, before, after)
  var edited = Worksheet { title: @title, text, corrections, edition: @edition }
  edited.corrections = left_out.carry(self, edited, change)
  edited.rulings = carry_rulings(whole(self), whole(edited), change, after.size)
  self = edited
}

fn spellings(text: Str) -> List<Text> { split_words(text).map(word => word.text) }

pub fn Worksheet.rule(edit self, question: Size, change: fn(edit Ruling)) {
  change(edit @rulings.get_or_insert(question, Ruling {}))
}

// The passage's end is saved with a new attachment, to tell it from one that was made when the next
// passage was read as part of this one.
pub fn Worksheet.attach(edit self, question: Size, passage: Attachment) {
  @rule(question, ruling => ruling.passage = passage)
  :to(start) = passage else return
  layout = @layout()
  next = (layout.piece_at(start) else return) + 1
  if saved_corrections.may_have_been_inside(layout.pieces, next, layout.words) {
    @correct(layout, layout.pieces[next].start, :begins(:passage))
  }
}
