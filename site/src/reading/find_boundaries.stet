// Guesses where each question, option, passage, task and key begins. The editor corrects them.
//
// It goes in three stages. An Outline settles what each line looks like among its neighbors. The
// lines are then gathered into blocks from the top down, by the functions in this file, and last
// each question is cut into its options. The parts have what both of the first two stages know of
// each subject. Only a function whose name begins with "spot" changes the outline.
import ../text/labels { Label, cut_letter, read_label, without_label }
import ../text/script {
  cut_while, first_char, has_blank, is_digit, is_sign, last_char, read_number, terms,
}
import ../text/words { Span, Word, join, lines_of }
import ./cues
import ./drafts
import ./find_answers { find_bracketed_answer, find_inline_answer, with_answers_joined }
import ./find_options { find_lettered, find_list_after_blank, find_options }
import ./guesses { Guesses }
import ./instructions {
  Instruction, ends_in_colon, only_reads_directions, read_instruction, read_request,
}
import ./key { read_key }
import ./numbered_headings { is_plain_number, may_head_section }
import ./passages { is_only_heading }
import ./pieces { Kind }
import ./statements { asks_true_or_false }
import ./tasks { begins_anew }
import ./ticks { after_tick }
import ./true_false { after_cross }

part boundaries/outline
part boundaries/questions
part boundaries/signs
part boundaries/statements
part boundaries/headings
part boundaries/instructions
part boundaries/tasks
part boundaries/texts
part boundaries/passages
part boundaries/keys

// Returns the kind of piece that begins at each word, if one does.
pub fn find_boundaries(words: [Word], guesses: Guesses = Guesses {}) -> List<Kind?> {
  claim result.size == words.size

  outline = Outline(words, guesses)
  var marks = List<Kind?>.filled(words.size, none)
  var block = Block { kind: :note, top: 0 }
  for at, line in outline.lines {
    kind = outline.begins(at, block) else continue
    marks[line.start] = kind
    block = block.followed_by(kind, at, line)
  }

  for piece in pieces.cut(marks) {
    if piece.kind != :question { continue }
    for (offset, kind) in find_parts(words[piece.start..piece.end], guesses: guesses) {
      marks[piece.start + offset] = kind
    }
  }

  marks
}

// The boundaries inside one question's words.
pub fn find_parts(words: [Word], guesses: Guesses = Guesses {}) -> List<(Size, Kind)> {
  answer = find_inline_answer(words)
  options = guesses.cut_options(words[..(answer else words.size)]) else return []
  var parts = options.starts.map(start => (start, Kind.option))
  if options.rest is some(rest) { parts.push((rest, :rest)) }
  for start in [find_bracketed_answer(words[..options.starts[0]]), answer].filter_map(it => it) {
    parts.push((start, :answer))
  }

  parts
}

// The lines that are being gathered into one question, passage, task, key or note.
data Block {
  kind: Kind,
  top: Size,
  // Whether it's among the headings between a passage and its first question.
  is_under_passage: Bool = false,
  // Whether it's under a task that asks for true or false.
  is_true_or_false: Bool = false,
  // Whether it's a task or an instruction to read, or a text between that and its first question.
  awaits_question: Bool = false,
}

fn Block.followed_by(self, kind: Kind, at: Size, line: Line) -> Block {
  is_under_passage = (@kind == :passage and cues.begins_section(line.text)) or @is_under_passage
  is_text = @awaits_question and match kind {
    :note => line.is_text()
    :passage => not begins_anew(line.text)
    else => false
  }

  is_true_or_false = if is_text {
    @is_true_or_false
  } else if line.instruction is some(said) {
    kind == :task and asks_true_or_false(said.text)
  } else {
    @is_true_or_false and (kind is :question | :answer or (kind == :note and line.look == :plain))
  }

  Block {
    kind,
    top: at,
    is_true_or_false,
    is_under_passage: kind is :note | :task and is_under_passage,
    awaits_question: kind == :task
      or is_text
      or (kind == :note and line.instruction?.asks_to_read() == true),
  }
}

// The kind of block that begins at this line, or none if the line belongs to the one before.
fn Outline.begins(self, at: Size, block: Block) -> Kind? {
  kind = @begins_by_look(at, block)
  said = @lines[at].instruction else return kind
  if block.awaits_question and block.kind != :passage and @is_title(at, said) { return :passage }
  stands_apart = match kind {
    some(:note) => true
    some(:passage) => @lines[at].look == :plain and @stands_over_text(at, said)
    some(:question) => @lines[at].look == :plain
    none => @parts_from_block(at, said, block)
    else => false
  }

  if not stands_apart { kind } else if said.is_task() { :task } else { :note }
}

fn Outline.begins_by_look(self, at: Size, block: Block) -> Kind? {
  line = @lines[at]
  if block.kind == :key and @continues_key(at) { return none }
  if @is_table(at) { return :key }
  if block.kind == :passage and @is_aside(at, block.top) { return none }
  match line.look {
    :key => :key
    :answer => :answer
    :numbered => @begins_numbered(at, block)
    :numbered_heading => if @heads_passage(at) { :passage } else { :note }
    :option => if block.kind is :key | :answer { :note } else { none }
    _ if block.kind == :question and @continues_question(at, block) => none
    :passage_heading => if @continues_passage_heading(at, block) { none } else { :passage }
    :heading => if block.kind == :passage and @is_mid_passage(at, block) { none } else { :note }
    :plain => @begins_plain(at, block)
  }
}

fn Outline.begins_numbered(self, at: Size, block: Block) -> Kind? {
  text = @lines[at].text
  if cues.after_exam_heading(text) is some(asked) { return @begins_exam_heading(at, asked) }
  if find_lettered(@words_from(at)) is not none { return :question }
  if cues.is_passage_heading(text) { return :passage }
  if cues.is_instruction(text) and not @has_own_options(at) { return :note }

  // A passage's heading is no task, but the marks that it asks for mustn't be printed with its
  // text.
  is_marked = block.kind == :passage
    and (block.is_true_or_false or asks_true_or_false(@lines[block.top].text))
    and statements.cut_marks(text).0 != text
  if is_marked or (block.is_true_or_false and terms(text).size < passage_length) {
    return :question
  }

  // Paragraphs and verses have numbers too.
  if block.kind == :passage and not cues.is_asking(text) and not @has_options(at) { return none }
  :question
}

fn Outline.begins_plain(self, at: Size, block: Block) -> Kind? {
  if @is_unnumbered_question(at) { return :question }
  if block.kind == :passage { return none }
  if block.is_under_passage and cues.is_about_task(@lines[at].text) { return none }
  is_wrapped = block.kind == :task and @continues_task(at)
  if @is_prose(at) and not (is_wrapped and ends_in_colon(@lines[at].text)) { return :passage }
  if is_wrapped { return none }
  if block.kind == :note and at > 0 { none } else { :note }
}
