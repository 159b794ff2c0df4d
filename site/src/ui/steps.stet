// The steps that an editor takes through a worksheet.
import ../reading/pieces { Kind }

pub table Step | title: Str {
  text         | "Text"
  questions    | "Questions"
  options      | "Options"
  passages     | "Passages"
  key          | "Key"
}

pub fn Step.next(self) -> Step? { Step.all.get(Int(self) + 1) }

// The kinds of piece that a step is about, which the preview colors in.
pub table is_lit(step: Step, kind: Kind) -> Bool {
  :questions | :question or :rest => true
  :options   | :option            => true
  :passages  | :passage or :opening or :task or :rest_of_task => true
  :key       | :key or :answer    => true
  _          | _                  => false
}

pub table hint(step: Step) -> Str {
  :text      => "Fix a typo, or paste a key that came later. Your boundaries stay with their words."
  :questions => "Drag a bar to move a boundary, or select it and press ← or →. Click a word to add one."
  :options   => "If two options have run together, click the word where the second begins."
  :passages  => "A passage or a task is printed with its questions on every paper. Check which those are."
  :key       => "To settle or overrule an answer, click the right option."
}
