// The steps that an editor takes through a worksheet.
import ../reading/pieces { Kind }

pub table Step | title: Str  | heading: Str {
  text         | "Text"      | "Mend the text"
  questions    | "Questions" | "Find the questions"
  options      | "Options"   | "Separate the options"
  passages     | "Passages"  | "Attach the passages"
  key          | "Key"       | "Match the key"
}

pub fn Step.next(self) -> Step? { Step.all.get(Int(self) + 1) }

// The kinds of piece that a step is about, which the preview colors in.
pub table is_lit(step: Step, kind: Kind) -> Bool {
  :questions | :question or :rest => true
  :options   | :option            => true
  :passages  | :passage           => true
  :key       | :key or :answer    => true
  _          | _                  => false
}
