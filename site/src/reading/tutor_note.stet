// A message that asks the tutor about the answers that are in doubt.
import ./review { Finding }

pub fn tutor_note(title: Str, findings: [Finding]) -> Text {
  "{title}\n\n{findings.map(finding => ask(finding)).join("\n")}"
}

// Each is asked in its question's language, and quoted in full so that it can be answered at once.
fn ask(finding: Finding) -> Text {
  draft = finding.draft
  var text = match draft.direction() {
    :ltr => "Which is the right answer to question {finding.name}?\n"
    :rtl => "ما الإجابة الصحيحة عن السؤال {finding.name}؟\n"
  }

  if draft.task is some(task) { text.add("{task}\n") }
  if not draft.stem.is_empty() { text.add("{draft.stem}\n") }
  for at, option in draft.options { text.add("{draft.symbols[at]}) {option}\n") }
  text
}
