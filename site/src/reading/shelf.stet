// Compares every worksheet's questions, so that the bank doesn't have two answers to one.
import ../bank/question { Question }
import ./review { Finding, Review }

pub data Shelved { key id: Text, name: Text, review: Review }

// Where a question is that would be ready by its own worksheet's account.
pub data Instance {
  sheet_id: Text,
  sheet_name: Text,
  number: Text,
  start: Size,
  question: Question,
}

pub type Index = Map<Text, List<Instance>>

// These worksheets' ready questions, by their wording.
pub fn index_of(shelf: [Shelved]) -> Index {
  shelf.flat_map(shelved => instances_in(shelved)).group_by(it => copy it.question.wording)
}

// `shelf` has worksheets as they were reviewed alone, and `elsewhere` is the index of all the rest.
pub fn compare_copies(shelf: [Shelved], elsewhere: Index = Map()) -> List<Shelved> {
  here = index_of(shelf)
  shelf.map(shelved => {
    findings = shelved.review.findings.map(finding => compared(finding, here, elsewhere))
    Shelved { ..shelved, review: Review { ..shelved.review, findings } }
  })
}

fn instances_in(shelved: Shelved) -> List<Instance> {
  shelved.review.findings.filter_map(finding => {
    finding.question().map(question => Instance {
      sheet_id: shelved.id,
      sheet_name: shelved.name,
      number: finding.name,
      start: finding.start,
      question,
    })
  })
}

fn compared(finding: Finding, here: Index, elsewhere: Index) -> Finding {
  :ready(ready) = finding.verdict else return finding
  rivals = rivals_in(here, ready) + rivals_in(elsewhere, ready)
  is_held = not rivals.is_empty() and finding.ruling.choice is none
  Finding {
    ..finding,
    rivals,
    verdict: if is_held { :held(:conflicting) } else { finding.verdict },
  }
}

fn rivals_in(index: Index, ready: Question) -> List<Instance> {
  copies = index.get(ready.wording) else return []
  copies.filter(other => ready.disagrees_with(other.question))
}
