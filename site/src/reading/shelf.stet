// Compares every worksheet's questions, so that the bank doesn't have two answers to one.
import ../bank/question { Question }
import ./review { Finding, Review }

pub data Shelved { key id: Text, name: Text, review: Review }

// Where a question is that would be ready by its own worksheet's account.
pub data Instance {
  sheet_id: Text,
  sheet_name: Text,
  number: Text,
  start: Size,
  question: Question,
}

pub type Index = Map<Text, List<Instance>>

// These worksheets' ready questions, by their wording.
pub fn index_of(shelf: [Shelved]) -> Index {
  claim is_index(result, shelf)

  all = shelf.flat_map(shelved => instances_in(shelved))
  prove every question: Question {
    has_ready(shelf, question) == any it in all { it.question == question }
  }

  all.group_by(it => copy it.question.wording)
}

spec fn has_ready(shelf: [Shelved], question: Question) -> Bool {
  any shelved in shelf {
    any finding in shelved.review.findings { finding.verdict == :ready(question) }
  }
}

spec fn lists(index: Index, wording: Text, question: Question) -> Bool {
  index.get(wording) is some(copies) and any it in copies { it.question == question }
}

spec fn is_index(index: Index, shelf: [Shelved]) -> Bool {
  every wording: Text {
    every question: Question {
      lists(index, wording, question)
        == (question.wording == wording and has_ready(shelf, question))
    }
  }
}

// Some ready question of these worksheets is a copy of this one, with another answer.
spec fn is_disputed(question: Question, shelf: [Shelved]) -> Bool {
  any shelved in shelf {
    any finding in shelved.review.findings {
      finding.verdict is :ready(other)
        and other.wording == question.wording
        and question.disagrees_with(other)
    }
  }
}

spec fn is_disputed_in(question: Question, index: Index) -> Bool {
  index.get(question.wording) is some(copies)
    and any it in copies { question.disagrees_with(it.question) }
}

// A ready question that's disputed is held back, unless the editor chose its answer. Nothing else
// changes but the list of its rivals.
spec fn is_compared(now: Finding, was: Finding, shelf: [Shelved], elsewhere: Index) -> Bool {
  is_held = was.verdict is :ready(ready)
    and was.ruling.choice is none
    and (is_disputed(ready, shelf) or is_disputed_in(ready, elsewhere))
  now == Finding {
    ..was,
    rivals: now.rivals,
    verdict: if is_held { :held(:conflicting) } else { was.verdict },
  }
}

// `shelf` has worksheets as they were reviewed alone, and `elsewhere` is the index of all the rest.
pub fn compare_copies(shelf: [Shelved], elsewhere: Index = Map()) -> List<Shelved> {
  claim result.size == shelf.size
  claim every at, shelved in shelf {
    result[at].review.findings.size == shelved.review.findings.size
      and every place, was in shelved.review.findings {
        is_compared(result[at].review.findings[place], was, shelf, elsewhere)
      }
  }

  // The bank never has two answers to one question, unless the editor chose both.
  claim every shelved in result {
    every finding in shelved.review.findings {
      if finding.verdict is :ready(ready) and is_disputed(ready, result) {
        finding.ruling.choice is not none
      }
    }
  }

  here = index_of(shelf)
  shelf.map(shelved => {
    findings = shelved.review.findings.map(finding => compared(finding, here, elsewhere))
    Shelved { ..shelved, review: Review { ..shelved.review, findings } }
  })
}

fn instances_in(shelved: Shelved) -> List<Instance> {
  claim every it in result {
    any finding in shelved.review.findings { finding.verdict == :ready(it.question) }
  }

  claim every finding in shelved.review.findings {
    if finding.verdict is :ready(ready) {
      any it in result { it.question == ready }
    }
  }

  shelved.review.findings.filter_map(finding => {
    finding.question().map(question => Instance {
      sheet_id: shelved.id,
      sheet_name: shelved.name,
      number: finding.name,
      start: finding.start,
      question,
    })
  })
}

fn compared(finding: Finding, here: Index, elsewhere: Index) -> Finding {
  claim every shelf: [Shelved] {
    if is_index(here, shelf) { is_compared(result, finding, shelf, elsewhere) }
  }

  :ready(ready) = finding.verdict else return finding
  rivals = rivals_in(here, ready) + rivals_in(elsewhere, ready)
  is_held = not rivals.is_empty() and finding.ruling.choice is none
  Finding {
    ..finding,
    rivals,
    verdict: if is_held { :held(:conflicting) } else { finding.verdict },
  }
}

fn rivals_in(index: Index, ready: Question) -> List<Instance> {
  copies = index.get(ready.wording) else return []
  copies.filter(other => ready.disagrees_with(other.question))
}
