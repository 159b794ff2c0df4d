// The page's past begins here. What's saved of a worksheet is its text and the editor's work on how
// it was read, so each change to the reading has to keep that work meaning what it did.
//
// Usually old work can be known by its looks, and is honored whenever the worksheet is read, by
// saved_corrections.stet and saved_rulings.stet. Three times it couldn't. Each of those changes
// began a new edition of the page, and an earlier edition's worksheet is rewritten once, as the
// page opens, by comparing what the editor saw then with what the next edition reads.
// choices.stet has the one way in which all three save a choice again.
import json { Json }
import ../reading/guesses { Guesses }
import ../reading/worksheet { Correction, Ruling, Worksheet }
import ./fewer_guesses { with_new_guesses, without_new_guesses }
import ./lost_texts { with_texts }
import ./parted_openings { with_openings }

// Oldest first. Each earlier edition has a file of its name, which takes a worksheet to the next.
pub type Edition =
  // It left out the text under an instruction.
  | lost_texts
  // It began a passage at its first long line.
  | parted_openings
  // It lacked several smaller guesses, and didn't follow a left-out question through an edit.
  | fewer_guesses
  | current

// How an edition read a worksheet. The first's own reading is gone, so lost_texts.stet works it out
// from the second's.
pub fn Edition.guesses(self) -> Guesses {
  match self {
    :lost_texts | :parted_openings => Guesses { ..without_new_guesses(), openings: false }
    :fewer_guesses => without_new_guesses()
    :current => Guesses {}
  }
}

pub fn brought_forward(older: Worksheet) -> Worksheet {
  claim result.title == older.title and result.text == older.text
  claim result.edition == :current
  claim if older.edition == :current { result == older }

  var sheet = copy older
  if sheet.edition == :lost_texts { sheet = with_texts(sheet) }
  if sheet.edition == :parted_openings { sheet = with_openings(sheet) }
  if sheet.edition == :fewer_guesses { sheet = with_new_guesses(sheet) }
  sheet
}

// A worksheet as it is in storage. Each new edition added a flag, which its own records have as
// false and earlier ones lack. They're still written, for a tab that has the last page open.
pub data Stored {
  title: Text,
  text: Text,
  corrections: Map<Size, Correction> = Map(),
  rulings: Map<Size, Ruling> = Map(),
  is_older: Bool = true,
  parts_openings: Bool = true,
  guesses_as_before: Bool = true,
}

pub Stored is Json

pub fn Stored.new(sheet: Worksheet) -> Stored {
  // Nothing is lost by saving a worksheet and opening it again.
  claim result.opened() == sheet

  Stored {
    title: sheet.title,
    text: sheet.text,
    corrections: sheet.corrections,
    rulings: sheet.rulings,
    is_older: sheet.edition == :lost_texts,
    parts_openings: sheet.edition is :lost_texts | :parted_openings,
    guesses_as_before: sheet.edition != :current,
  }
}

pub fn Stored.opened(take self) -> Worksheet {
  edition = edition_of(@is_older, @parts_openings, @guesses_as_before)
  Worksheet { title: @title, text: @text, corrections: @corrections, rulings: @rulings, edition }
}

table edition_of(is_older: Bool, parts_openings: Bool, guesses_as_before: Bool) -> Edition {
  true  | _     | _     => :lost_texts
  false | true  | _     => :parted_openings
  false | false | true  => :fewer_guesses
  false | false | false => :current
}
