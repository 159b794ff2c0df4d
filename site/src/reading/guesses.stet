// The guesses that can be turned off. Today's reading makes them all. Only older/editions.stet
// turns any off, to read a worksheet as the editor once saw it.
import ../text/words { Word }
import ./find_options { Options, find_options }

pub data Guesses {
  // A passage with no heading begins at its opening, and not at its first long line.
  openings: Bool = true,
  // "Read the letter:" keeps the text under it, and "Read the following instructions:" doesn't.
  requests_to_read: Bool = true,
  // "Questions 1 and 2 refer to the following:" heads a passage.
  referring_headings: Bool = true,
  // "The Key" may be the title of a text.
  titles_like_keys: Bool = true,
  // A list under a dialogue between "A:" and "B:" is that question's options.
  lists_under_dialogues: Bool = true,
  // A task may have the number of the question above it.
  repeated_numbers: Bool = true,
  // Where a question's own words are cut into its options.
  cut_options: fn([Word]) -> Options? = find_options,
}
