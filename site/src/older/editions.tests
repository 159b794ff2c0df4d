test "a record's flags tell which edition saved it" {
  (flags, edition) = each(
    ("", Edition.lost_texts),
    (`,"is_older":false`, Edition.parted_openings),
    (`,"is_older":false,"parts_openings":false`, Edition.fewer_guesses),
    (`,"is_older":false,"parts_openings":false,"guesses_as_before":false`, Edition.current),
  )
  expect json.decode<Worksheet>(`{"title":"Quiz","text":""` + flags + "}").edition == edition
}

test "a new worksheet is saved as the last page saved it" {
  expect json.encode(Worksheet("Quiz"))
    == `{"title":"Quiz","text":"Quiz","corrections":[],"rulings":[],`
      + `"is_older":false,"parts_openings":false,"guesses_as_before":false}`
}
