import ../fixtures

test "dividing any sentence into words loses only spaces and punctuation" (typed: Text) {
  spelling = spelling_table.parse(fixtures.french_keyboard_table)
  kept = decomposed(typed).filter(c => not c.is_space() and not punctuation.has(c))
  expect words_in(spelling, typed).flat_map(word => decomposed(word)) == kept
}
