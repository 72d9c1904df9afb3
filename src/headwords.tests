import ./fixtures

fn alike(lines: [Str], typed: Str) -> List<(Size, Text?)> {
  spelling = Table.empty()
  index = Index(fixtures.nest_linked(lines), spelling)
  index.alike(Word(spelling, typed)).map(headword => (headword.line, headword.homonym))
}

test "entries and subentries are found by their letters, each with its own homonym number" {
  lines = [`\lx bá`, `\hm 1`, `\se bà`, `\lx ko`, `\se bá`, `\hm 2`]
  expect alike(lines, "ba") == [(1, "1"), (3, none), (5, "2")]
}

expect alike([`\lx ba`, `\hm`], "ba") == [(1, none)]
