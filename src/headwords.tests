import ./samples

fn alike(lines: [Str], typed: Str, table_text: Str = "") -> List<(Size, Text?)> {
  spelling = spelling_table.parse(table_text)
  index = Index(samples.nest_linked(lines), spelling)
  index.alike(spelling.word(typed)).map(headword => (headword.line, headword.homonym))
}

test "entries and subentries are found by their letters, each with its own homonym number" {
  lines = [`\lx bá`, `\hm 1`, `\se bà`, `\lx ko`, `\se bá`, `\hm 2`]
  expect alike(lines, "ba") == [(1, "1"), (3, none), (5, "2")]
}

test "a table that would give two tones one spelling is refused" {
  expect alike([`\lx báaa`, `\lx baáa`], "ba", "aa -> a") fails Mistake {
    line: 2,
    message: "baáa differs only in tone from báaa on line 1, but the spelling table makes both báa",
  }
}
