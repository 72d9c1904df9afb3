import ./fixtures
import ./settings_file { Mistake }

fn parse_plain(lines: [Str]) -> Decisions {
  parse(profile.parse(fixtures.plain_profile), lines.join("\n"))
}

expect parse_plain([]).preferences.is_empty()

test "preferences are kept in order, among blank lines and comments" {
  lines = [
    "# Habits",
    "\u{feff}prefer  repair\tmissing",
    "",
    "  # and",
    "prefer field sense.number",
  ]
  expect parse_plain(lines + ["prefer repair moved"]).preferences == [:missing, :field(5), :moved]
}

test "a field's name matches however its accents are encoded" {
  layout = profile.parse("w \\lx\nd\u{e9}f \\de")
  expect parse(layout, "prefer field de\u{301}f").preferences == [:field(2)]
}

test "a preference has to give a field's full name" {
  name = each("sense.remark", "meaning", "sense", "entry", "Plural")
  expect parse_plain(["", "prefer field {name}"]) fails Mistake {
    line: 2,
    message: "the profile has no field whose full name is {name}",
  }
}

test "a malformed preference is refused at its line" {
  line = each(
    "prefer",
    "prefer field",
    "prefer field plural class",
    "prefer repair set_aside",
    "prefer repair moved # why",
    "like repair moved",
    "  prefer repair moved",
  )
  expect parse_plain(["prefer field plural", line]) fails Mistake { line: 2, .. }
}

// Where a file is refused, if its lines are listed as in "reading| headword: a".
fn mistake_line(listed: Str) -> Size? {
  _ = parse_plain(listed.split('|').list()) catch e { return e.line }
  none
}

test "a malformed reading is refused at its line" {
  (lines, line) = each(
    ("reading", 1),
    ("reading|  ! line 2: sense is missing|prefer repair moved", 1),
    ("reading|headword: a", 1),
    ("reading a|  headword: a", 1),
    ("reading|  Rival 1|    headword: a", 2),
    ("reading|  headword a", 2),
    ("reading|  : a", 2),
    ("reading|  headword: a|    sense", 3),
    ("reading|  headword: a|  sense:|    meaning: b", 4),
    ("reading|    headword: a|  sense", 3),
    ("reading|  headword: a|  unknown|      meaning: b|    meaning: c", 5),
  )
  expect mistake_line(lines) == line
}

test "a malformed link is refused at its line" {
  (lines, line) = each(
    ("link", 1),
    ("link| from: a| with: b| to: c", 1),
    ("link a| from: a| with: b| to: c| with: d", 1),
    ("link| to: a| with: b| from: c| with: d", 2),
    ("link| from a| with: b| to: c| with: d", 2),
    ("link| from: a| to: c| with: d", 3),
    ("link| from: a| with: b| to: c| with: d| with: e", 6),
  )
  expect mistake_line(lines) == line
}
