import ./fixtures

test "indentation nests the slots, and a suffix gives their count" {
  profile = parse(fixtures.plain_profile)
  expect range_of(profile).map(id => profile.full_name(id) + profile.slots[id].count.suffix) == [
    "entry",
    "headword",
    "plural?",
    "class?",
    "sense+",
    "sense.number?",
    "sense.meaning+",
    "sense.example*",
    "sense.example.text",
    "sense.example.translation",
  ]
  expect profile.slots[entry].children == [1, 2, 3, 4]
  expect profile.starts_entry(`\lx`) and not profile.starts_entry(`\ge`)
}

fn range_of(profile: Profile) -> List<SlotId> { List.filled_by(profile.slots.size, id => id) }

test "a field may have several markers, and a marker several fields" {
  profile = parse("word \\lx\nsense*\n\tnote? \\nt \\n \\nt\nnote? \\nt")
  expect profile.slots_for(`\nt`) == [3, 4]
  expect profile.slots_for(`\n`) == [3]
  expect profile.slots_for(`\zz`).is_empty()
}

test "a field may end with its role" {
  expect parse("w \\lx\na \\a\nb \\b \\c reference").slots[1..].map(slot => slot.role)
    == [:headword, :plain, :reference]
  expect mistake_in("w \\lx\na \\a link")
    == "2: link isn't a marker or a role (plain, vernacular, headword, homonym, reference)"
}

fn mistake_in(text: Str) -> Text {
  _ = parse(text) catch mistake { return "{mistake.line}: {mistake.message}" }
  "none"
}

test "a mistake is reported with its line" {
  expect mistake_in("# nothing") == "1: the profile has no fields"
  expect mistake_in(each("word? \\lx", "word\n  form \\lx"))
    == `1: the first line has to be a single headword, as in: headword \lx`
  expect mistake_in(each("w \\lx\n\\ge", "w \\lx\n+ \\ge", "w \\lx\na?? \\ge", "w \\lx\na.b \\ge"))
    == `2: expected a name and then its markers, as in: meaning+ \ge`
  expect mistake_in("w \\lx\n\nmeaning ge") == "3: ge isn't a marker"
  expect mistake_in("w \\lx\n  a \\a") == "2: this is indented under w, which isn't a group"
  expect mistake_in("w \\lx\na \\a\na \\b") == "3: entry already has the name a"
  expect mistake_in("w \\lx\na \\lx") == `2: \lx already starts an entry`
  expect mistake_in("w \\lx\ng\n    a \\a\n  b \\b")
    == "4: this isn't indented like any line above it"
  expect mistake_in("w \\lx\ng*\na \\a") == "2: g needs a marker, or fields indented under it"
}

type Word = name | repeated_name | marker | other_marker | space | newline

test "any text is a profile or a mistake" (words: List<Word>) {
  _ = mistake_in(
    words
      .map(word => match word {
        :name => "a "
        :repeated_name => "b* "
        :marker => `\a `
        :other_marker => `\b `
        :space => " "
        :newline => "\n"
      })
      .join("")
  )
}
