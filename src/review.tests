import random
import ./fixtures
import ./generated
import ./profile
import ./references
import ./spelling/spelling_table { Table }
import ./typist

fn report_on(lines: [Str]) -> Text {
  nested = fixtures.nest_linked(lines)
  index = Index(nested, Table.empty())
  report(nested, index, references.resolve(nested, index), [])
}

expect report_on([`\lx a`, "", `\ge b`]) == "Nothing needs attention.\n"

test "an unresolved reference is shown with the words that it might mean" {
  expect report_on([`\lx á`, `\hm 1`, `\lx á`, `\lx o`, `\ge g`, `\cf á, à`]).lines() == [
    "Unresolved references",
    "  line 6: á could be á 1 (line 1) or á (line 3)",
    "  line 6: à wasn't found, and isn't the same as á 1 (line 1) or á (line 3)",
  ]
}

test "the review says when there are more rivals than it shows" {
  expect report_on([`\lx a`, `\pl b`, `\pl c`, `\pl d`, `\pl e`, `\pl f`])
    .ends_with("Raise --rivals to see more readings that are as good.\n")
}

test "a dictionary can't send commands to the terminal" {
  expect report_on(["\u{1b}[2J"]) == "Leftovers\n  line 1: it has no marker: \u{fffd}[2J\n"
}

test "a tab is shown as a space, wherever it's quoted" {
  shown = report_on(["x\ty", "\\lx a\tb", "\\pl c\td", "\\pl e\tf", `\ge g`, "\\cf h\ti"])
  for quote in ["x y", "a b (line 2)", "plural: c d", "\\pl e f", "h i wasn't"] {
    expect shown.contains(quote)
  }

  expect not shown.contains("\u{fffd}")
}

test "whichever line breaks are lost, each line that hides a field is listed, and no other" (
  seed: u32,
) {
  var rng = random.new(seed), manuscript = typist.Manuscript()
  layout = profile.parse(generated.profile_text(edit rng, marker_count: 12))
  markers = List
    .filled_by(1 + rng.below(3), _ => [`\lx`] + generated.fitting_markers(edit rng, layout))
    .flat_map(entry => entry)
  for marker in markers { manuscript.add_field(edit rng, marker) }

  // Each line keeps the first marker that it swallows.
  var lines = List<Text>(), hidden = Map<Size, Text>()
  for at, field in manuscript.fields {
    if rng.below(4) == 0 and edit lines.last() is some(above) {
      above.add(["", " ", "\u{feff}"][rng.below(3)] + field.source[0] + " ")
      _ = hidden.get_or_insert(lines.size, markers[at])
    } else {
      lines.push(field.source[0])
    }

    lines.extend(field.source[1..])
  }

  nested = dictionary.nest(layout, source.numbered_lines(lines.join("\n")), 0)
  shown = report(nested, Index(nested, Table.empty()), [], []).lines()
  section = shown
    .split_where(line => line.is_empty())
    .first_where(part => part.first() == "Markers inside lines")
  expect (section.map(part => part[1..].map(line => "{line}")) else [])
    == hidden.map((line, marker) => "  line {line}: {marker}")
}
