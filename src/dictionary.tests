import ./fixtures

fn nest_plain(lines: [Str], max_rivals: u16 = 3) -> Dictionary {
  nest(profile.parse(fixtures.plain_profile), source.numbered_lines(lines.join("\n")), max_rivals)
}

test "each headword starts an entry, and blank lines are no repair" {
  nested = nest_plain([`\lx a`, "", `\ge b`, "", `\lx c`, `\ge d`])
  expect nested.entries.map(entry => entry.line_number()) == [1, 5]
  expect nested.entries.all(entry => entry.best.repairs.is_empty() and not entry.is_doubtful())
}

test "each leftover says why it is one" {
  nested =
    nest_plain([`\ge early`, `\lx a`, `\pl b`, `\zz c`, "wrapped", `\ge d`, `\pl e`, "", "f"])
  expect nested.leftovers().map(left => (left.block.line_number(), left.reason, left.entry_line))
    == [
      (1, :before_first_entry, none),
      (4, :unknown_marker, 2),
      (7, :no_room, 2),
      (8, :blank, none),
      (9, :no_marker, none),
    ]
}

test "an entry is doubtful however few of its rivals are kept" {
  max_rivals = each(u16(0), 1, 2, 3)
  entry = nest_plain([`\lx a`, `\pl b`, `\pl c`, `\pl d`, `\ge e`], max_rivals).entries[0]
  expect entry.is_doubtful()
  expect entry.rivals.size == min(max_rivals, 2)
  expect entry.has_more_rivals == (max_rivals < 2)
}

test "a rival is audited like the chosen reading" {
  nested = nest_plain([`\lx a`, `\pl b`, `\pl c`, `\pl d`, `\ge e`])
  var entry = copy nested.entries[0]
  expect entry.passes_audit(nested.layout)
  entry.rivals[each(0, 1)].repairs.clear()
  expect not entry.passes_audit(nested.layout)
}

test "the audit catches a needless repair, and one that's left out" {
  nested = nest_plain([`\lx a`, `\ge b`, `\lx c`, `\ge d`, `\pl e`])
  [fitting, repaired] = nested.entries else panic("there are two entries")
  needless = Reading { ..fitting.best, repairs: [reading.Repair { at: 1, change: :moved(4) }] }
  expect not Entry { ..fitting, best: needless }.passes_audit(nested.layout)
  expect not Entry { ..repaired, best: Reading { ..repaired.best, repairs: [] } }.passes_audit(
    nested.layout
  )
}

expect nest_plain([]).entries.is_empty()
