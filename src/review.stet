// A report for a person, of just the things that may need their attention.
import ./decisions { Decisions, Heading }
import ./dictionary { Dictionary, Entry }
import ./headwords { Headword, Index }
import ./quoting
import ./reading { Reading, Repair }
import ./references { Link }
import ./source { Block }

pub fn summary(nested: Dictionary, links: [Link], decided: Decisions) -> Text {
  repaired = nested.entries.count(entry => not entry.best.repairs.is_empty())
  doubtful = nested.entries.count(entry => entry.is_doubtful())
  left = nested.leftovers().filter(leftover => leftover.reason is not :blank)
  var parts: List<Text> = [
    "{nested.entries.size.with_noun("entry", "entries")}, {repaired} repaired, {doubtful} doubtful",
    "{left.sum(leftover => leftover.block.lines.size).with_noun("line", "lines")} left over",
  ]

  inner = nested.inner_markers.size
  if inner > 0 {
    parts.push("{inner.with_noun("line with a marker", "lines with markers")} inside")
  }

  resolved = links.count(link => link.status() is :resolved)
  parts.push("{resolved} of {links.size.with_noun("reference", "references")} resolved")
  if decided.has_file {
    parts.push("{decided.unused.size.with_noun("decision", "decisions")} unused")
  }

  parts.join("; ")
}

pub fn report(nested: Dictionary, index: Index, links: [Link], unused: [Heading]) -> Text {
  sections = [
    section("Doubtful entries", nested.entries.flat_map(entry => doubts(nested, entry))),
    section("Repaired entries", nested.entries.flat_map(entry => certain_repairs(nested, entry))),
    section("Unresolved references", links.filter_map(link => link_problem(index, link))),
    section(
      "Markers inside lines",
      nested.inner_markers.map(inner => "line {inner.line}: {inner.marker}"),
    ),
    section("Leftovers", leftover_lines(nested)),
    section("Unused decisions", unused.map(heading => "line {heading.line}: {heading.kind.name}")),
  ].filter(text => not text.is_empty())

  if sections.is_empty() { "Nothing needs attention.\n" } else { sections.join("\n") }
}

fn section(title: Str, lines: [Text]) -> Text {
  if lines.is_empty() { return "" }
  shown = indented(lines).map(line => quoting.shown(line))
  "{title}\n{shown.join("\n")}\n"
}

fn indented(lines: [Text]) -> List<Text> { lines.map(line => "  {line}") }

fn heading(entry: Entry) -> Text { "{entry.fields[0].value()} (line {entry.line_number()})" }

fn quoted(block: Block) -> Text { block.lines.map(line => line.text).join(" ") }

fn certain_repairs(nested: Dictionary, entry: Entry) -> List<Text> {
  if entry.is_doubtful() or entry.best.repairs.is_empty() { return [] }
  [heading(entry)] + indented(entry.best.repairs.map(repair => describe(nested, entry, repair)))
}

fn describe(nested: Dictionary, entry: Entry, repair: Repair) -> Text {
  field = entry.fields[repair.at]
  what = match repair.change {
    :missing(slot) => "{nested.layout.full_name(slot)} is missing"
    :moved(slot) => "{nested.layout.full_name(slot)} is out of order"
    :set_aside => "set aside, as {nested.reason_set_aside(field).explanation}: {quoted(field)}"
  }

  "line {field.line_number()}: {what}"
}

fn doubts(nested: Dictionary, entry: Entry) -> List<Text> {
  if not entry.is_doubtful() { return [] }

  var lines = reading_lines(nested, entry, "Chosen reading", entry.best)
  for at, rival in entry.rivals {
    lines.append(reading_lines(nested, entry, "Rival {at + 1}", rival))
  }

  if entry.has_more_rivals {
    lines.push("Raise --rivals to see more readings that are as good.")
  }

  [heading(entry)] + indented(lines)
}

fn reading_lines(nested: Dictionary, entry: Entry, title: Text, found: Reading) -> List<Text> {
  repairs = found.repairs.map(repair => "! {describe(nested, entry, repair)}")
  [title] + indented(outline(nested, entry, found) + repairs)
}

fn outline(nested: Dictionary, entry: Entry, found: Reading) -> List<Text> {
  found.outline().map(node => {
    slot = nested.layout.slots[node.slot]
    label = "  ".repeat(slot.ancestors.size - 1) + slot.name
    if slot.is_group() { label } else { "{label}: {entry.fields[node.first].value()}" }
  })
}

fn link_problem(index: Index, link: Link) -> Text? {
  near = link.near_misses(index)
  problem = match link.status() {
    :resolved => return none
    :ambiguous => "could be {listed(link.targets)}"
    :not_found if near.is_empty() => "wasn't found"
    :not_found => "wasn't found, and isn't the same as {listed(near)}"
  }

  "line {link.mention.line}: {link.mention.typed} {problem}"
}

fn listed(words: [Headword]) -> Text {
  words
    .map(word => {
      number = if word.homonym is some(label) { " {label}" } else { "" }
      "{word.typed}{number} (line {word.line})"
    })
    .join(" or ")
}

// Those that were set aside from an entry are listed with its repairs.
fn leftover_lines(nested: Dictionary) -> List<Text> {
  nested.leftovers()
    .filter(left => left.reason is not :blank and left.entry_line is none)
    .map(left => "line {left.block.line_number()}: {left.reason.explanation}: {quoted(left.block)}")
}
