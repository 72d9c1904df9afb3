// Reads the file in which a person has answered the review's doubts.
import ./outline { Outline, Row }
import ./profile { Profile, Slot, SlotId }
import ./quoting { Quote }
import ./recorded_links { Origin, RecordedLink }
import ./recorded_readings { RecordedReadings }
import ./search/search { Preference }
import ./settings_file { Indents, Statement }

pub type Kind = reading | link

// A decision that may turn out not to apply, and the line where it begins.
pub data Heading { line: Size, kind: Kind }

pub type Decisions {
  // The output only speaks of unused decisions if there's a file, even an empty one.
  pub readonly has_file: Bool,
  pub readonly preferences: List<Preference> = [],  // in the file's order
  pub readonly readings: RecordedReadings = RecordedReadings(),
  pub readonly links: List<RecordedLink> = [],
  pub readonly unused: List<Heading> = [],  // those that aren't marked as applied, in that order
}

pub fn Decisions.without_file() -> Decisions { Decisions { has_file: false } }

// `lines` are where the readings and links that were applied begin.
pub fn Decisions.mark_applied(edit self, lines: [Size]) {
  applied = Set.of(lines)
  @unused.retain(heading => not applied.has(heading.line))
}

pub fn parse(layout: Profile, text: Str) -> Decisions {
  var decisions = Decisions { has_file: true }
  for (first, body) in settings_file.sections(text) {
    line = first.line
    match first.words[..] {
      ["prefer", ..] => {
        // Once a preference has applied, the readings that are left all suit it equally.
        decisions.preferences.push_unique(parse_preference(layout, first))
        if body.first() is some(extra) { fail extra.mistake("nothing goes under a preference") }
      }
      ["reading"] => {
        decisions.unused.push(Heading { line, kind: :reading })
        if parse_outline(layout, first, body) is some(found) { decisions.readings.add(line, found) }
      }
      ["link"] => {
        decisions.unused.push(Heading { line, kind: :link })
        decisions.links.push(parse_link(first, body))
      }
      else => fail first.mistake("expected a preference, or just the word reading or link")
    }
  }

  decisions
}

fn parse_preference(layout: Profile, statement: Statement) -> Preference {
  match statement.words[1..] {
    ["repair", "moved"] => :moved
    ["repair", "missing"] => :missing
    ["field", name] => :field(field_named(layout, statement, name))
    else => fail statement.mistake(
      "expected prefer field NAME, prefer repair moved or prefer repair missing"
    )
  }
}

fn field_named(layout: Profile, statement: Statement, name: Str) -> SlotId {
  for id, slot in layout.slots {
    if not slot.is_group() and Quote(name).means(layout.full_name(id)) { return id }
  }

  fail statement.mistake("the profile has no field whose full name is {name}")
}

const link_labels: List<Str> = ["from", "with", "to", "with"]

fn parse_link(first: Statement, body: [Statement]) -> RecordedLink {
  message = "a link has four lines under it, in this order: from:, with:, to: and with:"
  var values = List<Quote>()
  for at, statement in body {
    (label, value) = labeled_value(statement) else fail statement.mistake(message)
    if link_labels.get(at) != label.text[..] { fail statement.mistake(message) }
    values.push(value)
  }

  [headword, field, text, target_field] = values else fail first.mistake(message)
  RecordedLink { line: first.line, origin: Origin { headword, field, text }, target_field }
}

// It's none if it names something that the profile doesn't have there, since no entry can have it.
fn parse_outline(layout: Profile, first: Statement, body: [Statement]) -> Outline? {
  lines = body.filter(statement => not is_remark(layout, statement))
  if lines.is_empty() {
    fail first.mistake("expected an outline, indented under this")
  }

  var rows = List<Row>(), groups: List<SlotId?> = [profile.entry], indents = Indents()
  for statement in lines {
    depth = indents.depth_of(statement)
    if depth == groups.size { fail statement.mistake("this is indented under a field") }

    (name, value) = parse_row(layout, statement)
    found = member_named(layout, groups[depth], name, is_group: value is none)
    if found is some(slot) { rows.push(Row { slot, value }) }
    groups.truncate(depth + 1)
    if value is none { groups.push(found) }
  }

  if rows.size == lines.size { Outline(layout, rows) } else { none }
}

// The review lists repairs after a !, though a name in the profile may begin with one too.
fn is_remark(layout: Profile, statement: Statement) -> Bool {
  statement.words[0].starts_with("!") and not layout.slots.any(slot => shows(statement, slot))
}

// Whether this is how the review writes a line for that slot.
fn shows(statement: Statement, slot: Slot) -> Bool {
  label = Quote(statement.words[0])
  if slot.is_group() {
    statement.words.size == 1 and label.means(slot.name)
  } else {
    label.means("{slot.name}:")
  }
}

// A name, and a value unless it's a group's.
fn parse_row(layout: Profile, statement: Statement) -> (Quote, Quote?) {
  is_group = statement.words.size == 1
    and (not statement.words[0].has(':')
      or layout.slots.any(slot => slot.is_group() and shows(statement, slot)))
  if is_group { return (Quote(statement.words[0]), none) }

  (name, value) = labeled_value(statement)
    else fail statement.mistake("expected a group's name, or a field as in meaning: chief")
  (name, value)
}

// Divides "name: value". The name may have colons of its own, if a space follows the last.
fn labeled_value(statement: Statement) -> (Quote, Quote)? {
  label = statement.words[0]
  colon = if label.ends_with(":") { label.size - 1 } else { try label.find(':') }
  if colon == 0 { return none }
  (Quote(label[..colon]), Quote(statement.words.join(" ")[colon + 1..]))
}

fn member_named(layout: Profile, group: SlotId?, name: Quote, is_group: Bool) -> SlotId? {
  try layout.slots[try group].children.first_where(id => {
    layout.slots[id].is_group() == is_group and name.means(layout.slots[id].name)
  })
}
