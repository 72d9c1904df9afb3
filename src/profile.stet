// A nesting profile says which fields and groups an entry has, in what order and how often.
import ./settings_file { Indents, Mistake, Statement }

// A slot's position in the profile, so that of two siblings the earlier has the smaller id.
pub type SlotId = Size

pub const entry: SlotId = 0     // The group that holds all the others.
pub const headword: SlotId = 1  // The field that starts each entry.

pub table Count | suffix: Str | is_required: Bool | repeats: Bool {
  optional      | "?"         | false             | false
  any_number    | "*"         | false             | true
  one_or_more   | "+"         | true              | true
  one           | ""          | true              | false
}

// What a field's text is, where that matters.
pub table Role | is_respelled: Bool {
  plain        | false
  vernacular   | true
  headword     | true
  homonym      | false
  reference    | false
}

// A place for a field, if it has markers, or else for a group of other slots.
pub data Slot {
  name: Text,
  count: Count,
  markers: List<Text> = [],
  role: Role = :plain,
  ancestors: List<SlotId> = [],  // from the entry inward
  children: List<SlotId> = [],
}

pub type Profile { pub readonly slots: List<Slot>, by_marker: Map<Text, List<SlotId>> }

pub fn Slot.is_group(self) -> Bool { @markers.is_empty() }

// Whether it's a field that's required in a group that can end, so that one may be moved back to
// it.
pub fn Slot.may_have_gaps(self) -> Bool {
  @count.is_required and not @is_group() and @ancestors.size > 1
}

// The fields that a line with this marker could fill.
pub fn Profile.slots_for(self, marker: Str) -> [SlotId] { @by_marker.get(marker) else return [] }

pub fn Profile.knows(self, marker: Str) -> Bool { not @slots_for(marker).is_empty() }

pub fn Profile.unknown_count(self, markers: [Text]) -> Size {
  markers.count(marker => not @knows(marker))
}

pub fn Profile.markers(self) -> List<Text> { @by_marker.keys() }

pub fn Profile.starts_entry(self, marker: Str) -> Bool { @slots_for(marker).has(headword) }

// The slot's name after those of its groups, as in "sense.example.text".
pub fn Profile.full_name(self, id: SlotId) -> Text {
  if id == entry { return @slots[entry].name }
  (@slots[id].ancestors[1..] + [id]).map(part => @slots[part].name).join(".")
}

fn parse_slot(statement: Statement) -> Slot {
  label = statement.words[0]
  count = Count.all.first_where(each_count => label.ends_with(each_count.suffix))
    else panic("every label ends with the empty suffix")
  name = label.trim_suffix(count.suffix)
  if name.is_empty() or name.find_in(ascii_set(`\.?*+`)) is not none {
    fail statement.mistake(`expected a name and then its markers, as in: meaning+ \ge`)
  }

  var slot = Slot { name, count }
  for at, word in statement.words[1..] {
    may_be_role = at > 0 and at == statement.words.size - 2
    if word.starts_with(`\`) {
      slot.markers.push_unique(word)
    } else if may_be_role {
      roles = Role.all.map(role => role.name).join(", ")
      slot.role = Role.from_name(word)
        else fail statement.mistake("{word} isn't a marker or a role ({roles})")
    } else {
      fail statement.mistake("{word} isn't a marker")
    }
  }

  slot
}

fn Profile.add(edit self, statement: Statement, ancestors: [SlotId]) {
  id = @slots.size
  parent = ancestors[ancestors.size - 1]
  var slot = Slot { ..parse_slot(statement), ancestors }
  if id == headword {
    if slot.is_group() or slot.count is not :one or slot.role is :homonym | :reference {
      fail statement.mistake(`the first line has to be a single headword, as in: headword \lx`)
    }

    slot.role = :headword
  }

  if not @slots[parent].is_group() {
    fail statement.mistake("this is indented under {@slots[parent].name}, which isn't a group")
  }

  if @slots[parent].children.any(sibling => @slots[sibling].name == slot.name) {
    fail statement.mistake("{@slots[parent].name} already has the name {slot.name}")
  }

  for marker in slot.markers {
    if @starts_entry(marker) { fail statement.mistake("{marker} already starts an entry") }
    @by_marker.get_or_insert(marker, []).push(id)
  }

  @slots[parent].children.push(id)
  @slots.push(slot)
}

pub fn parse(text: Str) -> Profile {
  statements = settings_file.statements(text)
  if statements.is_empty() {
    fail Mistake { line: 1, message: "the profile has no fields" }
  }

  var profile = Profile { slots: [Slot { name: "entry", count: :one }], by_marker: Map() }
  var ancestors: List<SlotId> = [entry], indents = Indents()
  for statement in statements {
    depth = indents.depth_of(statement)
    if depth == ancestors.size { ancestors.push(profile.slots.size - 1) }
    ancestors.truncate(depth + 1)
    profile.add(statement, ancestors)
  }

  for at, slot in profile.slots[1..] {
    if slot.is_group() and slot.children.is_empty() {
      fail statements[at].mistake("{slot.name} needs a marker, or fields indented under it")
    }
  }

  profile
}
