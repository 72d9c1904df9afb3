// The outline that a person has recorded for a reading, and how to tell whether a reading has it.
import ./profile { Profile, SlotId }
import ./quoting { Quote }
import ./reading { Placement, Reading }

// A field and its value, or a group. It's in the latest group above it that has its parent's slot.
pub data Row { slot: SlotId, value: Quote? }

// `parent` is a position among the groups that have its parent's slot.
data Item { parent: Size, value: Quote? }

// Every reading keeps each slot's fields and groups in the order that they were typed. So from the
// end of an entry back, a field can only be the last item of its slot that hasn't been matched.
pub type Outline { pub readonly rows: List<Row>, items_by_slot: List<List<Item>> }

// How many of each slot's items haven't been matched.
pub data Unmatched { counts: List<Size> }

pub fn Outline.new(layout: Profile, rows: [Row]) -> Outline {
  var items_by_slot = List.filled(layout.slots.size, List<Item>())
  items_by_slot[profile.entry].push(Item { parent: 0, value: none })
  for row in rows {
    parent = items_by_slot[parent_of(layout, row.slot)].size - 1
    items_by_slot[row.slot].push(Item { parent, value: row.value })
  }

  Outline { rows, items_by_slot }
}

fn parent_of(layout: Profile, slot: SlotId) -> SlotId {
  layout.slots[slot].ancestors.last() else panic("only the entry has no parent")
}

// Whether it's the outline of this reading. `quotes` has those that mean each of the entry's
// fields.
pub fn Outline.describes(self, layout: Profile, found: Reading, quotes: [List<Quote>]) -> Bool {
  nodes = found.outline()
  if nodes.size != @rows.size { return false }

  for at, row in @rows {
    node = nodes[at]
    has_value = if row.value is some(value) {
      quotes[node.first].has(value)
    } else {
      layout.slots[node.slot].is_group()
    }

    if node.slot != row.slot or not has_value { return false }
  }

  true
}

pub fn Outline.whole(self) -> Unmatched {
  Unmatched { counts: @items_by_slot.map(items => items.size) }
}

pub fn Unmatched.is_only_headword(self) -> Bool {
  @counts[profile.headword] == 1 and @counts[profile.headword + 1..].all(count => count == 0)
}

// Matches a field, and any groups that it starts. It's none if the outline doesn't have them there.
pub fn Outline.matching(
  self,
  layout: Profile,
  unmatched: Unmatched,
  placement: Placement,
  quotes: [Quote],
) -> Unmatched? {
  Placement { slot, new_groups, groups_back } = placement
  field = try @last_unmatched(unmatched, slot)
  if not quotes.has(try field.value) { return none }
  if field.parent != unmatched.counts[parent_of(layout, slot)] - 1 - groups_back { return none }

  var left = unmatched
  left.counts[slot] -= 1
  for _, group in reverse layout.slots[slot].ancestors.last_items(new_groups) {
    started = try @last_unmatched(left, group)
    if started.parent != left.counts[parent_of(layout, group)] - 1 { return none }
    left.counts[group] -= 1

    // No earlier field can be in a group that starts here.
    for member in layout.slots[group].children {
      if @last_unmatched(left, member)?.parent == left.counts[group] { return none }
    }
  }

  left
}

fn Outline.last_unmatched(self, unmatched: Unmatched, slot: SlotId) -> read Item? {
  @items_by_slot[slot][..unmatched.counts[slot]].last()
}
