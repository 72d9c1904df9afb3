// Checks on what the search found. They run on every entry, and share no code with the search.
import ./profile { Profile, SlotId }
import ./reading { Node, NodeId, Reading }

// Whether each of an entry's fields is either set aside or in the tree, just once. In the tree it
// has to be where the profile allows, since the output goes by the profile and would skip it.
// `markers` has one for each field, including the headword.
pub fn holds_every_field(layout: Profile, markers: [Text], found: Reading) -> Bool {
  var held = found.repairs.filter(repair => repair.change is :set_aside).map(repair => repair.at)
  var unvisited: List<NodeId> = [reading.root]
  while unvisited.pop() is some(id) {
    node = found.nodes[id]
    slot = layout.slots[node.slot]
    if not has_room_for_children(layout, found, node) { return false }
    unvisited.extend(node.children)
    if slot.is_group() { continue }

    if not slot.markers.has(markers[node.first]) { return false }
    held.push(node.first)
  }

  held.sorted() == List.filled_by(markers.size, at => Size(at))
}

fn has_room_for_children(layout: Profile, found: Reading, group: Node) -> Bool {
  filled = group.children.map(id => found.nodes[id].slot)
  filled.all(slot => {
    layout.slots[group.slot].children.has(slot)
      and (layout.slots[slot].count.repeats or filled.count(other => other == slot) == 1)
  })
}

// Whether the profile allows an entry's markers just as they stand, starting with the headword's.
pub fn fits(layout: Profile, markers: [Text]) -> Bool {
  var possible: List<SlotId> = [profile.headword]  // the slots that the latest field could be in
  for marker in markers[1..] {
    possible = layout.slots_for(marker)
      .filter(next => { possible.any(latest => may_follow(layout, latest, next)) })
  }

  possible.any(latest => may_end(layout, latest, 0))
}

// Two fields in a row stay in some group, where the second is in a later member or a repeat.
fn may_follow(layout: Profile, first: SlotId, second: SlotId) -> Bool {
  for depth, group in layout.slots[first].ancestors {
    if layout.slots[second].ancestors.get(depth) != group { break }

    from = member_at(layout, first, depth)
    to = member_at(layout, second, depth)
    is_next = from < to or (from == to and layout.slots[to].count.repeats)
    if is_next
        and not requires_between(layout, group, from, to)
        and may_end(layout, first, depth + 1)
        and may_start(layout, second, depth + 1) {
      return true
    }
  }

  false
}

// Whether a field can be the first in each of its groups from `depth` inward.
fn may_start(layout: Profile, field: SlotId, depth: Size) -> Bool {
  groups = layout.slots[field].ancestors
  for at in depth..groups.size {
    if requires_between(layout, groups[at], groups[at], member_at(layout, field, at)) {
      return false
    }
  }

  true
}

// Whether it can be the last.
fn may_end(layout: Profile, field: SlotId, depth: Size) -> Bool {
  groups = layout.slots[field].ancestors
  for at in depth..groups.size {
    if requires_between(layout, groups[at], member_at(layout, field, at), layout.slots.size) {
      return false
    }
  }

  true
}

// The member of the field's group at `depth` that is the field, or holds it.
fn member_at(layout: Profile, field: SlotId, depth: Size) -> SlotId {
  layout.slots[field].ancestors.get(depth + 1) else field
}

fn requires_between(layout: Profile, group: SlotId, low: SlotId, high: SlotId) -> Bool {
  layout.slots[group].children.any(id => low < id < high and layout.slots[id].count.is_required)
}
