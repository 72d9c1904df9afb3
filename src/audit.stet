// Checks on what the search found. They run on every entry, and share no code with the search.
import ./profile { Profile }
import ./reading { Node, NodeId, Reading }

// Whether each of an entry's fields is either set aside or in the tree, just once. In the tree it
// has to be where the profile allows, since the output goes by the profile and would skip it.
// `markers` has one for each field, including the headword.
pub fn holds_every_field(layout: Profile, markers: [Text], found: Reading) -> Bool {
  var held = found.repairs.filter(repair => repair.change is :set_aside).map(repair => repair.at)
  var unvisited: List<NodeId> = [reading.root]
  while unvisited.pop() is some(id) {
    node = found.nodes[id]
    slot = layout.slots[node.slot]
    if not has_room_for_children(layout, found, node) { return false }
    unvisited.extend(node.children)
    if slot.is_group() { continue }

    if not slot.markers.has(markers[node.first]) { return false }
    held.push(node.first)
  }

  held.sorted() == List.filled_by(markers.size, at => Size(at))
}

fn has_room_for_children(layout: Profile, found: Reading, group: Node) -> Bool {
  filled = group.children.map(id => found.nodes[id].slot)
  filled.all(slot => {
    layout.slots[group.slot].children.has(slot)
      and (layout.slots[slot].count.repeats or filled.count(other => other == slot) == 1)
  })
}
