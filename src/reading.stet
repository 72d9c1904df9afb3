// A reading is one way to nest an entry's fields. This module builds its tree and lists the repairs
// that it needs. Fields are named by their position in the entry, and the headword is at 0.
import ./profile { Profile, SlotId }

// Where a field goes. It starts the innermost `new_groups` of the groups around its slot, and joins
// the latest of each of the others.
pub data Placement { slot: SlotId, new_groups: Size }

pub type NodeId = Size
pub const root: NodeId = 0

// A field, or a group that runs from its `first` field to its `last`. Children are in source order.
pub data Node { slot: SlotId, first: Size, last: Size, children: List<NodeId> = [] }

pub type Change = missing(SlotId) | moved(SlotId) | set_aside

// `at` is the field, or the first field of the group that was moved or lacks something.
pub data Repair { at: Size, change: Change }

pub data Reading { nodes: List<Node>, repairs: List<Repair> }

// A field that has no placement is set aside.
pub fn Reading.new(layout: Profile, placements: [Placement?]) -> Reading {
  require joins_only_open_groups(layout, placements)

  nodes = build_tree(layout, placements)
  var repairs = List<Repair>()
  for group in nodes {
    for slot in missing_slots(layout, nodes, group) {
      repairs.push(Repair { at: group.first, change: :missing(slot) })
    }

    for id in out_of_order(nodes, group) {
      repairs.push(Repair { at: nodes[id].first, change: :moved(nodes[id].slot) })
    }
  }

  for at, placement in placements {
    if placement is none { repairs.push(Repair { at, change: :set_aside }) }
  }

  repairs.sort_by(repair => repair.at)
  Reading { nodes, repairs }
}

fn joins_only_open_groups(layout: Profile, placements: [Placement?]) -> Bool {
  var open: List<SlotId> = [profile.entry]
  for placement in placements {
    Placement { slot, new_groups } = placement else continue
    ancestors = layout.slots[slot].ancestors
    joined = ancestors.size - new_groups
    if joined < 1 or open.first_items(joined) != ancestors[..joined] { return false }
    if new_groups > 0 { open = ancestors }
  }

  true
}

fn build_tree(layout: Profile, placements: [Placement?]) -> List<Node> {
  var nodes: List<Node> = [Node { slot: profile.entry, first: 0, last: 0 }]
  var latest: List<NodeId> = [root]  // the latest group at each depth
  for at, placement in placements {
    Placement { slot, new_groups } = placement else continue
    ancestors = layout.slots[slot].ancestors
    if new_groups > 0 { latest.truncate(ancestors.size - new_groups) }
    for group in ancestors.last_items(new_groups) {
      latest.push(add_child(edit nodes, latest[latest.size - 1], group, at))
    }

    _ = add_child(edit nodes, latest[ancestors.size - 1], slot, at)
    for group in latest[..ancestors.size] { nodes[group].last = at }
  }

  nodes
}

fn add_child(edit nodes: List<Node>, parent: NodeId, slot: SlotId, at: Size) -> NodeId {
  id = nodes.size
  nodes.push(Node { slot, first: at, last: at })
  nodes[parent].children.push(id)
  id
}

fn missing_slots(layout: Profile, nodes: [Node], group: Node) -> List<SlotId> {
  layout.slots[group.slot].children.filter(slot => {
    layout.slots[slot].count.is_required and not group.children.any(id => nodes[id].slot == slot)
  })
}

// Some of a group's children that follow the profile's order, and the last of them.
data Run { length: Size, groups: Size, end: NodeId }

// Of two runs that are as long, this prefers to blame a field and not a whole group, and then to
// blame the later line.
fn Run.merit(self) -> (Int, Int, Int) { (@length, @groups, -@end) }

// The fewest children that have to move for the group to be in order. A field that was typed in the
// middle of one of its siblings always has to.
fn out_of_order(nodes: [Node], group: Node) -> List<NodeId> {
  var best_by_last_slot = Map<SlotId, Run>(), kept_before = Map<NodeId, NodeId>(), covered = -1
  for id in group.children {
    child = nodes[id]
    if child.first < covered { continue }
    covered = child.last

    var run = Run { length: 1, groups: if child.children.is_empty() { 0 } else { 1 }, end: id }
    if best_run(best_by_last_slot, child.slot) is some(earlier) {
      run.length += earlier.length
      run.groups += earlier.groups
      kept_before[id] = earlier.end
    }

    best_by_last_slot[child.slot] = run
  }

  var kept = Set<NodeId>(), next = best_by_last_slot.values().max_by(run => run.merit())?.end
  while next is some(id) {
    kept.add(id)
    next = kept_before.get(id)
  }

  group.children.filter(id => not kept.has(id))
}

fn best_run(by_last_slot: Map<SlotId, Run>, up_to: SlotId) -> Run? {
  by_last_slot.filter((slot, _) => slot <= up_to).values().max_by(run => run.merit())
}
