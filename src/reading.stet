// A reading is one way to nest an entry's fields. This module builds its tree and lists the repairs
// that it needs. Fields are named by their position in the entry, and the headword is at 0.
import ./profile { Profile, SlotId }

// Where a field goes. It starts the innermost `new_groups` of the groups around its slot, and joins
// the latest of each of the others. If it's moved back, it may first pass `groups_back` of its own.
pub data Placement { slot: SlotId, new_groups: Size, groups_back: Size = 0 }

pub type NodeId = Size
pub const root: NodeId = 0

// A field, or a group and its `first` field. Nodes and their children are in source order.
pub data Node { slot: SlotId, first: Size, children: List<NodeId> = [] }

pub type Change = missing(SlotId) | moved(SlotId) | set_aside

// `at` is the field, or the first field of the group that was moved or lacks something.
pub data Repair { at: Size, change: Change }

pub data Reading { nodes: List<Node>, repairs: List<Repair> }

// A field that has no placement is set aside.
pub fn Reading.new(layout: Profile, placements: [Placement?]) -> Reading {
  nodes = build_tree(layout, placements)
  moved = out_of_order(layout, nodes)
  var repairs = List<Repair>()
  for group in nodes {
    for slot in missing_slots(layout, nodes, group) {
      repairs.push(Repair { at: group.first, change: :missing(slot) })
    }

    for id in group.children.filter(child => moved.has(child)) {
      repairs.push(Repair { at: nodes[id].first, change: :moved(nodes[id].slot) })
    }
  }

  for at, placement in placements {
    if placement is none { repairs.push(Repair { at, change: :set_aside }) }
  }

  repairs.sort_by(repair => repair.at)
  Reading { nodes, repairs }
}

// Every node but the root, with each group just before its members, and those in the profile's
// order.
pub fn Reading.outline(self, group: NodeId = root) -> List<Node> {
  @nodes[group].children
    .sorted_by(id => @nodes[id].slot)
    .flat_map(id => [@nodes[id]] + @outline(id))
}

fn build_tree(layout: Profile, placements: [Placement?]) -> List<Node> {
  var nodes: List<Node> = [Node { slot: profile.entry, first: 0 }]
  var groups = List.filled(layout.slots.size, List<NodeId>())  // those that each slot has so far
  groups[profile.entry].push(root)
  for at, placement in placements {
    Placement { slot, new_groups, groups_back } = placement else continue
    ancestors = layout.slots[slot].ancestors
    joined = ancestors[ancestors.size - 1 - new_groups]
    var parent = groups[joined][groups[joined].size - 1 - groups_back]
    for group in ancestors.last_items(new_groups) {
      parent = add_child(edit nodes, parent, group, at)
      groups[group].push(parent)
    }

    _ = add_child(edit nodes, parent, slot, at)
  }

  nodes
}

fn add_child(edit nodes: List<Node>, parent: NodeId, slot: SlotId, at: Size) -> NodeId {
  id = nodes.size
  nodes.push(Node { slot, first: at })
  nodes[parent].children.push(id)
  id
}

fn missing_slots(layout: Profile, nodes: [Node], group: Node) -> List<SlotId> {
  layout.slots[group.slot].children.filter(slot => {
    layout.slots[slot].count.is_required and not group.children.any(id => nodes[id].slot == slot)
  })
}

// The fewest fields and groups that have to move for the tree to be in order.
fn out_of_order(layout: Profile, nodes: [Node]) -> Set<NodeId> {
  best = orderings(nodes, movable_back(layout, nodes), root).min_by(one => one.blame(nodes))
    else panic("only a field that may be moved back is in a group that has ended")
  Set.of(best.moved)
}

// The required fields that were typed before any other of their slot, in their group or a later
// one.
fn movable_back(layout: Profile, nodes: [Node]) -> Set<NodeId> {
  var found = Set<NodeId>(), earliest = List.filled(layout.slots.size, nodes.size)
  for _, group in reverse nodes {
    for id in group.children {
      slot = nodes[id].slot
      if layout.slots[slot].may_have_gaps() and id < earliest[slot] {
        earliest[slot] = id
        found.add(id)
      }
    }
  }

  found
}

// One way to put a group in order, as far as some child. `reached` is the slot of the last child
// that stays, and `end` is the group's last field, apart from any that are moved back into it.
data Ordering { reached: SlotId, end: Size, moved: List<NodeId> = [] }

// Of two that move as many, this prefers to blame a field and not a whole group, and then to blame
// the later line.
fn Ordering.blame(self, nodes: [Node]) -> (Int, Int, List<Int>) {
  groups = @moved.count(id => not nodes[id].children.is_empty())
  (@moved.size, groups, @moved.map(id => -id).sorted())
}

// The best ways to put all that's in a node in order, wherever that makes it end. An earlier end
// may take more moves here and save some outside, since whatever was typed in the middle of a
// sibling has to be a field, and has to move.
fn orderings(nodes: [Node], movable: Set<NodeId>, group: NodeId) -> List<Ordering> {
  var found: List<Ordering> = [Ordering { reached: nodes[group].slot, end: nodes[group].first }]
  for id in nodes[group].children {
    child = nodes[id]
    var longer = List<Ordering>()
    for inside in orderings(nodes, movable, id) {
      for before in found {
        follows = child.first >= before.end
        if not follows and not child.children.is_empty() { continue }

        moved = before.moved + inside.moved
        if follows and child.slot >= before.reached {
          keep_best(edit longer, nodes, Ordering { reached: child.slot, end: inside.end, moved })
        }

        end = if movable.has(id) { before.end } else { max(before.end, inside.end) }
        keep_best(edit longer, nodes, Ordering {
          reached: before.reached,
          end,
          moved: moved + [id],
        })
      }
    }

    found = longer
  }

  found
}

fn keep_best(edit kept: List<Ordering>, nodes: [Node], take new: Ordering) {
  edit same = kept.first_where(other => other.reached == new.reached and other.end == new.end)
    else return kept.push(new)
  if new.moved.size <= same.moved.size and new.blame(nodes) < same.blame(nodes) { same = new }
}
