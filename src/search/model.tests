// A slow model of the search. It tries every tree and every choice of what to call moved, first
// with no repairs, then with one, and so on.
import ../profile { Profile, SlotId }
import ../reading { Repair }

// A field, or a group and its first field. The entry is item 0, and is its own parent.
pub data Item { slot: SlotId, parent: Size, field: Size }

pub data Solution {
  items: List<Item>,
  repairs: List<Repair>,
  cost: (Int, Int, Int),    // repairs, fields set aside, and needless splits
  blame: (Int, List<Int>),  // groups moved, and how early each moved item is, from the last back
}

// `open` and `moved` are positions in `items`.
data Tree {
  items: List<Item>,
  open: List<Size>,
  moved: List<Size> = [],
  repairs: List<Repair> = [],
}

// All the solutions that need the fewest repairs, however they'd rank after that. It gives up
// if it would have to keep more than `max_trees` at once.
pub fn with_fewest_repairs(layout: Profile, markers: [Text], max_trees: Int) -> List<Solution>? {
  var budget = 0
  loop {
    trees = try trees_within(layout, markers, budget, max_trees)
    if not trees.is_empty() { return trees.map(tree => tree.solution(layout)) }
    budget += 1
  }
}

// The number of repairs never falls, so a tree is dropped as soon as it has too many.
fn trees_within(layout: Profile, markers: [Text], budget: Int, max_trees: Int) -> List<Tree>? {
  headword = [Item { slot: 0, parent: 0, field: 0 }, Item { slot: 1, parent: 0, field: 0 }]
  var trees: List<Tree> = [Tree { items: copy headword, open: [0] }]
  for index, marker in markers {
    // Each unknown marker that's still to come will take one.
    left = budget - markers[index + 1..].count(later => fields_marked(layout, later).is_empty())
    trees = trees.flat_map(tree => tree.extensions(layout, marker, index + 1, left))
    if trees.size > max_trees { return none }
  }

  trees.map(tree => tree.closed(layout, 0)).filter(tree => tree.repairs.size <= budget)
}

fn fields_marked(layout: Profile, marker: Text) -> List<SlotId> {
  positions(layout.slots.size).filter(id => layout.slots[id].markers.has(marker))
}

fn Tree.extensions(self, layout: Profile, marker: Text, field: Size, budget: Int) -> List<Tree> {
  var trees = List<Tree>()
  if @repairs.size < budget {
    trees.push(Tree { ..self, repairs: @repairs + [Repair { at: field, change: :set_aside }] })
  }

  for id in fields_marked(layout, marker) {
    groups = layout.slots[id].ancestors
    for kept in 1..=min(groups.size, @open.size) {
      if @items[@open[kept - 1]].slot != groups[kept - 1] { continue }

      var grown: List<Tree> = [if kept < groups.size { @closed(layout, kept) } else { self }]
      for slot in groups[kept..] + [id] {
        grown = grown.flat_map(tree => tree.with_item(layout, slot, field, budget))
      }

      trees.append(grown)
    }

    for group in positions(@items.size) {
      if not @may_move_back(layout, id, group) { continue }
      tree = @with_moved_back(id, group, field)
      if tree.repairs.size <= budget { trees.push(tree) }
    }
  }

  trees
}

// The group has ended, requires the field and has none, and no later group holds one.
fn Tree.may_move_back(self, layout: Profile, slot: SlotId, group: Size) -> Bool {
  layout.slots[@items[group].slot].children.has(slot)
    and layout.slots[slot].count is :one | :one_or_more
    and not @items.any(item => item.slot == slot and item.parent >= group)
    and @has_ended(group)
}

// Another group has started, or a field of a group around it has come and wasn't moved.
fn Tree.has_ended(self, group: Size) -> Bool {
  depth = @open.find(group) else return true
  positions(@items.size).any(at => {
    at > group and @open[..depth].has(@items[at].parent) and not @moved.has(at)
  })
}

// This leaves the open groups as they are.
fn Tree.with_moved_back(self, slot: SlotId, group: Size, field: Size) -> Tree {
  missing = Repair { at: @items[group].field, change: :missing(slot) }
  Tree {
    items: @items + [Item { slot, parent: group, field }],
    open: @open,
    moved: @moved + [@items.size],
    repairs: @repairs.filter(repair => repair != missing)
      + [Repair { at: field, change: :moved(slot) }],
  }
}

// Ends every open group but the outermost `kept`, and notes what they lack.
fn Tree.closed(self, layout: Profile, kept: Size) -> Tree {
  var tree = self
  for group in tree.open.split_off(kept) {
    for slot in layout.slots[@items[group].slot].children {
      if layout.slots[slot].count is :one | :one_or_more and not @has_child(group, slot) {
        tree.repairs.push(Repair { at: @items[group].field, change: :missing(slot) })
      }
    }
  }

  tree
}

fn Tree.has_child(self, group: Size, slot: SlotId) -> Bool {
  @items.any(item => item.parent == group and item.slot == slot)
}

// The trees in which the new item stays where it was typed, or is moved.
fn Tree.with_item(self, layout: Profile, slot: SlotId, field: Size, budget: Int) -> List<Tree> {
  parent = @open[layout.slots[slot].ancestors.size - 1]
  if layout.slots[slot].count is :one | :optional and @has_child(parent, slot) { return [] }

  var trees = List<Tree>()
  for is_moved in [false, true] {
    if @repairs.size + (if is_moved { 1 } else { 0 }) > budget { continue }

    var tree = self
    tree.items.push(Item { slot, parent, field })
    if layout.slots[slot].markers.is_empty() { tree.open.push(@items.size) }
    if is_moved {
      tree.moved.push(@items.size)
      tree.repairs.push(Repair { at: field, change: :moved(slot) })
    }

    if tree.is_still_ordered() { trees.push(tree) }
  }

  trees
}

// Whatever isn't moved follows its earlier siblings, in the profile and in the text. That held
// before the last item was added.
fn Tree.is_still_ordered(self) -> Bool {
  last = @items.size - 1
  for at in 1..last {
    is_passed = @items[at].parent == @items[last].parent and @items[at].slot > @items[last].slot
    if is_passed and not @moved.has(at) and not @moved.has(last) { return false }
  }

  // The last item makes each of its groups longer, so none can have a sibling in order after it.
  var group = @items[last].parent
  while group != 0 {
    for later in group + 1..last {
      if @items[later].parent == @items[group].parent and not @moved.has(later) { return false }
    }

    group = @items[group].parent
  }

  true
}

fn Tree.solution(self, layout: Profile) -> Solution {
  set_aside = @repairs.count(repair => repair.change is :set_aside)
  cost = (Int(@repairs.size), Int(set_aside), split_count(layout, @items, @moved))
  groups_moved = @moved.count(at => layout.slots[@items[at].slot].markers.is_empty())
  blame = (Int(groups_moved), @moved.reversed().map(at => -at))
  Solution { items: @items, repairs: @repairs, cost, blame }
}

// If a tree can be mended in several ways, a field is blamed before a group, and a later line
// before an earlier one.
pub fn repairs_for(solutions: [Solution], items: [Item]) -> List<Repair> {
  solutions.filter(solution => solution.items == items).min_by(solution => solution.blame)?.repairs
    else panic("some solution has this tree")
}

// Counts the groups whose first child would have been in order in the twin just before them.
fn split_count(layout: Profile, items: [Item], moved: [Size]) -> Int {
  var count = 0
  for at in 1..items.size {
    if not layout.slots[items[at].slot].markers.is_empty() { continue }
    before = positions(at).last_where(other => {
      is_lifted_out = moved.has(other) and not layout.slots[items[other].slot].markers.is_empty()
      items[other].parent == items[at].parent and not is_lifted_out
    }) else continue

    first = items[at + 1].slot
    repeats = layout.slots[first].count is :any_number | :one_or_more
    fits = positions(at).all(child => {
      is_before = items[child].slot < first or (items[child].slot == first and repeats)
      items[child].parent != before or moved.has(child) or is_before
    })

    if items[before].slot == items[at].slot and fits { count += 1 }
  }

  count
}

// Every item before `end`, apart from the entry.
fn positions(end: Size) -> List<Size> { List.filled_by(end - 1, at => at + 1) }
