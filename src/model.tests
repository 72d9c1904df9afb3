// A slow model of the search, which tries every tree and every choice of what to call moved.
import ./profile { Profile, SlotId }

// A field, or a group and its first field. The entry is item 0, and is its own parent.
pub data Item { slot: SlotId, parent: Size, field: Size }

pub data Solution {
  items: List<Item>,
  cost: (Int, Int, Int),  // repairs, fields set aside, and needless splits
}

data Tree { items: List<Item>, open: List<Size>, aside: List<Size> = [] }

fn all_trees(layout: Profile, markers: [Text]) -> List<Tree> {
  headword = [Item { slot: 0, parent: 0, field: 0 }, Item { slot: 1, parent: 0, field: 0 }]
  var trees: List<Tree> = [Tree { items: copy headword, open: [0] }]
  for index, marker in markers {
    trees = trees.flat_map(tree => extensions(layout, tree, marker, index + 1))
  }

  trees
}

fn extensions(layout: Profile, tree: Tree, marker: Text, field: Size) -> List<Tree> {
  var trees: List<Tree> = [Tree { ..tree, aside: tree.aside + [field] }]
  for id, slot in layout.slots {
    if not slot.markers.has(marker) { continue }
    for kept in 1..=min(slot.ancestors.size, tree.open.size) {
      if tree.open[..kept].map(at => tree.items[at].slot) != slot.ancestors[..kept] { continue }

      var next = tree, parent = tree.open[kept - 1]
      if kept < slot.ancestors.size { next.open.truncate(kept) }
      for group in slot.ancestors[kept..] {
        next.items.push(Item { slot: group, parent, field })
        parent = next.items.size - 1
        next.open.push(parent)
      }

      next.items.push(Item { slot: id, parent, field })
      if not is_overfull(layout, next.items) { trees.push(next) }
    }
  }

  trees
}

fn is_overfull(layout: Profile, items: [Item]) -> Bool {
  items.any(item => {
    twins = items.count(other => other.slot == item.slot and other.parent == item.parent)
    twins > 1 and layout.slots[item.slot].count is :one | :optional
  })
}

fn missing_count(layout: Profile, items: [Item]) -> Int {
  var count = 0
  for at, group in items {
    for slot in layout.slots[group.slot].children {
      is_there = items.any(item => item.parent == at and item.slot == slot)
      if not is_there and layout.slots[slot].count is :one | :one_or_more { count += 1 }
    }
  }

  count
}

fn is_inside(items: [Item], at: Size, group: Size) -> Bool {
  at != 0 and (items[at].parent == group or is_inside(items, items[at].parent, group))
}

// Whatever isn't moved follows its earlier siblings, in the profile and in the text.
fn is_ordered(items: [Item], moved: [Size]) -> Bool {
  for later in 1..items.size {
    for earlier in 1..later {
      if moved.has(later) or items[earlier].parent != items[later].parent { continue }
      if not moved.has(earlier) and items[earlier].slot > items[later].slot { return false }
      for after in later..items.size {
        if is_inside(items, after, earlier) { return false }
      }
    }
  }

  true
}

// Counts the groups whose first child would have been in order in the twin just before them.
fn split_count(layout: Profile, items: [Item], moved: [Size]) -> Int {
  var count = 0
  for at in 1..items.size {
    if not layout.slots[items[at].slot].markers.is_empty() { continue }
    before = positions(at).last_where(other => {
      is_lifted_out = moved.has(other) and not layout.slots[items[other].slot].markers.is_empty()
      items[other].parent == items[at].parent and not is_lifted_out
    }) else continue

    first = items[at + 1].slot
    repeats = layout.slots[first].count is :any_number | :one_or_more
    fits = positions(at).all(child => {
      is_before = items[child].slot < first or (items[child].slot == first and repeats)
      items[child].parent != before or moved.has(child) or is_before
    })

    if items[before].slot == items[at].slot and fits { count += 1 }
  }

  count
}

// Every item before `end`, apart from the entry.
fn positions(end: Size) -> List<Size> { List.filled_by(end - 1, at => at + 1) }

fn subsets(of: [Size], size: Int) -> List<List<Size>> {
  if size == 0 { return [[]] }
  if size < 0 or size > of.size { return [] }
  subsets(of[1..], size) + subsets(of[1..], size - 1).map(rest => rest + [of[0]])
}

pub fn best_solutions(layout: Profile, markers: [Text]) -> List<Solution> {
  trees = all_trees(layout, markers).map(tree => (tree, missing_count(layout, tree.items)))
  var found = List<Solution>(), repairs = 0
  while found.is_empty() {
    for (tree, missing) in trees {
      for moved in subsets(positions(tree.items.size), repairs - missing - tree.aside.size) {
        if not is_ordered(tree.items, moved) { continue }
        found.push(Solution {
          items: tree.items,
          cost: (repairs, tree.aside.size, split_count(layout, tree.items, moved)),
        })
      }
    }

    repairs += 1
  }

  least = found.map(solution => solution.cost).min() else panic("there's a solution")
  found.filter(solution => solution.cost == least)
}
