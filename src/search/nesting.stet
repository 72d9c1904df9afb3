// The ways in which one more field can join a partly nested entry, and what each of them costs.
import ../profile { Profile, SlotId }
import ../reading { Placement }

// Costs compare field by field, so the later ones only break ties.
pub data Strain {
  repairs: Size = 0,
  set_aside: Size = 0,
  splits: Size = 0,  // groups that were started though the one before could have gone on
}

pub Strain is Ordered

pub fn Strain.plus(self, other: Strain) -> Strain {
  Strain {
    repairs: @repairs + other.repairs,
    set_aside: @set_aside + other.set_aside,
    splits: @splits + other.splits,
  }
}

pub data OpenGroup {
  slot: SlotId,
  reached: SlotId,            // the last child that came in order, or at first the group's own slot
  filled: List<SlotId> = [],  // sorted, and without the slots whose count doesn't matter
  // The filled slots that a later field can't take over. A field that was moved can be set aside
  // for the same one repair, but not one that came in order. Nor can one that started the group,
  // since starting it later gives that reading already.
  settled: List<SlotId> = [],
}

// All that the fields so far mean for those to come. The groups are listed from the entry inward.
pub type State {
  pub readonly open: List<OpenGroup>,
  // The slots that a field may be moved back to, sorted. Each is here once for every group that has
  // ended without it since the last one that held it.
  pub readonly gaps: List<SlotId> = [],
}

pub data Step {
  next: State,
  strain: Strain = Strain {},
  placement: Placement? = none,
  // The field takes the place of an earlier one, which is set aside after all.
  replaces: Bool = false,
  // Its repair isn't in `strain`, since that was counted when its group ended without it.
  is_moved_back: Bool = false,
  // How many more fields and groups are missing after it. Moving a field back leaves one fewer.
  missing: Int = 0,
}

pub fn State.after_headword() -> State {
  State {
    open: [
      OpenGroup { slot: profile.entry, reached: profile.headword, filled: [profile.headword] },
    ],
  }
}

fn OpenGroup.is_in_order(self, layout: Profile, child: SlotId) -> Bool {
  child > @reached or (child == @reached and layout.slots[child].count.repeats)
}

fn OpenGroup.next_slot(self, layout: Profile) -> SlotId? {
  try layout.slots[@slot].children.first_where(child => @is_in_order(layout, child))
}

fn OpenGroup.has_room(self, layout: Profile, child: SlotId) -> Bool {
  layout.slots[child].count.repeats or not @filled.has(child)
}

fn OpenGroup.can_take(self, layout: Profile, child: SlotId) -> Bool {
  @has_room(layout, child) or not (layout.slots[child].is_group() or @settled.has(child))
}

fn add_sorted(edit slots: List<SlotId>, slot: SlotId) {
  if not slots.has(slot) {
    slots.insert(slots.partition_point(other => other < slot), slot)
  }
}

fn OpenGroup.lacking(self, layout: Profile) -> List<SlotId> {
  layout.slots[@slot].children.filter(child => {
    layout.slots[child].count.is_required and not @filled.has(child)
  })
}

// What it costs to close every group but the outermost `kept`.
pub fn State.closing_strain(self, layout: Profile, kept: Size = 0) -> Strain {
  Strain { repairs: @open[kept..].sum(group => group.lacking(layout).size) }
}

// A required slot that has been passed will take a repair, whether it's filled late or never.
pub fn State.repairs_owed(self, layout: Profile) -> Size {
  @open.sum(group => group.lacking(layout).count(child => child < group.reached))
}

// Forgets whatever only matters if a later field competes for its slot, outside the `contested`
// ones.
pub fn State.remembering(self, layout: Profile, contested: [SlotId]) -> State {
  var state = self
  for edit group in state.open {
    group.settled.retain(child => contested.has(child))
    group.filled.retain(child => {
      slot = layout.slots[child]
      slot.count.is_required or slot.is_group() or contested.has(child)
    })
  }

  state
}

// Forgets its gaps, and whatever has no bearing on the number of repairs to come.
pub fn State.coarse(self, layout: Profile) -> State {
  var state = @remembering(layout, [])
  state.gaps.clear()
  state
}

// Whether later fields can do all here that they could after another state.
pub fn State.allows_all_of(self, other: State) -> Bool {
  @open == other.open and other.gaps.all(slot => @gap_count(slot) >= other.gap_count(slot))
}

fn State.gap_count(self, slot: SlotId) -> Size { @gaps.count(gap => gap == slot) }

// Lists the steps for a field that could fill any of `slots`, with the most natural first.
//
// A field is only set aside if no open group has room for it. Where it would have been better to
// leave that room to a later field, the later one replaces it. Trying both at once would double the
// number of states with each field. But room in a slot that has gaps, or may come to, doesn't
// count, since a field there would keep later ones from being moved back.
pub fn State.steps(self, layout: Profile, slots: [SlotId]) -> List<Step> {
  var steps = List<Step>()
  for slot in slots {
    for depth, group in layout.slots[slot].ancestors {
      if @open.get(depth)?.slot != group { break }
      steps.append(@steps_from(layout, slot, depth))
    }
  }

  if not steps.any(step => step.takes_spare_room(layout)) {
    steps.push(Step { next: self, strain: Strain { repairs: 1, set_aside: 1 } })
  }

  for slot in slots { steps.append(@steps_back(layout, slot)) }
  steps.sort_by(step => step.preference(layout))
  steps
}

fn Step.takes_spare_room(self, layout: Profile) -> Bool {
  @placement is some(Placement { slot, new_groups: 0, .. })
    and not @replaces
    and not layout.slots[slot].may_have_gaps()
}

// The cheapest comes first, then the one that leaves earlier fields alone, then the one that starts
// the fewest groups, and then the innermost.
fn Step.preference(self, layout: Profile) -> (Strain, Bool, Int, Int) {
  Placement { slot, new_groups, .. } = @placement else return (@strain, false, 0, 0)
  strain = if @is_moved_back { Strain { repairs: 1 } } else { @strain }
  (strain, @replaces, new_groups, -layout.slots[slot].ancestors.size)
}

// The steps that fill one of a slot's gaps, from the earliest on. Those before it stay empty, so
// that the slot's fields are in the order that they were typed.
fn State.steps_back(self, layout: Profile, slot: SlotId) -> List<Step> {
  first = @gaps.find(slot) else return []
  count = @gap_count(slot)
  open_groups = @open.count(group => layout.slots[group.slot].children.has(slot))
  List.filled_by(count, passed => {
    var next = self
    next.gaps.remove_range(first, first + passed + 1)
    groups_back = count - 1 - passed + open_groups
    placement = Placement { slot, new_groups: 0, groups_back }
    Step { next, placement, is_moved_back: true, missing: -1 }
  })
}

// The steps that keep the open group at `depth`, and start any that the field needs inside that.
fn State.steps_from(self, layout: Profile, field: SlotId, depth: Size) -> List<Step> {
  path = layout.slots[field].ancestors[depth + 1..] + [field]
  var start = Step { next: self, placement: Placement { slot: field, new_groups: path.size - 1 } }
  if path.size > 1 and @open.get(depth + 1) is some(before) and before.slot == path[0] {
    if before.is_in_order(layout, path[1]) { start.strain.splits = 1 }
  }

  var steps: List<Step> = [start]
  for below, child in path {
    var longer = List<Step>()
    for step in steps {
      if step.add_in_order(layout, depth + below, child) is some(next) { longer.push(next) }
      if step.add_moved(layout, depth + below, child, below > 0) is some(next) { longer.push(next) }
    }

    steps = longer
  }

  steps
}

fn Step.add_in_order(self, layout: Profile, depth: Size, child: SlotId) -> Step? {
  group = @next.open[depth]
  if not (group.is_in_order(layout, child) and group.can_take(layout, child)) { return none }

  var step = self
  step.close_inside(layout, depth)
  step.next.open[depth].reached = child
  step.add(layout, depth, child, settles: true)
  step
}

fn Step.add_moved(self, layout: Profile, depth: Size, child: SlotId, is_first: Bool) -> Step? {
  group = @next.open[depth]
  if not group.can_take(layout, child) { return none }

  // Calling the child moved only pays if that keeps an earlier slot or an inner group open, or lets
  // a later field replace it.
  if (is_first or layout.slots[child].is_group()) and group.next_slot(layout) == child {
    return none
  }

  var step = self
  step.strain.repairs += 1

  // A field can be lifted out of the middle of a group, but two groups never interleave.
  if layout.slots[child].is_group() { step.close_inside(layout, depth) }
  step.add(layout, depth, child, settles: is_first)
  step
}

fn Step.close_inside(edit self, layout: Profile, depth: Size) {
  closing = @next.closing_strain(layout, depth + 1)
  @strain = @strain.plus(closing)
  @missing += closing.repairs
  for group in @next.open.split_off(depth + 1) {
    for slot in group.lacking(layout) {
      if layout.slots[slot].may_have_gaps() { @next.gaps.push(slot) }
    }
  }

  @next.gaps.sort()
}

fn Step.add(edit self, layout: Profile, depth: Size, child: SlotId, settles: Bool) {
  slot = layout.slots[child]
  edit group = @next.open[depth]
  if not group.has_room(layout, child) {
    @replaces = true
    @strain.set_aside += 1
  }

  if slot.count is not :any_number { add_sorted(edit group.filled, child) }
  if settles and not slot.count.repeats { add_sorted(edit group.settled, child) }
  if slot.is_group() { @next.open.push(OpenGroup { slot: child, reached: child }) }
  @next.gaps.retain(gap => gap != child)
}
