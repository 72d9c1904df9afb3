// Counts the repairs on routes that move fields back, without a state for each set of gaps.
//
// A gap is a required field that a group ended without, and is named by its slot. It has cost one
// repair, and it saves at most one, since a field that's moved back could be set aside instead.
import ../profile { Profile, SlotId }
import ./pricing { Prices, whole_repair }

// A Bound tells this many kinds of gap apart. Pools that share a kind only make it looser.
const kinds = 4

// Slots that may have gaps and have the same markers, as a run of places among all such slots.
pub type Pool { start: Size, end: Size, kind: Size, first_slot: SlotId }

pub type Pools { all: List<Pool> = [], places: Map<SlotId, (Pool, Size)> = Map() }

pub fn Pools.new(layout: Profile) -> Pools {
  var pools = Pools {}
  slots = List
    .filled_by(layout.slots.size, id => SlotId(id))
    .filter(id => layout.slots[id].may_have_gaps())
  for _, members in slots.group_by(id => layout.slots[id].markers.sorted()) {
    pool = Pool {
      start: pools.places.size,
      end: pools.places.size + members.size,
      kind: pools.all.size % kinds,
      first_slot: members[0],
    }

    pools.all.push(pool)
    for at, slot in members { pools.places[slot] = (pool, pool.start + at) }
  }

  pools
}

// The pools that a field could be moved back to, if it could fill these slots.
pub fn Pools.of(self, slots: [SlotId]) -> List<Pool> {
  Set.of(slots.filter_map(slot => @places.get(slot)?.0)).keys()
}

// A way to place the fields that are still to come. Plans are made from the end of an entry back.
//
// Its `late` fields are moved back to gaps that the earlier fields have to leave, or else are set
// aside. Each is only given a pool, since giving it a slot would multiply the plans. A field can't
// pass one that's in its slot, so each slot can take just the first few of its pool's late fields,
// and `takes` says how many.
pub type Plan {
  pub readonly repairs: Size,  // apart from any for the late fields
  late: Size = 0,
  takes: List<Size>,
}

// For when there are no more fields.
pub fn Plan.new(pools: Pools, repairs: Size) -> Plan {
  Plan { repairs, takes: List.filled(pools.places.size, Size(0)) }
}

// The plan for one field more, which is set aside.
pub fn Plan.setting_aside(self) -> Plan { Plan { ..self, repairs: @repairs + 1 } }

// The same, if it's moved back.
pub fn Plan.moving_back(self, pool: Pool) -> Plan {
  var plan = Plan { ..self, late: @late + 1 }
  for edit count in plan.takes[pool.start..pool.end] { count += 1 }
  plan
}

// The same, if it's put in `slot`, which takes `repairs` and leaves `gaps`.
pub fn Plan.placing(self, pools: Pools, slot: SlotId, repairs: Size, gaps: [SlotId]) -> Plan {
  var plan = Plan { ..self, repairs: @repairs + repairs }
  if @late == 0 { return plan }

  for gap in gaps { plan.fill(pools, gap) }
  if pools.places.get(slot) is some((pool, place)) {
    before = plan.late_in(pool)
    plan.takes[place] = 0
    set_aside = before - plan.late_in(pool)
    plan.late -= set_aside
    plan.repairs += set_aside
  }

  plan
}

fn Plan.late_in(self, pool: Pool) -> Size {
  @takes[pool.start..pool.end].max() else panic("a pool has a slot")
}

// Gives a gap to the last field that could take it, since the ones before have at least its
// choices.
fn Plan.fill(edit self, pools: Pools, gap: SlotId) {
  (pool, place) = pools.places[gap]
  last = @takes[place]
  if last == 0 { return }

  @late -= 1
  for edit count in @takes[pool.start..pool.end] {
    if count >= last { count -= 1 }
  }
}

// All the repairs that it takes, if the earlier fields left these gaps.
pub fn Plan.repairs_with(self, pools: Pools, gaps: [SlotId]) -> Size {
  if @late == 0 { return @repairs }

  var plan = self
  for gap in gaps { plan.fill(pools, gap) }
  plan.repairs + plan.late
}

// The least that it can cost, where each late field shares a repair with some earlier gap.
pub fn Plan.cost(self, pools: Pools, prices: Prices) -> Int {
  if @late == 0 { return @repairs * whole_repair }
  @repairs * whole_repair
    + pools.all.sum(pool => @late_in(pool) * prices.of_stray([pool.first_slot]))
}

// Whether it's sure to take no more repairs than another plan, whatever gaps there are.
fn Plan.is_as_good_as(self, pools: Pools, other: Plan) -> Bool {
  if @repairs + @late <= other.repairs { return true }
  if @repairs > other.repairs or @repairs + @late > other.repairs + other.late { return false }

  // Setting aside this many of a pool's last fields leaves no more of them than the other plan has,
  // and no more that any slot can't take.
  set_aside = pools.all.sum(pool => {
    surplus = @late_in(pool) - other.late_in(pool)
    var most = max(surplus, 0)
    for place in pool.start..pool.end {
      most = max(most, surplus + other.takes[place] - @takes[place])
    }

    most
  })

  @repairs + set_aside <= other.repairs
}

// Keeps just the plans that may be better than each of the others.
pub fn add_plan(edit plans: List<Plan>, pools: Pools, take plan: Plan) {
  if plans.any(other => other.is_as_good_as(pools, plan)) { return }
  plans.retain(other => not plan.is_as_good_as(pools, other))
  plans.push(plan)
}

// The repairs that a transition takes, or the fewest that any route to some state does. Besides all
// of them, it counts them without those for gaps that are still open, and without those for each
// kind of gap. A route can only have as many gaps as it has repairs above those counts.
pub type Bound { pub readonly repairs: u32, without_gaps: u32, without_kind: [u32; kinds] }

pub fn Bound.new(pools: Pools, repairs: Size, gaps: [SlotId] = []) -> Bound {
  var without_kind = [u32(repairs); kinds]
  for gap in gaps { without_kind[pools.places[gap].0.kind] -= 1 }
  Bound { repairs: u32(repairs), without_gaps: u32(repairs - gaps.size), without_kind }
}

pub fn Bound.plus(self, other: Bound) -> Bound {
  var sum = self
  sum.repairs += other.repairs
  sum.without_gaps += other.without_gaps
  for kind, edit count in sum.without_kind { count += other.without_kind[kind] }
  sum
}

// Makes it hold for some other routes too.
pub fn Bound.include(edit self, other: Bound) {
  @repairs = min(@repairs, other.repairs)
  @without_gaps = min(@without_gaps, other.without_gaps)
  for kind, edit count in @without_kind { count = min(count, other.without_kind[kind]) }
}

// After a field that's moved back to one of a pool's gaps, or is set aside if there's none.
pub fn Bound.moving_back(self, pool: Pool) -> Bound {
  var next = self
  next.without_gaps += 1
  next.without_kind[pool.kind] += 1
  for edit count in next.without_kind { count = max(count, next.without_gaps) }
  next.repairs = max(next.repairs, next.without_kind[pool.kind])
  next
}

// The least that a whole entry can take, if one of these routes goes on by a plan.
pub fn Bound.with_plan(self, pools: Pools, plan: Plan) -> Int {
  var least = max(Int(@repairs), @without_gaps + plan.late)
  if plan.late > 0 {
    for pool in pools.all {
      least = max(least, @without_kind[pool.kind] + plan.late_in(pool))
    }
  }

  least + plan.repairs
}
