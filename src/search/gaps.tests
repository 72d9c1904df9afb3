import random

// The fields of the first three groups are one pool.
const profile_text = "w \\lx\na*\n f \\x\nb*\n f \\x\nc*\n f \\x\nd*\n f \\y"
const slots: List<SlotId> = [3, 5, 7, 9]

// What a line does. One that's late has the marker of its slot, and may go wherever that does.
type Event = leaves_gap(SlotId) | placed(SlotId) | late(SlotId)

fn random_slot(edit rng: random.Rng) -> SlotId { slots[rng.below(slots.size)] }

fn random_events(edit rng: random.Rng) -> List<Event> {
  List.filled_by(rng.below(9), _ => {
    slot = random_slot(edit rng)
    [Event.leaves_gap(slot), :placed(slot), :late(slot), :late(slot)][rng.below(4)]
  })
}

fn plan_for(pools: Pools, events: [Event], repairs: Size) -> Plan {
  var plan = Plan(pools, repairs)
  for _, event in reverse events {
    plan = match event {
      :leaves_gap(slot) => plan.placing(pools, profile.headword, 0, [slot])
      :placed(slot) => plan.placing(pools, slot, 0, [])
      :late(slot) => plan.moving_back(pools.of([slot])[0])
    }
  }

  plan
}

// Tries every gap for every late line.
fn fewest_set_aside(layout: Profile, events: [Event], gaps: [SlotId]) -> Int {
  event = events.first() else return 0
  match event {
    :leaves_gap(slot) => fewest_set_aside(layout, events[1..], gaps + [slot])
    :placed(slot) => fewest_set_aside(layout, events[1..], gaps.filter(gap => gap != slot))
    :late(slot) => {
      var fewest = 1 + fewest_set_aside(layout, events[1..], gaps)
      for at, gap in gaps {
        if layout.slots[gap].markers != layout.slots[slot].markers { continue }
        fewest = min(fewest, fewest_set_aside(layout, events[1..], gaps[..at] + gaps[at + 1..]))
      }

      fewest
    }
  }
}

test "a plan shares out its gaps as well as trying every way does" (seed: u32) {
  var rng = random.new(seed)
  layout = profile.parse(profile_text)
  pools = Pools(layout)
  for _ in 0..20 {
    events = random_events(edit rng)
    gaps = List.filled_by(rng.below(5), _ => random_slot(edit rng))
    expect plan_for(pools, events, 0).repairs_with(pools, gaps)
      == fewest_set_aside(layout, events, gaps)
  }
}

test "dropping plans never costs a repair, whatever gaps there are" (seed: u32) {
  var rng = random.new(seed), kept = List<Plan>()
  pools = Pools(profile.parse(profile_text))
  all = List.filled_by(6, _ => plan_for(pools, random_events(edit rng), rng.below(3)))
  for plan in all { add_plan(edit kept, pools, plan) }
  for _ in 0..20 {
    gaps = List.filled_by(rng.below(7), _ => random_slot(edit rng))
    expect kept.map(plan => plan.repairs_with(pools, gaps)).min()
      == all.map(plan => plan.repairs_with(pools, gaps)).min()
  }
}

test "a plan and the gaps before it never cost more than their repairs" (seed: u32) {
  var rng = random.new(seed)
  layout = profile.parse(profile_text)
  (pools, prices) = (Pools(layout), Prices.halves(layout))
  plan = plan_for(pools, random_events(edit rng), rng.below(3))
  gaps = List.filled_by(rng.below(7), _ => random_slot(edit rng))
  expect prices.of_repairs(gaps.size, gaps) + plan.cost(pools, prices)
    <= (gaps.size + plan.repairs_with(pools, gaps)) * whole_repair
}
