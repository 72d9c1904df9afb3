// Traces a ./sweep back from the end of its entry, and keeps the routes that need the fewest
// repairs. The sweep only has lower bounds. The exact count is made here, by the plans of ./gaps.
import ../profile { Profile, SlotId }
import ../reading { Placement }
import ./coarse_states { CoarseStates, StateId, Transitions }
import ./gaps { Plan }
import ./nesting { State }
import ./pricing { Prices, whole_repair }
import ./sweep { Arrival, Layer, Sweep }

// The plans for going on from a coarse state. `contested` has the slots of its open groups that a
// later field may still be put in.
data Stop { plans: List<Plan> = [], contested: List<SlotId> = [] }

// One of those plans, with the slots that it contests.
data Candidate { plan: Plan, contested: List<SlotId> }

// The stops after some field, and the fewest repairs in any of their plans.
data Stops { by_state: Map<StateId, Stop> = Map(), to_come: Size = Size.largest() }

fn Stops.add(edit self, id: StateId, take stop: Stop) {
  for plan in stop.plans { @to_come = min(@to_come, plan.repairs) }
  @by_state[id] = stop
}

// The fewest repairs that an entry needs, and the stops after each field that may lead to so few.
pub type Routes { pub readonly repairs: Size, stops: List<Stops> }

// The slots that are contested in `state`, after the field `at`. It's none if a route that took
// `repairs` to get there can't end with the fewest.
pub fn Routes.contested(
  self,
  states: CoarseStates,
  at: Size,
  state: State,
  repairs: Size,
) -> [SlotId]? {
  if repairs + @stops[at].to_come > @repairs { return none }

  stop = try @stops[at].by_state.get(try states.find(state))
  if stop.plans.all(plan => repairs + plan.repairs_with(states.pools, state.gaps) > @repairs) {
    return none
  }

  stop.contested[..]
}

// For an entry that needs at least `fewest` repairs. It's none if it needs more than the sweep's
// limit.
pub fn cheapest(states: CoarseStates, markers: [Text], swept: Sweep, fewest: Int) -> Routes? {
  // The bound is seldom far too low, and staying close to it leaves few states to go back through.
  ends = swept.layers[markers.size]
  least = try ends.map((id, arrival) => arrival.bound.repairs + states.known[id].closing).min()
  for most in max(least, fewest)..=swept.limit {
    if trace_back(states, markers, swept, most) is some(routes) { return routes }
  }

  none
}

// Goes back from the endings, and keeps the states that may be on a route with at `most` so many
// repairs.
fn trace_back(states: CoarseStates, markers: [Text], swept: Sweep, most: Int) -> Routes? {
  Sweep { layers, prices, .. } = swept
  var kept = Stops {}, stops = List<Stops>()
  for id, Arrival { bound, .. } in layers[markers.size] {
    closing = states.known[id].closing
    if bound.repairs + closing <= most {
      kept.add(id, Stop { plans: [Plan(states.pools, closing)] })
    }
  }

  for at, marker in reverse markers {
    earlier = stops_before(states, kept, states.by_marker[marker], layers[at], prices, most)
    if earlier.by_state.is_empty() { return none }
    stops.push(replace(edit kept, earlier))
  }

  stops.reverse()
  repairs =
    try kept.by_state.value_at(0).plans.map(plan => plan.repairs_with(states.pools, [])).min()
  Routes { repairs, stops }
}

fn stops_before(
  states: CoarseStates,
  later: Stops,
  transitions: Transitions,
  layer: Layer,
  prices: Prices,
  most: Int,
) -> Stops {
  var earlier = Stops {}
  for id, Arrival { bound, cost } in layer {
    if bound.repairs + later.to_come > most { continue }

    candidates = candidates_from(states, id, later, transitions, most - bound.repairs)
      .filter(candidate => {
        bound.with_plan(states.pools, candidate.plan) <= most
          and cost + candidate.plan.cost(states.pools, prices) <= most * whole_repair
      })

    with_no_gaps =
      candidates.map(candidate => candidate.plan.repairs_with(states.pools, [])).min() else continue
    var stop = Stop {}
    for candidate in candidates {
      // No gaps could make it one of the best.
      if candidate.plan.repairs > with_no_gaps { continue }

      gaps.add_plan(edit stop.plans, states.pools, candidate.plan)
      for slot in candidate.contested { stop.contested.push_unique(slot) }
    }

    earlier.add(id, stop)
  }

  earlier
}

// The plans that lead from a state through one field to a later stop, apart from some that take
// more than `spare` repairs.
fn candidates_from(
  states: CoarseStates,
  from: StateId,
  later: Stops,
  transitions: Transitions,
  spare: Int,
) -> List<Candidate> {
  var candidates = List<Candidate>()
  for transition in transitions.from[from] {
    if transition.repairs + later.to_come > spare { continue }
    next = later.by_state.get(transition.to) else continue
    effect = states.effect_of(transition)
    for rest in next.plans {
      if transition.repairs + rest.repairs > spare { continue }
      candidates.push(Candidate {
        plan: rest.placing(states.pools, effect.placement.slot, transition.repairs, effect.gaps),
        contested: contested_before(states.layout, effect.placement, next.contested),
      })
    }
  }

  Stop { plans, contested } = later.by_state.get(from) else return candidates
  for rest in plans {
    if transitions.pools.is_empty() {
      candidates.push(Candidate { plan: rest.setting_aside(), contested })
    }

    for pool in transitions.pools {
      candidates.push(Candidate { plan: rest.moving_back(pool), contested })
    }
  }

  candidates
}

// A field that goes into a new group doesn't compete with any in the group before it.
fn contested_before(layout: Profile, placement: Placement, later: [SlotId]) -> List<SlotId> {
  Placement { slot, new_groups, .. } = placement
  started = layout.slots[slot].ancestors.last_items(new_groups).first() else return later + [slot]
  later.filter(other => not layout.slots[other].ancestors.has(started))
}
