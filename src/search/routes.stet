// Narrows the search down to the routes through an entry that need the fewest repairs.
//
// The ./coarse_states forget their gaps. So going forward only gives a lower bound on the repairs,
// and the exact count is made on the candidate back, by the plans of ./gaps.
//
// An entry that needs many repairs could spend them all on its first few fields, and so reach
// almost any state. Then a ./forecast keeps back those that the later fields will need.
import ./chart { Chart }
import ./coarse_states { CoarseStates, StateId, Transitions }
import ./forecast { Forecast }
import ./gaps { Bound, Plan }
import ./nesting { State }
import ./pricing { Prices, whole_repair }
import ../profile { Profile, SlotId }
import ../reading { Placement }

// A forecast is worth its time once a layer has more states than this.
const usual_crowd = 30

// The least that any route to a state takes, in repairs and at a forecast's prices.
data Arrival { bound: Bound, cost: Int }

// The states that can be reached after some field.
type Layer = Map<StateId, Arrival>

// A layer for each field, which has the states on all routes that take at most `limit` repairs.
data Sweep { layers: List<Layer>, limit: Int, prices: Prices }

pub type Finder {
  pub readonly layout: Profile,
  crowd: Size,
  states: CoarseStates,
  halves: Prices,                // for when there's no forecast
  chart: Frozen<Chart>? = none,  // made when it's first needed
}

// The plans for going on from a coarse state. `contested` has the slots of its open groups that a
// later field may still be put in.
data Stop { plans: List<Plan> = [], contested: List<SlotId> = [] }

// One of those plans, with the slots that it contests.
data Candidate { plan: Plan, contested: List<SlotId> }

// The stops after some field, and the fewest repairs in any of their plans.
data Stops { by_state: Map<StateId, Stop> = Map(), to_come: Size = Size.largest() }

fn Stops.add(edit self, id: StateId, take stop: Stop) {
  for plan in stop.plans { @to_come = min(@to_come, plan.repairs) }
  @by_state[id] = stop
}

// The fewest repairs that an entry needs, and the stops after each field that may lead to so few.
pub type Routes { pub readonly repairs: Size, stops: List<Stops> }

pub fn Finder.new(layout: Profile, crowd: Size = usual_crowd) -> Finder {
  Finder { layout, crowd, states: CoarseStates(layout), halves: Prices.halves(layout) }
}

// `markers` has one for each field after the headword.
pub fn Finder.cheapest_routes(edit self, markers: [Text]) -> Routes {
  // Most entries need few repairs, and a small budget leaves few states to try. This ends, since
  // every field can be set aside.
  var budget = 0, ruled_out = -1
  loop {
    sweep = @sweep(markers, budget, none)
    if @routes_within(markers, sweep, ruled_out) is some(routes) { return routes }
    ruled_out = sweep.limit
    if sweep.layers.any(layer => layer.size > @crowd) {
      return @routes_by_forecast(markers, ruled_out)
    }

    budget += 1 + budget / 2
  }
}

// For an entry that needs more than `too_few` repairs.
fn Finder.routes_by_forecast(edit self, markers: [Text], too_few: Int) -> Routes {
  chart = @chart else Frozen.of(Chart(@layout))
  @chart = chart
  forecast = Forecast(@layout, chart, markers)
  var ruled_out = max(too_few, forecast.least_repairs() - 1), step = 1, last_size = 0
  loop {
    sweep = @sweep(markers, ruled_out + step - @unknown_count(markers), forecast)
    if @routes_within(markers, sweep, ruled_out) is some(routes) { return routes }
    ruled_out = sweep.limit

    // Each repair too many multiplies the states, so it only hurries once most have been reached.
    size = sweep.layers.sum(layer => layer.size)
    if size < 3 * last_size { step *= 2 }
    last_size = size
  }
}

fn Finder.unknown_count(self, markers: [Text]) -> Size {
  markers.count(marker => @layout.slots_for(marker).is_empty())
}

// The slots that are contested in `state`, after the field `at`. It's none if a route that took
// `repairs` to get there can't end with the fewest.
pub fn Finder.contested(self, routes: Routes, at: Size, state: State, repairs: Size) -> [SlotId]? {
  if repairs + routes.stops[at].to_come > routes.repairs { return none }

  stop = try routes.stops[at].by_state.get(try @states.find(state))
  if stop.plans.all(
    plan => repairs + plan.repairs_with(@states.pools, state.gaps) > routes.repairs
  ) {
    return none
  }

  stop.contested[..]
}

// `budget` is for the repairs other than those of unknown markers.
fn Finder.sweep(edit self, markers: [Text], budget: Int, forecast: read Forecast?) -> Sweep {
  start = Arrival { bound: Bound(@states.pools, 0), cost: 0 }
  var layers: List<Layer> = [Map.of_pairs([(coarse_states.start, start)])]
  prices = forecast?.prices else @halves
  most_cost = (budget + @unknown_count(markers)) * whole_repair
  var limit = budget
  for at, marker in markers {
    // An unknown marker takes a repair on every route. If the budget had to cover that, the fields
    // before it could spend it on needless ones.
    if @layout.slots_for(marker).is_empty() { limit += 1 }

    @states.learn(marker, layers[at].keys())
    var layer = @advance(layers[at], marker, prices, limit)
    if forecast is some(given) {
      layer.retain((id, arrival) => {
        arrival.cost + given.cost_from(@layout, at + 1, @states.known[id].state) <= most_cost
      })
    }

    layers.push(layer)
  }

  Sweep { layers, limit, prices }
}

// The bound is seldom far too low, and staying close to it leaves few states to go back through.
fn Finder.routes_within(self, markers: [Text], sweep: Sweep, ruled_out: Int) -> Routes? {
  ends = sweep.layers[markers.size]
  least = try ends.map((id, arrival) => arrival.bound.repairs + @states.known[id].closing).min()
  for most in max(least, ruled_out + 1)..=sweep.limit {
    if @trace_back(markers, sweep, most) is some(routes) { return routes }
  }

  none
}

// Goes back from the endings, and keeps the states that may be on a route with at `most` so many
// repairs.
fn Finder.trace_back(self, markers: [Text], sweep: Sweep, most: Int) -> Routes? {
  Sweep { layers, prices, .. } = sweep
  var kept = Stops {}, stops = List<Stops>()
  for id, Arrival { bound, .. } in layers[markers.size] {
    closing = @states.known[id].closing
    if bound.repairs + closing <= most {
      kept.add(id, Stop { plans: [Plan(@states.pools, closing)] })
    }
  }

  for at, marker in reverse markers {
    earlier = @stops_before(kept, @states.by_marker[marker], layers[at], prices, most)
    if earlier.by_state.is_empty() { return none }
    stops.push(replace(edit kept, earlier))
  }

  stops.reverse()
  repairs =
    try kept.by_state.value_at(0).plans.map(plan => plan.repairs_with(@states.pools, [])).min()
  Routes { repairs, stops }
}

fn Finder.stops_before(
  self,
  later: Stops,
  transitions: Transitions,
  layer: Layer,
  prices: Prices,
  most: Int,
) -> Stops {
  var earlier = Stops {}
  for id, Arrival { bound, cost } in layer {
    if bound.repairs + later.to_come > most { continue }

    candidates = @candidates_from(id, later, transitions, most - bound.repairs)
      .filter(candidate => {
        bound.with_plan(@states.pools, candidate.plan) <= most
          and cost + candidate.plan.cost(@states.pools, prices) <= most * whole_repair
      })

    with_no_gaps = candidates.map(candidate => candidate.plan.repairs_with(@states.pools, [])).min()
      else continue
    var stop = Stop {}
    for candidate in candidates {
      // No gaps could make it one of the best.
      if candidate.plan.repairs > with_no_gaps { continue }

      gaps.add_plan(edit stop.plans, @states.pools, candidate.plan)
      for slot in candidate.contested { stop.contested.push_unique(slot) }
    }

    earlier.add(id, stop)
  }

  earlier
}

// The plans that lead from a state through one field to a later stop, apart from some that take
// more than `spare` repairs.
fn Finder.candidates_from(
  self,
  from: StateId,
  later: Stops,
  transitions: Transitions,
  spare: Int,
) -> List<Candidate> {
  var candidates = List<Candidate>()
  for transition in transitions.from[from] {
    if transition.repairs + later.to_come > spare { continue }
    next = later.by_state.get(transition.to) else continue
    effect = @states.effect_of(transition)
    for rest in next.plans {
      if transition.repairs + rest.repairs > spare { continue }
      candidates.push(Candidate {
        plan: rest.placing(@states.pools, effect.placement.slot, transition.repairs, effect.gaps),
        contested: contested_before(@layout, effect.placement, next.contested),
      })
    }
  }

  Stop { plans, contested } = later.by_state.get(from) else return candidates
  for rest in plans {
    if transitions.pools.is_empty() {
      candidates.push(Candidate { plan: rest.setting_aside(), contested })
    }

    for pool in transitions.pools {
      candidates.push(Candidate { plan: rest.moving_back(pool), contested })
    }
  }

  candidates
}

// A field that goes into a new group doesn't compete with any in the group before it.
fn contested_before(layout: Profile, placement: Placement, later: [SlotId]) -> List<SlotId> {
  Placement { slot, new_groups, .. } = placement
  started = layout.slots[slot].ancestors.last_items(new_groups).first() else return later + [slot]
  later.filter(other => not layout.slots[other].ancestors.has(started))
}

fn Finder.advance(self, layer: Layer, marker: Text, prices: Prices, budget: Int) -> Layer {
  transitions = @states.by_marker[marker]
  stray = prices.of_stray(@layout.slots_for(marker))
  var next: Layer = Map()
  for id, Arrival { bound, cost } in layer {
    if transitions.pools.is_empty() {
      @arrive(edit next, id, bound.plus(Bound(@states.pools, 1)), cost + whole_repair, budget)
    }

    for pool in transitions.pools {
      @arrive(edit next, id, bound.moving_back(pool), cost + stray, budget)
    }

    for transition in transitions.from[id] {
      if bound.repairs + transition.repairs > budget { continue }
      effect = @states.effect_of(transition)
      price = prices.of_repairs(transition.repairs, effect.gaps)
      @arrive(edit next, transition.to, bound.plus(effect.bound), cost + price, budget)
    }
  }

  next
}

fn Finder.arrive(self, edit layer: Layer, id: StateId, bound: Bound, cost: Int, budget: Int) {
  if bound.repairs + @states.known[id].owed > budget { return }

  edit least = layer.get_or_insert(id, Arrival { bound, cost })
  least.bound.include(bound)
  least.cost = min(least.cost, cost)
}
