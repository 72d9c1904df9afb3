// Narrows the search down to the routes through an entry that need the fewest repairs.
//
// Whether an optional field is already filled only decides if a line is moved or set aside, and
// either is one repair. So repairs can be counted on coarse states, which forget that. There are
// few enough of those to number them, and to remember their steps from one entry to the next.
//
// They forget their gaps too. So going forward only gives a lower bound on the repairs, and the
// exact count is made on the way back, by the plans of ./gaps.
//
// An entry that needs many repairs could spend them all on its first few fields, and so reach
// almost any state. Then a ./forecast keeps back those that the later fields will need.
import ./chart { Chart }
import ./forecast { Forecast }
import ./gaps { Bound, Plan, Pool, Pools }
import ./nesting { State }
import ./pricing { Prices, whole_repair }
import ../profile { Profile, SlotId }
import ../reading { Placement }

// A forecast is worth its time once a layer has more states than this.
const usual_crowd = 30

type StateId = Size

data Known { state: State, closing: Size, owed: Size }

// Where a move puts its field, and the gaps that it leaves. Many moves share each one.
data Effect { placement: Placement, gaps: List<SlotId>, cost: Bound }

// A field that's set aside or moved back needs no move, since it leaves a coarse state as it is.
data Move { to: StateId, repairs: Size, effect: Size }

// For one marker, the pools that it could be moved back to and the moves that are known so far.
data Moves { pools: List<Pool>, from: Map<StateId, List<Move>> = Map() }

// The least that any route to a state takes, in repairs and at a forecast's prices.
data Arrival { bound: Bound, cost: Int }

// The states that can be reached after some field.
type Layer = Map<StateId, Arrival>

// A layer for each field, which has the states on all routes that take at most `limit` repairs.
data Sweep { layers: List<Layer>, limit: Int, prices: Prices }

pub type Finder {
  pub readonly layout: Profile,
  crowd: Size,
  pools: Pools,
  halves: Prices,               // for when there's no forecast
  ways: Frozen<Chart>? = none,  // made when it's first needed
  known: List<Known> = [],
  ids: Map<State, StateId> = Map(),
  effects: Map<Effect, Size> = Map(),  // each with its position
  moves_by_marker: Map<Text, Moves> = Map(),
}

// The plans for going on from a coarse state. `contested` has the slots of its open groups that a
// later field may still be put in.
data Stop { plans: List<Plan> = [], contested: List<SlotId> = [] }

// One of those plans, with the slots that it contests.
data Way { plan: Plan, contested: List<SlotId> }

// The stops after some field, and the fewest repairs in any of their plans.
data Stops { by_state: Map<StateId, Stop> = Map(), to_come: Size = Size.largest() }

fn Stops.add(edit self, id: StateId, take stop: Stop) {
  for plan in stop.plans { @to_come = min(@to_come, plan.repairs) }
  @by_state[id] = stop
}

// The fewest repairs that an entry needs, and the stops after each field that may lead to so few.
pub type Routes { pub readonly repairs: Size, stops: List<Stops> }

pub fn Finder.new(layout: Profile, crowd: Size = usual_crowd) -> Finder {
  Finder { layout, crowd, pools: Pools(layout), halves: Prices.halves(layout) }
}

// `markers` has one for each field after the headword.
pub fn Finder.cheapest_routes(edit self, markers: [Text]) -> Routes {
  // Most entries need few repairs, and a small budget leaves few states to try. This ends, since
  // every field can be set aside.
  var budget = 0, ruled_out = -1
  loop {
    sweep = @sweep(markers, budget, none)
    if @routes_within(markers, sweep, ruled_out) is some(routes) { return routes }
    ruled_out = sweep.limit
    if sweep.layers.any(layer => layer.size > @crowd) {
      return @routes_by_forecast(markers, ruled_out)
    }

    budget += 1 + budget / 2
  }
}

// For an entry that needs more than `too_few` repairs.
fn Finder.routes_by_forecast(edit self, markers: [Text], too_few: Int) -> Routes {
  ways = @ways else Frozen.of(Chart(@layout))
  @ways = ways
  outlook = Forecast(@layout, ways, markers)
  var ruled_out = max(too_few, outlook.least_repairs() - 1), step = 1, last_size = 0
  loop {
    sweep = @sweep(markers, ruled_out + step - @unknown_count(markers), outlook)
    if @routes_within(markers, sweep, ruled_out) is some(routes) { return routes }
    ruled_out = sweep.limit

    // Each repair too many multiplies the states, so it only hurries once most have been reached.
    size = sweep.layers.sum(layer => layer.size)
    if size < 3 * last_size { step *= 2 }
    last_size = size
  }
}

fn Finder.unknown_count(self, markers: [Text]) -> Size {
  markers.count(marker => @layout.slots_for(marker).is_empty())
}

// The slots that are contested in `state`, after the field `at`. It's none if a route that took
// `repairs` to get there can't end with the fewest.
pub fn Finder.contested(self, routes: Routes, at: Size, state: State, repairs: Size) -> [SlotId]? {
  if repairs + routes.stops[at].to_come > routes.repairs { return none }

  stop = try routes.stops[at].by_state.get(try @ids.get(state.coarse(@layout)))
  if stop.plans.all(plan => repairs + plan.repairs_with(@pools, state.gaps) > routes.repairs) {
    return none
  }

  stop.contested[..]
}

// `budget` is for the repairs other than those of unknown markers.
fn Finder.sweep(edit self, markers: [Text], budget: Int, outlook: read Forecast?) -> Sweep {
  start = Arrival { bound: Bound(@pools, 0), cost: 0 }
  var layers: List<Layer> = [Map.of_pairs([(@id_of(State.after_headword()), start)])]
  prices = outlook?.prices else @halves
  most_cost = (budget + @unknown_count(markers)) * whole_repair
  var limit = budget
  for at, marker in markers {
    // An unknown marker takes a repair on every route. If the budget had to cover that, the fields
    // before it could spend it on needless ones.
    if @layout.slots_for(marker).is_empty() { limit += 1 }

    @learn_moves(layers[at], marker)
    var layer = @advance(layers[at], marker, prices, limit)
    if outlook is some(ahead) {
      layer.retain((id, arrival) => {
        arrival.cost + ahead.cost_from(@layout, at + 1, @known[id].state) <= most_cost
      })
    }

    layers.push(layer)
  }

  Sweep { layers, limit, prices }
}

// The bound is seldom far too low, and staying close to it leaves few states to go back through.
fn Finder.routes_within(self, markers: [Text], sweep: Sweep, ruled_out: Int) -> Routes? {
  ends = sweep.layers[markers.size]
  least = try ends.map((id, arrival) => arrival.bound.repairs + @known[id].closing).min()
  for most in max(least, ruled_out + 1)..=sweep.limit {
    if @trace_back(markers, sweep, most) is some(routes) { return routes }
  }

  none
}

// Goes back from the endings, and keeps the states that may be on a route with at `most` so many
// repairs.
fn Finder.trace_back(self, markers: [Text], sweep: Sweep, most: Int) -> Routes? {
  Sweep { layers, prices, .. } = sweep
  var kept = Stops {}, stops = List<Stops>()
  for id, Arrival { bound, .. } in layers[markers.size] {
    closing = @known[id].closing
    if bound.repairs + closing <= most { kept.add(id, Stop { plans: [Plan(@pools, closing)] }) }
  }

  for at, marker in reverse markers {
    earlier = @stops_before(kept, @moves_by_marker[marker], layers[at], prices, most)
    if earlier.by_state.is_empty() { return none }
    stops.push(replace(edit kept, earlier))
  }

  stops.reverse()
  repairs = try kept.by_state.value_at(0).plans.map(plan => plan.repairs_with(@pools, [])).min()
  Routes { repairs, stops }
}

fn Finder.stops_before(
  self,
  later: Stops,
  moves: Moves,
  layer: Layer,
  prices: Prices,
  most: Int,
) -> Stops {
  var earlier = Stops {}
  for id, Arrival { bound, cost } in layer {
    if bound.repairs + later.to_come > most { continue }

    ways = @ways_on(id, later, moves, most - bound.repairs).filter(way => {
      bound.with_plan(@pools, way.plan) <= most
        and cost + way.plan.cost(@pools, prices) <= most * whole_repair
    })

    with_no_gaps = ways.map(way => way.plan.repairs_with(@pools, [])).min() else continue
    var stop = Stop {}
    for way in ways {
      if way.plan.repairs > with_no_gaps { continue }  // No gaps could make it one of the best.

      gaps.add_plan(edit stop.plans, @pools, way.plan)
      for slot in way.contested { stop.contested.push_unique(slot) }
    }

    earlier.add(id, stop)
  }

  earlier
}

// The ways from a state through one field to a later stop, apart from some that cost over `spare`.
fn Finder.ways_on(self, from: StateId, later: Stops, moves: Moves, spare: Int) -> List<Way> {
  var ways = List<Way>()
  for move in moves.from[from] {
    if move.repairs + later.to_come > spare { continue }
    next = later.by_state.get(move.to) else continue
    effect = @effects.key_at(move.effect)
    for rest in next.plans {
      if move.repairs + rest.repairs > spare { continue }
      ways.push(Way {
        plan: rest.placing(@pools, effect.placement.slot, move.repairs, effect.gaps),
        contested: contested_before(@layout, effect.placement, next.contested),
      })
    }
  }

  Stop { plans, contested } = later.by_state.get(from) else return ways
  for rest in plans {
    if moves.pools.is_empty() { ways.push(Way { plan: rest.setting_aside(), contested }) }
    for pool in moves.pools { ways.push(Way { plan: rest.moving_back(pool), contested }) }
  }

  ways
}

// A field that goes into a new group doesn't compete with any in the group before it.
fn contested_before(layout: Profile, placement: Placement, later: [SlotId]) -> List<SlotId> {
  Placement { slot, new_groups, .. } = placement
  started = layout.slots[slot].ancestors.last_items(new_groups).first() else return later + [slot]
  later.filter(other => not layout.slots[other].ancestors.has(started))
}

fn Finder.advance(self, layer: Layer, marker: Text, prices: Prices, budget: Int) -> Layer {
  moves = @moves_by_marker[marker]
  stray = prices.of_stray(@layout.slots_for(marker))
  var next: Layer = Map()
  for id, Arrival { bound, cost } in layer {
    if moves.pools.is_empty() {
      @arrive(edit next, id, bound.plus(Bound(@pools, 1)), cost + whole_repair, budget)
    }

    for pool in moves.pools {
      @arrive(edit next, id, bound.moving_back(pool), cost + stray, budget)
    }

    for move in moves.from[id] {
      if bound.repairs + move.repairs > budget { continue }
      effect = @effects.key_at(move.effect)
      price = prices.of_repairs(move.repairs, effect.gaps)
      @arrive(edit next, move.to, bound.plus(effect.cost), cost + price, budget)
    }
  }

  next
}

fn Finder.arrive(self, edit layer: Layer, id: StateId, bound: Bound, cost: Int, budget: Int) {
  if bound.repairs + @known[id].owed > budget { return }

  edit least = layer.get_or_insert(id, Arrival { bound, cost })
  least.bound.include(bound)
  least.cost = min(least.cost, cost)
}

fn Finder.learn_moves(edit self, layer: Layer, marker: Text) {
  learned = @moves_by_marker.get_or_insert_by(marker, () => Moves {
    pools: @pools.of(@layout.slots_for(marker)),
  })

  for from in layer.keys().filter(id => not learned.from.has(id)) {
    var moves = List<Move>()
    for step in @known[from].state.steps(@layout, @layout.slots_for(marker)) {
      effect = Effect {
        placement: step.placement else continue,
        gaps: step.next.gaps,
        cost: Bound(@pools, step.strain.repairs, step.next.gaps),
      }

      moves.push_unique(Move {
        to: @id_of(step.next.coarse(@layout)),
        repairs: step.strain.repairs,
        effect: @effects.get_or_insert(effect, @effects.size),
      })
    }

    @moves_by_marker[marker].from[from] = moves
  }
}

fn Finder.id_of(edit self, state: State) -> StateId {
  if @ids.get(state) is some(id) { return id }

  closing = state.closing_strain(@layout).repairs
  @known.push(Known { state, closing, owed: state.repairs_owed(@layout) })
  @ids[state] = @known.size - 1
  @known.size - 1
}
