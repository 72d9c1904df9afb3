// Goes forward through an entry, and finds the coarse states that a route could reach after each
// field without going over a limit on its repairs.
//
// Coarse states forget their gaps, so the repairs that this counts are only a lower bound.
import ./coarse_states { CoarseStates, StateId }
import ./forecast { Forecast }
import ./gaps { Bound }
import ./pricing { Prices, whole_repair }

// The least that any route to a state takes: a `bound` on its repairs, and its `cost` at the
// sweep's prices.
pub data Arrival { bound: Bound, cost: Int }

// The states that can be reached after some field.
pub type Layer = Map<StateId, Arrival>

// A layer for each field, which has the states on all routes that take at most `limit` repairs.
pub data Sweep { layers: List<Layer>, limit: Int, prices: Prices }

// `markers` has one for each field after the headword. It goes by the forecast's prices, or by
// `usual_prices` if there's none.
pub fn Sweep.new(
  edit states: CoarseStates,
  markers: [Text],
  limit: Int,
  forecast: read Forecast?,
  usual_prices: Prices,
) -> Sweep {
  start = Arrival { bound: Bound(states.pools, 0), cost: 0 }
  var layers: List<Layer> = [Map.of_pairs([(coarse_states.start, start)])]
  prices = forecast?.prices else usual_prices

  // An unknown marker takes a repair on every route. That's kept back until it comes, or the fields
  // before it could spend it on needless ones.
  var kept_back = states.layout.unknown_count(markers)
  for at, marker in markers {
    if not states.layout.knows(marker) { kept_back -= 1 }

    states.learn(marker, layers[at].keys())
    var layer = advance(states, layers[at], marker, prices, limit - kept_back)
    if forecast is some(given) {
      layer.retain((id, arrival) => {
        to_come = given.cost_from(states.layout, at + 1, states.known[id].state)
        arrival.cost + to_come <= limit * whole_repair
      })
    }

    layers.push(layer)
  }

  Sweep { layers, limit, prices }
}

fn advance(states: CoarseStates, layer: Layer, marker: Text, prices: Prices, limit: Int) -> Layer {
  transitions = states.by_marker[marker]
  stray = prices.of_stray(states.layout.slots_for(marker))
  var next: Layer = Map()
  for id, Arrival { bound, cost } in layer {
    if transitions.pools.is_empty() {
      arrive(states, edit next, id, bound.plus(Bound(states.pools, 1)), cost + whole_repair, limit)
    }

    for pool in transitions.pools {
      arrive(states, edit next, id, bound.moving_back(pool), cost + stray, limit)
    }

    for transition in transitions.from[id] {
      if bound.repairs + transition.repairs > limit { continue }
      effect = states.effect_of(transition)
      price = prices.of_repairs(transition.repairs, effect.gaps)
      arrive(states, edit next, transition.to, bound.plus(effect.bound), cost + price, limit)
    }
  }

  next
}

fn arrive(
  states: CoarseStates,
  edit layer: Layer,
  id: StateId,
  bound: Bound,
  cost: Int,
  limit: Int,
) {
  if bound.repairs + states.known[id].owed > limit { return }

  edit least = layer.get_or_insert(id, Arrival { bound, cost })
  least.bound.include(bound)
  least.cost = min(least.cost, cost)
}
