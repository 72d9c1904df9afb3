// Finds the least strained readings of an entry. It follows the routes that need the fewest
// repairs, and keeps the least strained ways to reach each state.
import ./nesting { State, Step, Strain }
import ./profile { Profile, SlotId }
import ./reading { Placement, Reading }
import ./routes { Finder, Stop }

// Where one field went, after the `previous` choice for the field before it. Paths that only differ
// in which line they blame for a wrong order make the same choices, so they count as one reading.
data Choice { previous: Size, placement: Placement?, replaces: Bool }

// One way to reach a state. Both are positions in their layer.
data Trail { state: Size, choice: Size }

// What can be reached after some number of fields. The most natural trail comes first.
data Layer { states: List<(State, Strain)>, trails: List<Trail> }

data Edge { to: Size, strain: Strain, placement: Placement?, replaces: Bool }

// Returns the least strained readings, or the `wanted` most natural of them if there are more.
// `markers` has one for each field after the headword.
pub fn best_readings(edit finder: Finder, markers: [Text], wanted: Size) -> List<Reading> {
  require wanted > 0

  stops = finder.cheapest_stops(markers)
  layout = finder.layout
  var layer = Layer {
    states: [(State.after_headword(), Strain {})],
    trails: [Trail { state: 0, choice: 0 }],
  }

  var history = List<List<Choice>>()
  for at, marker in markers {
    (states, edges) = expand(layout, layer, layout.slots_for(marker), stops[at])
    (trails, choices) = extend_trails(layer.trails, edges, states.size, wanted)
    layer = Layer { states, trails }
    history.push(choices)
  }

  totals = layer.states.map(((state, strain)) => strain.plus(state.closing_strain(layout)))
  least = totals.min() else panic("the cheapest routes can be followed")

  var found = List<Reading>()
  for trail in layer.trails {
    if totals[trail.state] != least or found.size == wanted { continue }
    candidate = Reading(layout, placements(history, trail.choice))
    if candidate.repairs.size != least.repairs { panic("the search miscounted its repairs") }
    found.push_unique(candidate)
  }

  found
}

// Returns the states after one more field, and for each state before it, the edges that are among
// the cheapest ways to them.
fn expand(
  layout: Profile,
  layer: Layer,
  slots: [SlotId],
  stops: Set<Stop>,
) -> (List<(State, Strain)>, List<List<Edge>>) {
  var states = List<(State, Strain)>(), positions = Map<State, Size>(), edges = List<List<Edge>>()
  for (state, strain_so_far) in layer.states {
    var from_here = List<Edge>()
    for step in state.steps(layout, slots) {
      strain = strain_so_far.plus(step.strain)
      if not stops.has(Stop { state: step.next.coarse(layout), repairs: strain.repairs }) {
        continue
      }

      to = positions.get_or_insert(step.next, states.size)
      if to == states.size { states.push((step.next, strain)) }
      if strain < states[to].1 { states[to].1 = strain }
      from_here.push(Edge { to, strain, placement: step.placement, replaces: step.replaces })
    }

    edges.push(from_here)
  }

  for edit from_here in edges { from_here.retain(edge => edge.strain == states[edge.to].1) }
  (states, edges)
}

// Follows each trail along its edges, and keeps the first `wanted` different ones to each state.
fn extend_trails(
  trails: [Trail],
  edges: [List<Edge>],
  state_count: Size,
  wanted: Size,
) -> (List<Trail>, List<Choice>) {
  var longer = Set<Trail>(), choices = Map<Choice, Size>(), arrivals = List.filled(state_count, 0)
  for trail in trails {
    for edge in edges[trail.state] {
      if arrivals[edge.to] == wanted { continue }

      made = Choice { previous: trail.choice, placement: edge.placement, replaces: edge.replaces }
      choice = choices.get_or_insert(made, choices.size)
      if longer.add(Trail { state: edge.to, choice }) { arrivals[edge.to] += 1 }
    }
  }

  (longer.keys(), choices.keys())
}

// Reads a trail's choices back from its last one, and gives a placement for each field.
fn placements(history: [List<Choice>], last_choice: Size) -> List<Placement?> {
  var found = List<Placement?>(), next = last_choice
  var replaced = Set<SlotId>()  // the slots whose previous field has to be set aside
  for _, choices in reverse history {
    choice = choices[next]
    next = choice.previous
    placement = choice.placement else {
      found.push(none)
      continue
    }

    found.push(if replaced.swap_remove(placement.slot) { none } else { placement })
    if choice.replaces { replaced.add(placement.slot) }
  }

  found.push(Placement { slot: profile.headword, new_groups: 0 })
  found.reverse()
  found
}
