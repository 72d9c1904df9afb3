// Finds the least strained readings of an entry. It follows the routes that need the fewest repairs
// forward, to find the least strained way to each state, and then collects readings from the end.
import ./nesting { State, Strain }
import ./profile { Profile, SlotId }
import ./reading { Placement, Reading }
import ./routes { Finder, Routes }

// `to` is a position among the states after the field.
data Edge { to: Size, strain: Strain, placement: Placement?, replaces: Bool }

// Where one field goes, and the choice for the next. Routes that only differ in which line they
// blame for a wrong order make the same choices, so they count as one reading.
data Choice { placement: Placement?, next: ChoiceId? }

type ChoiceId = Size

// One way to place all the remaining fields. It sets aside whatever is now in the `replaced` slots.
data Ending { first: ChoiceId? = none, replaced: List<SlotId> = [] }

// All of an entry's least strained readings, as routes, since there may be millions.
pub type Ties {
  repairs: Size,
  edges_by_field: List<List<List<Edge>>>,  // for each state before that field
  is_end: List<Bool>,                      // for each state after the last field
}

// `markers` has one for each field after the headword.
pub fn Ties.new(edit finder: Finder, markers: [Text]) -> Ties {
  require not markers.any(marker => finder.layout.starts_entry(marker))

  cheapest = finder.cheapest_routes(markers)
  layout = finder.layout
  var states: List<(State, Strain)> = [(State.after_headword(), Strain {})]
  var edges_by_field = List<List<List<Edge>>>()
  for at, marker in markers {
    (next_states, edges) = expand(finder, cheapest, at, layout.slots_for(marker), states)
    states = next_states
    edges_by_field.push(edges)
  }

  totals = states.map(((state, strain)) => strain.plus(state.closing_strain(layout)))
  least = totals.min() else panic("the cheapest routes can be followed")
  Ties { repairs: least.repairs, edges_by_field, is_end: totals.map(total => total == least) }
}

// Returns the readings, or the `wanted` most natural of them if there are more.
pub fn Ties.first_readings(self, layout: Profile, wanted: Size) -> List<Reading> {
  require wanted > 0

  var endings: List<List<Ending>> = @is_end.map(is_end => if is_end { [Ending {}] } else { [] })
  var choice_ids = Map<Choice, ChoiceId>()
  for _, edges in reverse @edges_by_field {
    endings = edges.map(from_here => endings_along(from_here, endings, wanted, edit choice_ids))
  }

  choices = choice_ids.keys()
  endings[0].map(ending => @reading_of(layout, choices, ending))
}

fn Ties.reading_of(self, layout: Profile, choices: [Choice], ending: Ending) -> Reading {
  found = Reading(layout, placements(choices, ending))
  if found.repairs.size != @repairs { panic("the search miscounted") }
  found
}

// Returns the states after one more field, and for each state before it, the edges that are among
// the cheapest ways to them.
fn expand(
  finder: Finder,
  cheapest: Routes,
  at: Size,
  slots: [SlotId],
  before: [(State, Strain)],
) -> (List<(State, Strain)>, List<List<Edge>>) {
  layout = finder.layout
  var states = List<(State, Strain)>(), positions = Map<State, Size>(), edges = List<List<Edge>>()
  with_gaps = before.filter(((state, _)) => not state.gaps.is_empty())
  for (state, strain_so_far) in before {
    // Otherwise each group that could be left with a gap, or be set aside, would double the states.
    if with_gaps.any(((other, strain)) => strain < strain_so_far and other.allows_all_of(state)) {
      edges.push([])
      continue
    }

    var from_here = List<Edge>()
    for step in state.steps(layout, slots) {
      strain = strain_so_far.plus(step.strain)
      contested = finder.contested(cheapest, at, step.next, strain.repairs) else continue

      // Otherwise each pair of swapped lines would double the states, as either could be the moved
      // one.
      next = step.next.remembering(layout, contested)
      to = positions.get_or_insert(next, states.size)
      if to == states.size { states.push((next, strain)) }
      if strain < states[to].1 { states[to].1 = strain }
      from_here.push(Edge { to, strain, placement: step.placement, replaces: step.replaces })
    }

    edges.push(from_here)
  }

  for edit from_here in edges { from_here.retain(edge => edge.strain == states[edge.to].1) }
  (states, edges)
}

// The first `wanted` different endings for a state, given its edges and the endings where they
// lead.
fn endings_along(
  edges: [Edge],
  later: [List<Ending>],
  wanted: Size,
  edit choice_ids: Map<Choice, ChoiceId>,
) -> List<Ending> {
  var by_first = Map<ChoiceId, Ending>()
  for edge in edges {
    for rest in later[edge.to] {
      if by_first.size == wanted { break }

      var choice = Choice { placement: edge.placement, next: rest.first }, replaced = rest.replaced
      if edge.placement is some(Placement { slot, .. }) {
        if replaced.has(slot) { choice.placement = none }
        replaced.retain(other => other != slot)
        if edge.replaces { replaced.push(slot) }
      }

      first = choice_ids.get_or_insert(choice, choice_ids.size)
      if not by_first.has(first) { by_first[first] = Ending { first, replaced } }
    }
  }

  by_first.values()
}

fn placements(choices: [Choice], ending: Ending) -> List<Placement?> {
  var found: List<Placement?> = [Placement { slot: profile.headword, new_groups: 0 }]
  var next = ending.first
  while next is some(id) {
    found.push(choices[id].placement)
    next = choices[id].next
  }

  found
}
