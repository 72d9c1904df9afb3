// Finds the least strained readings of an entry. This is the way into the folder, whose modules fit
// together like this.
//
// These decide the answer:
// - ./nesting lists the steps by which one more field can join a state, and the strain of each. A
//   route takes one step for each field.
// - This module follows routes forward, to find the least strained way to each state, and then
//   collects readings from the end.
//
// There are far too many routes to follow them all. So the fewest repairs are counted first, and
// only the routes that can end with so few are followed. That count has to be exact:
// - ./finder tries ever higher limits on the repairs, until some route is within one.
// - ./coarse_states has states that forget all that the count can do without, and their gaps too.
// - ./sweep goes forward over those, and keeps the ones that may be within the limit.
// - ./routes goes back over the sweep, and counts exactly.
// - ./gaps does the counting for fields that are moved back: a bound for the sweep, and plans for
//   the way back.
//
// These only bear on speed. They give a lower bound on what the rest of an entry will take, by
// which a crowded sweep drops states early. A bound that's too low only costs time, but one that
// was too high would lose readings.
// - ./chart is a much smaller map of the profile, which has a way for every reading.
// - ./pricing shares a repair between a stray field and the slot that was passed without it.
// - ./forecast finds the cheapest way through the chart, at the prices that make it dearest.
import ../outline { Outline, Unmatched }
import ../profile { Profile, SlotId }
import ../quoting { Quote }
import ../reading { Placement, Reading }
import ./coarse_states { CoarseStates }
import ./finder { Finder }
import ./nesting { State, Step, Strain }
import ./routes { Routes }

// `to` is a position among the states after the field.
data Edge { to: Size, strain: Strain, placement: Placement?, replaces: Bool, missing: Int }

// Where one field goes, and the choice for the next. Routes that only differ in which line they
// blame for a wrong order make the same choices, so they count as one reading.
data Choice { placement: Placement?, next: ChoiceId? }

type ChoiceId = Size

// One way to place all the remaining fields. It sets aside whatever is now in the `replaced` slots.
data Ending { first: ChoiceId? = none, replaced: List<SlotId> = [] }

// All of an entry's least strained readings, as routes, since there may be millions.
pub type Ties {
  repairs: Size,
  edges_by_field: List<List<List<Edge>>>,  // for each state before that field
  // For each state after the last field where a reading ends, how much its open groups lack.
  missing_at_end: List<Size?>,
}

// What a reading should have as many of as it can.
pub type Preference = field(SlotId) | moved | missing

// How well the ways to place all the remaining fields suit a preference.
data Scores { least: Int, most: Int }

// `markers` has one for each field after the headword.
pub fn Ties.new(edit finder: Finder, markers: [Text]) -> Ties {
  require not markers.any(marker => finder.layout().starts_entry(marker))

  cheapest = finder.cheapest_routes(markers)
  layout = finder.layout()
  var states: List<(State, Strain)> = [(State.after_headword(), Strain {})]
  var edges_by_field = List<List<List<Edge>>>()
  for at, marker in markers {
    (next_states, edges) = expand(finder.states, cheapest, at, layout.slots_for(marker), states)
    states = next_states
    edges_by_field.push(edges)
  }

  totals = states.map(((state, strain)) => strain.plus(state.closing_strain(layout)))
  least = totals.min() else panic("the cheapest routes can be followed")
  missing_at_end: List<Size?> = List.filled_by(states.size, at => {
    if totals[at] == least { states[at].0.closing_strain(layout).repairs } else { none }
  })

  Ties { repairs: least.repairs, edges_by_field, missing_at_end }
}

// Keeps the readings that have the most of what's preferred, in their order. Returns whether there
// were any others.
pub fn Ties.prefer(edit self, preference: Preference) -> Bool {
  var later: List<Scores?> = @missing_at_end.map(end => {
    score = preference.score_of_missing(try end)
    Scores { least: score, most: score }
  })

  for _, edit edges in reverse @edges_by_field {
    var earlier = List<Scores?>()
    for edit from_here in edges {
      earlier.push(keep_highest(edit from_here, preference, later))
    }

    later = earlier
  }

  all = later[0] else panic("an entry has a reading")
  all.least < all.most
}

// Keeps those of a state's edges that can score the most. It's none if no reading goes through it.
fn keep_highest(edit edges: List<Edge>, preference: Preference, later: [Scores?]) -> Scores? {
  scores = edges.filter_map(edge => edge.scores(preference, later))
  most = try scores.map(range => range.most).max()
  edges.retain(edge => edge.scores(preference, later)?.most == most)
  Scores { least: try scores.map(range => range.least).min(), most }
}

// Equal readings have as many repairs and set as many fields aside, so the one that has the most
// moved has the fewest missing.
fn Preference.score_of_missing(self, missing: Int) -> Int {
  match self {
    :field(_) => 0
    :moved => -missing
    :missing => missing
  }
}

fn Edge.scores(self, preference: Preference, later: [Scores?]) -> Scores? {
  rest = try later[@to]
  adds_field = preference is :field(slot) and @placement?.slot == slot and not @replaces
  score = if adds_field { 1 } else { preference.score_of_missing(@missing) }
  Scores { least: rest.least + score, most: rest.most + score }
}

// Returns the readings, or the `wanted` most natural of them if there are more.
pub fn Ties.first_readings(self, layout: Profile, wanted: Size) -> List<Reading> {
  require wanted > 0

  var endings: List<List<Ending>> =
    @missing_at_end.map(end => if end is none { [] } else { [Ending {}] })
  var choice_ids = Map<Choice, ChoiceId>()
  for _, edges in reverse @edges_by_field {
    endings = edges.map(from_here => endings_along(from_here, endings, wanted, edit choice_ids))
  }

  choices = choice_ids.keys()
  endings[0].map(ending => @reading_of(layout, choices, ending))
}

// The most natural of the readings that have this outline. `quotes` has those that mean each of the
// entry's fields, including the headword.
pub fn Ties.first_with(self, layout: Profile, wanted: Outline, quotes: [List<Quote>]) -> Reading? {
  var endings: List<List<(Unmatched, Ending)>> =
    @missing_at_end.map(end => if end is none { [] } else { [(wanted.whole(), Ending {})] })
  var choices = List<Choice>()
  for at, edges in reverse @edges_by_field {
    endings = edges.map(from_here => {
      matching_along(layout, wanted, quotes[at + 1], from_here, endings, edit choices)
    })
  }

  (_, ending) = try endings[0].first_where(((unmatched, _)) => unmatched.is_only_headword())
  found = @reading_of(layout, choices, ending)
  if wanted.describes(layout, found, quotes) { found } else { none }
}

fn Ties.reading_of(self, layout: Profile, choices: [Choice], ending: Ending) -> Reading {
  found = Reading(layout, placements(choices, ending))
  if found.repairs.size != @repairs { panic("the search miscounted") }
  found
}

// Returns the states after one more field, and for each state before it, the edges that are among
// the cheapest ways to them.
fn expand(
  coarse: CoarseStates,
  cheapest: Routes,
  at: Size,
  slots: [SlotId],
  before: [(State, Strain)],
) -> (List<(State, Strain)>, List<List<Edge>>) {
  layout = coarse.layout
  var states = List<(State, Strain)>(), positions = Map<State, Size>(), edges = List<List<Edge>>()
  with_gaps = before.filter(((state, _)) => not state.gaps.is_empty())
  for (state, strain_so_far) in before {
    // Otherwise each group that could be left with a gap, or be set aside, would double the states.
    if with_gaps.any(((other, strain)) => strain < strain_so_far and other.allows_all_of(state)) {
      edges.push([])
      continue
    }

    var from_here = List<Edge>()
    for step in state.steps(layout, slots) {
      strain = strain_so_far.plus(step.strain)
      contested = cheapest.contested(coarse, at, step.next, strain.repairs) else continue

      // Otherwise each pair of swapped lines would double the states, as either could be the moved
      // one.
      next = step.next.remembering(layout, contested)
      to = positions.get_or_insert(next, states.size)
      if to == states.size { states.push((next, strain)) }
      if strain < states[to].1 { states[to].1 = strain }
      Step { placement, replaces, missing, .. } = step
      from_here.push(Edge { to, strain, placement, replaces, missing })
    }

    edges.push(from_here)
  }

  for edit from_here in edges { from_here.retain(edge => edge.strain == states[edge.to].1) }
  (states, edges)
}

// The first `wanted` different endings for a state, given its edges and the endings where they
// lead.
fn endings_along(
  edges: [Edge],
  later: [List<Ending>],
  wanted: Size,
  edit choice_ids: Map<Choice, ChoiceId>,
) -> List<Ending> {
  var by_first = Map<ChoiceId, Ending>()
  for edge in edges {
    for rest in later[edge.to] {
      if by_first.size == wanted { break }

      (choice, replaced) = rest.preceded_by(edge)
      first = choice_ids.get_or_insert(choice, choice_ids.size)
      if not by_first.has(first) { by_first[first] = Ending { first, replaced } }
    }
  }

  by_first.values()
}

// A state's endings that match part of an outline, each with what it leaves unmatched. Of those
// that leave the same to the earlier fields, only the first is kept.
fn matching_along(
  layout: Profile,
  wanted: Outline,
  quotes: [Quote],
  edges: [Edge],
  later: [List<(Unmatched, Ending)>],
  edit choices: List<Choice>,
) -> List<(Unmatched, Ending)> {
  var kept = List<(Unmatched, Ending)>(), seen = Set<(Unmatched, List<SlotId>)>()
  for edge in edges {
    for (unmatched, rest) in later[edge.to] {
      (choice, replaced) = rest.preceded_by(edge)
      left = if choice.placement is some(placement) {
        wanted.matching(layout, unmatched, placement, quotes) else continue
      } else {
        unmatched
      }

      if seen.has((left, replaced)) { continue }
      seen.add((left, replaced))
      kept.push((left, Ending { first: choices.size, replaced }))
      choices.push(choice)
    }
  }

  kept
}

// The choice for one field more, and the slots that are replaced from that field on.
fn Ending.preceded_by(self, edge: Edge) -> (Choice, List<SlotId>) {
  var choice = Choice { placement: edge.placement, next: @first }, replaced = @replaced
  if edge.placement is some(Placement { slot, .. }) {
    if replaced.has(slot) { choice.placement = none }
    replaced.retain(other => other != slot)
    if edge.replaces { replaced.push(slot) }
  }

  (choice, replaced)
}

fn placements(choices: [Choice], ending: Ending) -> List<Placement?> {
  var found: List<Placement?> = [Placement { slot: profile.headword, new_groups: 0 }]
  var next = ending.first
  while next is some(id) {
    found.push(choices[id].placement)
    next = choices[id].next
  }

  found
}
