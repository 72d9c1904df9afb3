// Narrows the search down to the routes through an entry that need the fewest repairs.
//
// Whether an optional field is already filled only decides if a line is moved or set aside, and
// either is one repair. So repairs can be counted on coarse states, which forget that. There are
// few enough of those to number them, and to remember their steps from one entry to the next.
import ./nesting { State }
import ./profile { Profile, SlotId }
import ./reading { Placement }

type StateId = Size

data Known { state: State, closing: Size, owed: Size }

data Move { to: StateId, repairs: Size, placement: Placement? }

// The fewest repairs with which each state can be reached.
type Layer = Map<StateId, Size>

pub type Finder {
  pub readonly layout: Profile,
  known: List<Known> = [],
  ids: Map<State, StateId> = Map(),
  moves_by_marker: Map<Text, Map<StateId, List<Move>>> = Map(),
}

// After a field, a coarse state and the repairs that it took to get there.
pub data Stop { state: State, repairs: Size }

// Each stop has the slots of its open groups that a later field may still be put in.
pub type Stops = Map<Stop, List<SlotId>>

pub fn Finder.new(layout: Profile) -> Finder { Finder { layout } }

// For each field after the headword, the stops that are on some route with the fewest repairs.
pub fn Finder.cheapest_stops(edit self, markers: [Text]) -> List<Stops> {
  // Most entries need few repairs, and a small budget leaves few states to try. This ends, since
  // every field can be set aside.
  var budget = 0
  loop {
    if @stops_within(markers, budget) is some(stops) { return stops }
    budget += 1 + budget / 2
  }
}

fn Finder.stops_within(edit self, markers: [Text], budget: Int) -> List<Stops>? {
  var layers: List<Layer> = [Map.of_pairs([(@id_of(State.after_headword()), Size(0))])]
  var limit = budget
  for at, marker in markers {
    // An unknown marker takes a repair on every route. If the budget had to cover that, the fields
    // before it could spend it on needless ones.
    if @layout.slots_for(marker).is_empty() { limit += 1 }

    @learn_moves(layers[at], marker)
    layers.push(@advance(layers[at], marker, limit))
  }

  last = layers[markers.size]
  least = try last.map((id, repairs) => repairs + @known[id].closing).min()
  if least > limit { return none }

  @trace_back(markers, layers, least)
}

// Goes back from the cheapest endings, and keeps the states that lead to one.
fn Finder.trace_back(self, markers: [Text], layers: [Layer], least: Int) -> List<Stops> {
  var kept = Map<(StateId, Size), List<SlotId>>(), stops = List<Stops>()
  for id, repairs in layers[markers.size] {
    if repairs + @known[id].closing == least { kept[(id, repairs)] = [] }
  }

  for at, marker in reverse markers {
    var here: Stops = Map(), earlier = Map<(StateId, Size), List<SlotId>>()
    for (id, repairs), contested in kept {
      here[Stop { state: @known[id].state, repairs }] = contested
    }

    for id, repairs in layers[at] {
      for move in @moves(id, marker) {
        later = kept.get((move.to, Size(repairs + move.repairs))) else continue
        edit contested = earlier.get_or_insert((id, repairs), [])
        for slot in move.contested_before(@layout, later) { contested.push_unique(slot) }
      }
    }

    stops.push(here)
    kept = earlier
  }

  stops.reverse()
  stops
}

// A field that goes into a new group doesn't compete with any in the group before it.
fn Move.contested_before(self, layout: Profile, later: [SlotId]) -> List<SlotId> {
  Placement { slot, new_groups, .. } = @placement else return copy later
  started = layout.slots[slot].ancestors.last_items(new_groups).first() else return later + [slot]
  later.filter(other => not layout.slots[other].ancestors.has(started))
}

fn Finder.advance(self, layer: Layer, marker: Str, budget: Int) -> Layer {
  var next: Layer = Map()
  for id, repairs_so_far in layer {
    for move in @moves(id, marker) {
      repairs = repairs_so_far + move.repairs
      if repairs + @known[move.to].owed > budget { continue }
      edit fewest = next.get_or_insert(move.to, repairs)
      fewest = min(fewest, repairs)
    }
  }

  next
}

fn Finder.moves(self, from: StateId, marker: Str) -> [Move] {
  @moves_by_marker.get(marker)?.get(from) else panic("moves are learned before they're used")
}

fn Finder.learn_moves(edit self, layer: Layer, marker: Text) {
  learned = @moves_by_marker.get_or_insert(marker, Map())
  for from in layer.keys().filter(id => not learned.has(id)) {
    var moves = List<Move>()
    for step in @known[from].state.steps(@layout, @layout.slots_for(marker)) {
      moves.push_unique(Move {
        to: @id_of(step.next.coarse(@layout)),
        repairs: step.strain.repairs,
        placement: step.placement,
      })
    }

    @moves_by_marker.get_or_insert(marker, Map()).put(from, moves)
  }
}

fn Finder.id_of(edit self, state: State) -> StateId {
  if @ids.get(state) is some(id) { return id }

  closing = state.closing_strain(@layout).repairs
  @known.push(Known { state, closing, owed: state.repairs_owed(@layout) })
  @ids[state] = @known.size - 1
  @known.size - 1
}
