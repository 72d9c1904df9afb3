// Narrows the search down to the routes through an entry that need the fewest repairs.
//
// Whether an optional field is already filled only decides if a line is moved or set aside, and
// either is one repair. So repairs can be counted on coarse states, which forget that. There are
// few enough of those to number them, and to remember their steps from one entry to the next.
import ./nesting { State }
import ./profile { Profile }

type StateId = Size

data Known { state: State, closing: Size, owed: Size }

data Move { to: StateId, repairs: Size }

// The fewest repairs with which each state can be reached.
type Layer = Map<StateId, Size>

pub type Finder {
  pub readonly layout: Profile,
  known: List<Known> = [],
  ids: Map<State, StateId> = Map(),
  moves_by_marker: Map<Text, Map<StateId, List<Move>>> = Map(),
}

// After a field, a coarse state and the repairs that it took to get there.
pub data Stop { state: State, repairs: Size }

pub fn Finder.new(layout: Profile) -> Finder { Finder { layout } }

// For each field after the headword, the stops that are on some route with the fewest repairs.
pub fn Finder.cheapest_stops(edit self, markers: [Text]) -> List<Set<Stop>> {
  // Most entries need few repairs, and a small budget leaves few states to try. This ends, since
  // every field can be set aside.
  var budget = 0
  loop {
    if @stops_within(markers, budget) is some(stops) { return stops }
    budget += 1 + budget / 2
  }
}

fn Finder.stops_within(edit self, markers: [Text], budget: Int) -> List<Set<Stop>>? {
  var layers: List<Layer> = [Map.of_pairs([(@id_of(State.after_headword()), Size(0))])]
  for at, marker in markers {
    @learn_moves(layers[at], marker)
    layers.push(@advance(layers[at], marker, budget))
  }

  last = layers[markers.size]
  least = try last.map((id, repairs) => repairs + @known[id].closing).min()
  if least > budget { return none }

  // Going back from the cheapest endings, this keeps the states that lead to one.
  var stops = List<Set<Stop>>()
  var kept = last.filter((id, repairs) => repairs + @known[id].closing == least)
  for at, marker in reverse markers {
    stops.push(Set.of(kept.map((id, repairs) => Stop { state: @known[id].state, repairs })))
    kept = layers[at].filter((id, repairs) => {
      @moves(id, marker).any(move => kept.get(move.to) == repairs + move.repairs)
    })
  }

  stops.reverse()
  stops
}

fn Finder.advance(self, layer: Layer, marker: Str, budget: Int) -> Layer {
  var next: Layer = Map()
  for id, repairs_so_far in layer {
    for move in @moves(id, marker) {
      repairs = repairs_so_far + move.repairs
      if repairs + @known[move.to].owed > budget { continue }
      edit fewest = next.get_or_insert(move.to, repairs)
      fewest = min(fewest, repairs)
    }
  }

  next
}

fn Finder.moves(self, from: StateId, marker: Str) -> [Move] {
  @moves_by_marker.get(marker)?.get(from) else panic("moves are learned before they're used")
}

fn Finder.learn_moves(edit self, layer: Layer, marker: Text) {
  learned = @moves_by_marker.get_or_insert(marker, Map())
  for from in layer.keys().filter(id => not learned.has(id)) {
    var moves = List<Move>()
    for step in @known[from].state.steps(@layout, @layout.slots_for(marker)) {
      moves.push_unique(Move {
        to: @id_of(step.next.coarse(@layout)),
        repairs: step.strain.repairs,
      })
    }

    @moves_by_marker.get_or_insert(marker, Map()).put(from, moves)
  }
}

fn Finder.id_of(edit self, state: State) -> StateId {
  if @ids.get(state) is some(id) { return id }

  closing = state.closing_strain(@layout).repairs
  @known.push(Known { state, closing, owed: state.repairs_owed(@layout) })
  @ids[state] = @known.size - 1
  @known.size - 1
}
