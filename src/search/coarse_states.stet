// The coarse states that the search has come across, and the transitions between them.
//
// Whether an optional field is already filled only decides if a line is moved or set aside, and
// either is one repair. So repairs can be counted on coarse states, which forget that, and forget
// their gaps too. There are few enough of those to number them, and to remember their transitions
// from one entry to the next.
import ../profile { Profile, SlotId }
import ../reading { Placement }
import ./gaps { Bound, Pool, Pools }
import ./nesting { State }

pub type StateId = Size

// `closing` is the repairs that ending the entry there takes, and `owed` is those that any way of
// going on will.
pub data Known { state: State, closing: Size, owed: Size }

// Where a transition puts its field, and the gaps that it leaves. Many transitions share each one.
pub data Effect { placement: Placement, gaps: List<SlotId>, bound: Bound }

// A field that's set aside or moved back needs none, since it leaves a coarse state as it is.
pub data Transition { to: StateId, repairs: Size, effect: Size }

// For one marker, the pools that it could be moved back to and the transitions that are known.
pub data Transitions { pools: List<Pool>, from: Map<StateId, List<Transition>> = Map() }

pub type CoarseStates {
  pub readonly layout: Profile,
  pub readonly pools: Pools,
  pub readonly known: List<Known> = [],
  pub readonly by_marker: Map<Text, Transitions> = Map(),
  ids: Map<State, StateId> = Map(),
  effects: Map<Effect, Size> = Map(),  // each with its position
}

// The state just after the headword.
pub const start: StateId = 0

pub fn CoarseStates.new(layout: Profile) -> CoarseStates {
  var states = CoarseStates { layout, pools: Pools(layout) }
  _ = states.number(State.after_headword())
  states
}

// The coarse state that a full one comes to, if that has been met.
pub fn CoarseStates.find(self, state: State) -> StateId? { try @ids.get(state.coarse(@layout)) }

pub fn CoarseStates.effect_of(self, transition: Transition) -> read Effect {
  @effects.key_at(transition.effect)
}

// Works out any transitions for this marker that aren't known yet, from each of these states.
pub fn CoarseStates.learn(edit self, marker: Text, origins: [StateId]) {
  learned = @by_marker.get_or_insert_by(marker, () => Transitions {
    pools: @pools.of(@layout.slots_for(marker)),
  })

  for from in origins.filter(id => not learned.from.has(id)) {
    var transitions = List<Transition>()
    for step in @known[from].state.steps(@layout, @layout.slots_for(marker)) {
      effect = Effect {
        placement: step.placement else continue,
        gaps: step.next.gaps,
        bound: Bound(@pools, step.strain.repairs, step.next.gaps),
      }

      transitions.push_unique(Transition {
        to: @number(step.next.coarse(@layout)),
        repairs: step.strain.repairs,
        effect: @effects.get_or_insert(effect, @effects.size),
      })
    }

    @by_marker[marker].from[from] = transitions
  }
}

fn CoarseStates.number(edit self, state: State) -> StateId {
  if @ids.get(state) is some(id) { return id }

  closing = state.closing_strain(@layout).repairs
  @known.push(Known { state, closing, owed: state.repairs_owed(@layout) })
  @ids[state] = @known.size - 1
  @known.size - 1
}
