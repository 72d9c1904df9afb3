// A chart of the ways through a profile, which is far smaller than the search's states.
//
// It only follows what comes in order. A field that doesn't is a stray, and leaves no trace. After
// a group that was moved, it forgets how far the group around it had come. So every reading has a
// way through the chart, but not every way is a reading.
import ../profile { Profile, Slot, SlotId }
import ./nesting { State }

// Each level doubles the spots. A deeper group ends as a moved one does, which only adds ways.
const exact_depth = 6

pub type Action =
  | nothing
  | pass(SlotId)        // goes on without a required slot
  | move_group(SlotId)  // starts a group out of order
  | place(SlotId)       // takes a field, in order
  | start_with(SlotId)  // takes a stray, as the first field of its group
  | stray               // takes any field

// A group can't end while it's empty. After a moved group inside it, it's resumed at any slot.
type Phase = empty | open | resuming

// The innermost open group, and whether it and each of those around it was moved.
data Spot { group: SlotId, reached: SlotId, phase: Phase, were_moved: List<Bool> }

pub type SpotId = Size

pub data Exit { action: Action, to: SpotId }

pub type Chart {
  // For each spot. An exit that takes no field leads to a spot with a smaller id.
  pub readonly exits: List<List<Exit>>,
  pub readonly end: SpotId,
  ids: Map<Spot, SpotId>,
}

pub fn Action.takes_field(self) -> Bool { self is :place(_) | :start_with(_) | :stray }

pub fn Chart.new(layout: Profile) -> Chart {
  start = Spot.of(State.after_headword())
  var ids = Map<Spot, SpotId>(), waiting: List<Spot> = [start]
  while waiting.pop() is some(spot) { number(layout, spot, edit ids, edit waiting) }

  exits =
    ids.keys().map(spot => spot.exits(layout).map(((action, to)) => Exit { action, to: ids[to] }))
  last = layout.slots[profile.entry].children.last() else panic("an entry has a headword")
  Chart { exits, end: ids[Spot { ..start, reached: last }], ids }
}

pub fn Chart.spot_of(self, state: State) -> SpotId { @ids[Spot.of(state)] }

fn number(layout: Profile, spot: Spot, edit ids: Map<Spot, SpotId>, edit waiting: List<Spot>) {
  if ids.has(spot) { return }

  for (action, to) in spot.exits(layout) {
    if action.takes_field() { waiting.push(to) } else { number(layout, to, edit ids, edit waiting) }
  }

  ids[spot] = ids.size
}

fn Spot.of(state: State) -> Spot {
  were_moved = List.filled_by(state.open.size - 1, depth => {
    state.open[depth].reached != state.open[depth + 1].slot or depth >= exact_depth
  })

  innermost = state.open[were_moved.size]
  Spot { group: innermost.slot, reached: innermost.reached, phase: :open, were_moved }
}

fn Spot.starting(self, group: SlotId, is_moved: Bool) -> Spot {
  were_moved = @were_moved + [is_moved or @were_moved.size >= exact_depth]
  Spot { group, reached: group, phase: :empty, were_moved }
}

fn Spot.ending(self, parent: SlotId) -> Spot {
  were_moved = @were_moved[..@were_moved.size - 1]
  if @were_moved.last() == true {
    Spot { group: parent, reached: parent, phase: :resuming, were_moved }
  } else {
    Spot { group: parent, reached: @group, phase: :open, were_moved }
  }
}

fn Spot.in_order(self, layout: Profile, child: SlotId) -> (Action, Spot) {
  if layout.slots[child].is_group() { return (:nothing, @starting(child, is_moved: false)) }
  (:place(child), Spot { ..self, reached: child, phase: :open })
}

fn Spot.exits(self, layout: Profile) -> List<(Action, Spot)> {
  Slot { children, ancestors, .. } = layout.slots[@group]
  if @phase is :resuming {
    return ([@group] + children).map(
      reached => (Action.nothing, Spot { ..self, reached, phase: :open })
    )
  }

  var exits = List<(Action, Spot)>()
  if @phase is :open and @reached != @group and layout.slots[@reached].count.repeats {
    exits.push(@in_order(layout, @reached))
  }

  if children.first_where(child => child > @reached) is some(next) {
    passing: Action = if layout.slots[next].count.is_required { :pass(next) } else { :nothing }
    exits.extend([@in_order(layout, next), (passing, Spot { ..self, reached: next })])
  } else if @phase is :open and ancestors.last() is some(parent) {
    exits.push((:nothing, @ending(parent)))
  }

  // What's out of order could have come before any slots were passed.
  if @phase is :empty and @reached != @group { return exits }

  if @phase is :open { exits.push((:stray, self)) }
  for child in children {
    if layout.slots[child].is_group() {
      exits.push((:move_group(child), @starting(child, is_moved: true)))
    } else if @phase is :empty {
      exits.push((:start_with(child), Spot { ..self, phase: :open }))
    }
  }

  exits
}
