// A lower bound on the repairs that the rest of an entry will take, from any state.
//
// It's the cost of the cheapest way through ./chart. One repair can mend both a stray and a
// required slot that was passed without it, so they share its cost: the slot pays a price, and the
// stray pays the rest. Any prices from nothing to a whole repair give a true bound. So the hunt for
// those that give the highest only bears on the search's speed, and never on its answer.
import ./chart { Action, Chart, Exit }
import ./nesting { State }
import ./profile { Profile, SlotId }

// Costs are counted in parts of a repair.
pub const whole_repair = 1 << 16

// This is far above any real cost, and far below an overflow.
const impossible = 1 << 60

// A slot that isn't required costs nothing to pass.
pub type Prices { by_slot: List<Int> }

pub fn Prices.halves(layout: Profile) -> Prices {
  Prices {
    by_slot: layout.slots.map(slot => if slot.count.is_required { whole_repair / 2 } else { 0 }),
  }
}

// For a field that's moved or set aside, and could fill these slots.
pub fn Prices.of_stray(self, slots: [SlotId]) -> Int {
  whole_repair - (slots.map(slot => @by_slot[slot]).max() else 0)
}

// For some repairs, of which the `gaps` may yet be shared with fields that are moved back.
pub fn Prices.of_repairs(self, repairs: Size, gaps: [SlotId]) -> Int {
  repairs * whole_repair - gaps.sum(gap => whole_repair - @by_slot[gap])
}

// Adds `step` times each slope to its slot's price, as far as a price can go.
fn Prices.shifted(self, slopes: [Int], step: Int) -> Prices {
  Prices {
    by_slot: List.filled_by(
      slopes.size,
      slot => (@by_slot[slot] + step * slopes[slot]).clamp(0, whole_repair),
    ),
  }
}

pub type Forecast {
  chart: Frozen<Chart>,
  pub readonly prices: Prices,
  costs: List<List<Int>>,  // from each spot, before each field and then at the end
}

// `markers` has one for each field after the headword.
pub fn Forecast.new(layout: Profile, ways: Frozen<Chart>, markers: [Text]) -> Forecast {
  fields = markers.map(marker => layout.slots_for(marker))
  var best = Forecast.at_prices(ways, fields, Prices.halves(layout)), latest = copy best

  // Each step is as long as it would take to beat the best by `gain`, if the slopes held. When a
  // few in a row have come nowhere near that, it hopes for less.
  var gain = whole_repair * (1 + fields.count(slots => not slots.is_empty()) / 16), misses = 0
  while gain > whole_repair / 8 {
    slopes = latest.slopes(layout, fields)
    steepness = slopes.sum(slope => slope * slope)
    if steepness == 0 { break }

    step = (best.total() + gain - latest.total()).ceil_div(steepness)
    latest = Forecast.at_prices(
      ways,
      fields,
      latest.prices.shifted(peers(layout).map(peer => slopes[peer]), step),
    )
    misses = if latest.total() > best.total() + gain / 8 { 0 } else { misses + 1 }
    if latest.total() > best.total() { best = latest }
    if misses == 4 {
      gain /= 2
      misses = 0
    }
  }

  best
}

// Required fields that have the same markers share a price. This gives the first of them for each.
fn peers(layout: Profile) -> List<SlotId> {
  var first_by_markers = Map<List<Text>, SlotId>()
  List.filled_by(layout.slots.size, id => {
    slot = layout.slots[id]
    if slot.is_group() or not slot.count.is_required { return SlotId(id) }
    first_by_markers.get_or_insert(slot.markers.sorted(), id)
  })
}

fn Forecast.total(self) -> Int { @costs[0][@chart.spot_of(State.after_headword())] }

// No reading of the whole entry takes fewer.
pub fn Forecast.least_repairs(self) -> Int { @total().ceil_div(whole_repair) }

// The least that the fields from `at` on can cost at these prices, after a state.
pub fn Forecast.cost_from(self, layout: Profile, at: Size, state: State) -> Int {
  var cost = @costs[at][@chart.spot_of(state)]

  // The chart charges for a slot as it's passed, but a state has yet to pay, and only if it's
  // empty.
  for group in state.open {
    for child in layout.slots[group.slot].children {
      is_filled = group.filled.has(child)
      if child < group.reached and not is_filled { cost += @prices.by_slot[child] }
      if child > group.reached and is_filled { cost -= @prices.by_slot[child] }
    }
  }

  cost
}

// The next field's slots, what it costs as a stray, and the costs from each spot after it.
data Next { slots: [SlotId], stray: Int, costs: [Int] }

fn Forecast.next(self, fields: [[SlotId]], at: Size) -> Next? {
  slots = try fields.get(at)
  Next { slots, stray: @prices.of_stray(slots), costs: @costs[at + 1] }
}

fn Forecast.at_prices(ways: Frozen<Chart>, fields: [[SlotId]], prices: Prices) -> Forecast {
  var found = Forecast { chart: ways, prices, costs: List.filled(fields.size + 1, List<Int>()) }
  for at in reverse 0..found.costs.size {
    next = found.next(fields, at)
    var costs = List<Int>()
    for spot, exits in ways.exits {
      var least = if next is none and spot == ways.end { 0 } else { impossible }
      for exit in exits { least = min(least, cost_by(exit, prices, costs, next)) }
      costs.push(least)
    }

    found.costs[at] = costs
  }

  found
}

// `costs` are those from the spots before the next field.
inline fn cost_by(exit: Exit, prices: Prices, costs: [Int], next: Next?) -> Int {
  match exit.action {
    :nothing => costs[exit.to]
    :pass(slot) => costs[exit.to] + prices.by_slot[slot]
    :move_group(slot) => costs[exit.to] + whole_repair - prices.by_slot[slot]
    :place(slot) if next is some(field) and field.slots.has(slot) => field.costs[exit.to]
    :start_with(slot) if next is some(field) and field.slots.has(slot) =>
      field.costs[exit.to] + field.stray
    :stray if next is some(field) => field.costs[exit.to] + field.stray
    else => impossible
  }
}

// How the cost of a cheapest way changes with each price, where that has room to raise it. A shared
// price is counted at the first of its slots.
fn Forecast.slopes(self, layout: Profile, fields: [[SlotId]]) -> List<Int> {
  peer = peers(layout)
  var slopes = layout.slots.map(_ => 0), at = 0, spot = @chart.spot_of(State.after_headword())
  while at < fields.size or spot != @chart.end {
    next = @next(fields, at)
    Exit { action, to } = @chart.exits[spot].min_by(
      exit => cost_by(exit, @prices, @costs[at], next)
    ) else panic("a spot on the cheapest way has an exit")
    match action {
      :nothing | :place(_) => {}
      :pass(slot) => slopes[peer[slot]] += 1
      :move_group(slot) => slopes[slot] -= 1
      :start_with(_) | :stray => {
        required = fields[at].filter(slot => layout.slots[slot].count.is_required)
        if required.max_by(slot => @prices.by_slot[slot]) is some(slot) { slopes[peer[slot]] -= 1 }
      }
    }

    if action.takes_field() { at += 1 }
    spot = to
  }

  for slot, edit slope in slopes {
    if @prices.by_slot[slot] == if slope < 0 { 0 } else { whole_repair } { slope = 0 }
  }

  slopes
}
