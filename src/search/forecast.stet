// A lower bound on the repairs that the rest of an entry will take, from any state.
//
// It's the cost of the cheapest way through the ./chart. Any ./pricing give a true bound, so the
// hunt for those that give the highest only bears on the search's speed, and never on its answer.
// This is a Lagrangian relaxation, with the prices as its multipliers.
import ../profile { Profile, SlotId }
import ./chart { Chart, Exit }
import ./nesting { State }
import ./pricing { Bill, Prices, whole_repair }

// This is far above any real cost, and far below an overflow.
const impossible = 1 << 60

pub type Forecast {
  chart: Frozen<Chart>,
  pub readonly prices: Prices,
  costs: List<List<Int>>,  // from each spot, before each field and then at the end
}

// `markers` has one for each field after the headword.
pub fn Forecast.new(layout: Profile, chart: Frozen<Chart>, markers: [Text]) -> Forecast {
  fields = markers.map(marker => layout.slots_for(marker))
  var best = Forecast.at_prices(chart, fields, Prices.halves(layout))

  // It tries prices at which all the ways that have been cheapest so far would cost `gain` more
  // than the best bound. Either they raise it, or they turn up another way, or it hopes for less.
  var bills: List<Bill> = [best.cheapest_bill(fields)]
  var gain = whole_repair * fields.count(slots => not slots.is_empty())
  while gain > whole_repair / 8 {
    raised = best.prices.raising(bills, best.total() + gain) else {
      gain /= 2
      continue
    }

    tried = Forecast.at_prices(chart, fields, raised)
    bill = tried.cheapest_bill(fields)
    if bills.has(bill) and tried.total() <= best.total() + gain / 2 { gain /= 2 }
    bills.push_unique(bill)
    if tried.total() > best.total() { best = tried }
  }

  best
}

fn Forecast.total(self) -> Int { @costs[0][@chart.spot_of(State.after_headword())] }

// No reading of the whole entry takes fewer.
pub fn Forecast.least_repairs(self) -> Int { @total().ceil_div(whole_repair) }

// The least that the fields from `at` on can cost at these prices, after a state.
pub fn Forecast.cost_from(self, layout: Profile, at: Size, state: State) -> Int {
  var cost = @costs[at][@chart.spot_of(state)]

  // The chart charges for a slot as it's passed, but a state has yet to pay, and only if it's
  // empty.
  for group in state.open {
    for child in layout.slots[group.slot].children {
      is_filled = group.filled.has(child)
      if child < group.reached and not is_filled { cost += @prices.of_passing(child) }
      if child > group.reached and is_filled { cost -= @prices.of_passing(child) }
    }
  }

  cost
}

// The next field's slots, what it costs as a stray, and the costs from each spot after it.
data Next { slots: [SlotId], stray: Int, costs: [Int] }

fn Forecast.next(self, fields: [[SlotId]], at: Size) -> Next? {
  slots = try fields.get(at)
  Next { slots, stray: @prices.of_stray(slots), costs: @costs[at + 1] }
}

fn Forecast.at_prices(chart: Frozen<Chart>, fields: [[SlotId]], prices: Prices) -> Forecast {
  var found = Forecast { chart, prices, costs: List.filled(fields.size + 1, List<Int>()) }
  for at in reverse 0..found.costs.size {
    next = found.next(fields, at)
    var costs = List<Int>()
    for spot, exits in chart.exits {
      var least = if next is none and spot == chart.end { 0 } else { impossible }
      for exit in exits { least = min(least, cost_by(exit, prices, costs, next)) }
      costs.push(least)
    }

    found.costs[at] = costs
  }

  found
}

// `costs` are those from the spots before the next field.
inline fn cost_by(exit: Exit, prices: Prices, costs: [Int], next: Next?) -> Int {
  match exit.action {
    :nothing => costs[exit.to]
    :pass(slot) => costs[exit.to] + prices.of_passing(slot)
    :move_group(slot) => costs[exit.to] + whole_repair - prices.of_passing(slot)
    :place(slot) if next is some(field) and field.slots.has(slot) => field.costs[exit.to]
    :start_with(slot) if next is some(field) and field.slots.has(slot) =>
      field.costs[exit.to] + field.stray
    :stray if next is some(field) => field.costs[exit.to] + field.stray
    else => impossible
  }
}

fn Forecast.cheapest_bill(self, fields: [[SlotId]]) -> Bill {
  var bill = Bill(@prices), at = 0, spot = @chart.spot_of(State.after_headword())
  while at < fields.size or spot != @chart.end {
    next = @next(fields, at)
    Exit { action, to } = @chart.exits[spot].min_by(
      exit => cost_by(exit, @prices, @costs[at], next)
    ) else panic("a spot on the cheapest way has an exit")
    match action {
      :nothing | :place(_) => {}
      :pass(slot) => bill.add_passing(@prices, slot)
      :move_group(slot) => bill.add_stray(@prices, [slot])
      :start_with(_) | :stray => bill.add_stray(@prices, fields[at])
    }

    if action.takes_field() { at += 1 }
    spot = to
  }

  bill
}
