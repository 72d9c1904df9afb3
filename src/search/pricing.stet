// One repair can mend both a field that's out of order and a required slot that was passed without
// it. So the two can share its cost: the slot pays a price, and the field pays the rest. Whatever
// the prices, a reading then costs no more than its repairs.
import ../profile { Profile, SlotId }

// Costs are counted in parts of a repair.
pub const whole_repair = 1 << 16

// How long to look for higher prices. Giving up too soon only leaves a bound lower.
const tries = 200

pub type Prices {
  amounts: List<Int>,  // from nothing to a whole repair
  // The position of each required slot's. Fields that have the same markers share one.
  positions: List<Size?>,
}

pub fn Prices.halves(layout: Profile) -> Prices {
  var by_markers = Map<(List<Text>, SlotId?), Size>(), positions = List<Size?>()
  for id, slot in layout.slots {
    key = (slot.markers.sorted(), if slot.is_group() { some(SlotId(id)) } else { none })
    positions.push(
      if slot.count.is_required { by_markers.get_or_insert(key, by_markers.size) } else { none }
    )
  }

  Prices { amounts: List.filled(by_markers.size, whole_repair / 2), positions }
}

pub fn Prices.of_passing(self, slot: SlotId) -> Int { @amounts[@positions[slot] else return 0] }

// For a field or a group that's moved or set aside, and could fill these slots.
pub fn Prices.of_stray(self, slots: [SlotId]) -> Int {
  whole_repair - (slots.map(slot => @of_passing(slot)).max() else 0)
}

// For some repairs, of which the `gaps` may yet be shared with fields that are moved back.
pub fn Prices.of_repairs(self, repairs: Size, gaps: [SlotId]) -> Int {
  repairs * whole_repair - gaps.sum(gap => whole_repair - @of_passing(gap))
}

// What one way to place an entry's fields costs: some whole repairs, and each price so many times.
pub type Bill { repairs: Int = 0, times: List<Int> }

pub fn Bill.new(prices: Prices) -> Bill { Bill { times: prices.amounts.map(_ => 0) } }

pub fn Bill.add_passing(edit self, prices: Prices, slot: SlotId) {
  if prices.positions[slot] is some(position) { @times[position] += 1 }
}

pub fn Bill.add_stray(edit self, prices: Prices, slots: [SlotId]) {
  @repairs += 1
  dearest =
    slots.filter_map(slot => prices.positions[slot]).max_by(position => prices.amounts[position])
  if dearest is some(position) { @times[position] -= 1 }
}

// A condition on the prices: when each is taken so many `times`, they come to at least `least`.
data Demand { times: List<F64>, least: F64 }

fn dot(a: [F64], b: [F64]) -> F64 {
  var sum = 0.0
  for at, item in a { sum += item * b[at] }
  sum
}

fn Demand.shortfall(self, amounts: [F64]) -> F64 { @least - dot(@times, amounts) }

// Prices near these at which each of the bills comes to about `least` or more, if it finds any.
//
// Those demands are linear inequalities, and so are the limits on each price. They're solved by
// Agmon and Motzkin's relaxation method, which keeps stepping just far enough to meet the one
// that's furthest from being met. Each step is deflected by the last, as in Camerini, Fratta and
// Maffioli's subgradient method.
pub fn Prices.raising(self, bills: [Bill], least: Int) -> Prices? {
  var demands = bills.map(bill => Demand {
    times: bill.times.map(times => F64(times)),
    least: F64(least - bill.repairs * whole_repair),
  })

  for position in 0..@amounts.size {
    for (sign, limit) in [(1.0, 0), (-1.0, -whole_repair)] {
      times = List.filled_by(@amounts.size, at => if at == position { sign } else { 0.0 })
      demands.push(Demand { times, least: F64(limit) })
    }
  }

  var amounts = @amounts.map(amount => F64(amount)), heading = amounts.map(_ => 0.0)
  for _ in 0..tries {
    worst = try demands.max_by(demand => demand.shortfall(amounts))
    shortfall = worst.shortfall(amounts)
    if shortfall < 1.0 {
      return Prices {
        ..self,
        amounts: amounts.map(amount => amount.round().to_int_clamped(0, whole_repair)),
      }
    }

    // It meets that demand without undoing the last step, or it would zigzag between two of them.
    undoing = -dot(worst.times, heading)
    kept = if undoing > 0.0 { undoing / dot(heading, heading) } else { 0.0 }
    for at, edit part in heading { part = worst.times[at] + kept * part }
    steepness = dot(heading, heading)
    if steepness < 1e-9 { return none }
    for at, edit amount in amounts { amount += heading[at] * shortfall / steepness }
  }

  none
}
