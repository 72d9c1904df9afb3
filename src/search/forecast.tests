import random
import ../fixtures
import ../generated

fn least_repairs(markers: Str) -> Int {
  layout = profile.parse(fixtures.full_profile())
  Forecast(layout, Frozen.of(Chart(layout)), fixtures.markers(markers)).least_repairs()
}

test least_repairs {
  "ps ge xv xe xn"                   => 0
  "ps ge zz"                         => 1
  "ps ge rf xv xe rf xv xe"          => 2
  "ps ge rf xv xn xe"                => 1
  "ps ge xv xv xv xe xe xe xn xn xn" => 4
  "et eg ps ge"                      => 1
}

// Prices that some made-up bill has pushed away from halves, often to their limits.
fn random_prices(edit rng: random.Rng, layout: Profile) -> Prices {
  var prices = Prices.halves(layout), bill = Bill(prices)
  for _ in 0..rng.below(30) {
    slot = rng.below(layout.slots.size)
    if rng.below(2) == 0 { bill.add_passing(prices, slot) } else { bill.add_stray(prices, [slot]) }
  }

  for least in 0..=rng.below(30) {
    prices = prices.raising([bill], least * whole_repair) else break
  }

  prices
}

// Its groups are inside one another, and the last few are too deep for the chart to follow exactly.
fn deep_profile_text(edit rng: random.Rng) -> Text {
  var text = `word \lx`
  for depth in 0..9 {
    suffixes = [0, 1].map(_ => profile.Count.all[rng.below(4)].suffix)
    text.add(
      "\n{" ".repeat(depth)}group{suffixes[0]}\n{" ".repeat(depth + 1)}field{suffixes[1]} \\{depth}"
    )
  }

  text
}

fn new_gaps(before: State, after: State) -> List<SlotId> {
  var gaps = copy after.gaps
  for gap in before.gaps {
    if gaps.find(gap) is some(at) { _ = gaps.remove(at) }
  }

  gaps
}

// The search drops a state if this bound is over its budget, so one that's too high loses readings.
test "whatever the prices, no reading takes fewer repairs than the bound at any of its states" (
  seed: u32,
) {
  var rng = random.new(seed)
  layout = profile.parse(
    if rng.below(8) == 0 {
      deep_profile_text(edit rng)
    } else {
      generated.profile_text(edit rng, marker_count: 5)
    }
  )
  chart = Frozen.of(Chart(layout))
  for _ in 0..10 {
    fitting = generated.fitting_markers(edit rng, layout).first_items(12)
    fields = generated.spoiled(edit rng, layout, fitting, mistakes: (0, 2), late_lines: (0, 2))
      .map(marker => layout.slots_for(marker))
    forecast = Forecast.at_prices(chart, fields, random_prices(edit rng, layout))
    var state = State.after_headword()
    var repairs = 0
    var cost = 0
    var bounds: List<Int> = [forecast.total()]
    for at, slots in fields {
      // The cheapest steps come first, and leave the least room under the bound.
      steps = state.steps(layout, slots)
      step = steps[if rng.below(3) == 0 { rng.below(steps.size) } else { 0 }]
      repairs += step.strain.repairs
      cost += if step.is_moved_back or step.placement is none {
        forecast.prices.of_stray(slots)
      } else {
        forecast.prices.of_repairs(step.strain.repairs, new_gaps(state, step.next))
      }

      state = step.next
      bounds.push(cost + forecast.cost_from(layout, at + 1, state.coarse(layout)))
    }

    repairs += state.closing_strain(layout).repairs
    expect bounds.all(bound => bound <= repairs * whole_repair)
  }
}
