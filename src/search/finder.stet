// Finds the routes through an entry that need the fewest repairs, by sweeping it with ever higher
// limits. Which limits it tries, and when it makes a forecast, only bear on speed.
import ../profile { Profile }
import ./chart { Chart }
import ./coarse_states { CoarseStates }
import ./forecast { Forecast }
import ./pricing { Prices }
import ./routes { Routes }
import ./sweep { Sweep }

// A forecast is worth its time once a layer has more states than this.
const usual_crowd = 30

// It serves a whole dictionary, and keeps what it has worked out about the profile.
pub type Finder {
  pub readonly states: CoarseStates,
  crowd: Size,
  halves: Prices,                // for when there's no forecast
  chart: Frozen<Chart>? = none,  // made when it's first needed
}

pub fn Finder.new(layout: Profile, crowd: Size = usual_crowd) -> Finder {
  Finder { states: CoarseStates(layout), crowd, halves: Prices.halves(layout) }
}

pub fn Finder.layout(self) -> read Profile { @states.layout }

// `markers` has one for each field after the headword.
pub fn Finder.cheapest_routes(edit self, markers: [Text]) -> Routes {
  // Most entries need few repairs, and a low limit leaves few states to try. This ends, since every
  // field can be set aside.
  var budget = Budget(@layout().unknown_count(markers)), forecast: Forecast? = none
  loop {
    swept = Sweep(edit @states, markers, budget.limit(), forecast, @halves)
    if routes.cheapest(@states, markers, swept, budget.fewest) is some(found) { return found }

    if forecast is not none {
      budget.raise_slowly(swept.layers.sum(layer => layer.size))
    } else if swept.layers.all(layer => layer.size <= @crowd) {
      budget.raise_by_half()
    } else {
      // An entry that needs many repairs could spend them all on its first few fields, and so reach
      // almost any state. A forecast keeps back those that the later fields will need.
      made = @forecast_for(markers)
      budget = Budget(max(budget.limit() + 1, made.least_repairs()))
      forecast = made
    }
  }
}

fn Finder.forecast_for(edit self, markers: [Text]) -> Forecast {
  chart = @chart else Frozen.of(Chart(@layout()))
  @chart = chart
  Forecast(@layout(), chart, markers)
}

// The numbers of repairs that the next sweep will try: `span` of them, from the `fewest` that
// hasn't been ruled out.
type Budget {
  first: Int,  // where it began
  fewest: Int,
  span: Int = 1,
  last_size: Size = 0,  // how many states the last sweep with a forecast reached
}

// For an entry that's known to need at least so many.
fn Budget.new(fewest: Int) -> Budget { Budget { first: fewest, fewest } }

fn Budget.limit(self) -> Int { @fewest + @span - 1 }

fn Budget.raise_by_half(edit self) {
  tried = @limit()
  @fewest = tried + 1
  @span = 1 + (tried - @first) / 2
}

// Each repair too many multiplies the states, so this only hurries once most have been reached.
// `size` is how many the last sweep did.
fn Budget.raise_slowly(edit self, size: Size) {
  @fewest = @limit() + 1
  if size < 3 * @last_size { @span *= 2 }
  @last_size = size
}
