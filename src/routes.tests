import random
import ./generated

// The work that an entry takes, as the number of states that the search comes across.
fn states_tried(layout: Profile, markers: [Text]) -> Size {
  var finder = Finder(layout)
  _ = finder.cheapest_routes(markers)
  finder.known.size
}

test "unknown markers don't widen the search, wherever they are" (seed: u32) {
  var rng = random.new(seed)
  layout = profile.parse(generated.profile_text(edit rng, marker_count: 5))
  fitting = generated.fitting_markers(edit rng, layout).first_items(20)
  markers = generated.with_mistakes(edit rng, layout, fitting, rng.below(3))
  var cluttered = copy markers
  for _ in 0..=rng.below(8) { cluttered.insert(rng.below(cluttered.size + 1), `\zz`) }
  expect states_tried(layout, cluttered) == states_tried(layout, markers)
}
