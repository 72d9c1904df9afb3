import random
import ../fixtures
import ../generated
import ../profile

// The work that an entry takes, as the number of states that the search comes across.
fn states_tried(layout: Profile, markers: [Text], crowd: Size = usual_crowd) -> Size {
  var finder = Finder(layout, crowd)
  _ = finder.cheapest_routes(markers)
  finder.states.known.size
}

test "unknown markers don't widen the search, wherever they are" (seed: u32) {
  var rng = random.new(seed)
  layout = profile.parse(generated.profile_text(edit rng, marker_count: 5))
  fitting = generated.fitting_markers(edit rng, layout).first_items(20)
  markers = generated.spoiled(edit rng, layout, fitting, mistakes: (0, 2))
  var cluttered = copy markers
  for _ in 0..=rng.below(8) { cluttered.insert(rng.below(cluttered.size + 1), `\zz`) }
  expect states_tried(layout, cluttered) == states_tried(layout, markers)
}

test "whatever line is always lost, doubled or misplaced, more subentries don't widen the search" (
  seed: u32,
) {
  set_time_limit(120s)
  var rng = random.new(seed)
  layout = profile.parse(fixtures.full_profile())
  var body = fixtures.markers("va ps nc pl sn ge gn rf xv xe xn cf nt et")
  at = rng.below(body.size)
  match rng.below(3) {
    0 => _ = body.remove(at)
    1 => body.insert(at, body[at])
    else => {
      line = body.remove(at)
      body.insert(rng.below(body.size + 1), line)
    }
  }

  // The profile has some hundreds of thousands of states.
  (short, long) = (List.filled(5, body).join([`\se`]), List.filled(13, body).join([`\se`]))
  expect states_tried(layout, long, crowd: 0) < 10_000
  expect states_tried(layout, long) <= 2 * states_tried(layout, short)
}
