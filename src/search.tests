import random
import ./model
import ./samples

fn sketches(
  markers: Str,
  profile_text: Str = samples.profile_text,
  wanted: Size = 9,
) -> List<Text> {
  layout = profile.parse(profile_text)
  var finder = Finder(layout)
  best_readings(edit finder, markers.words().map(word => `\` + word), wanted)
    .map(found => samples.sketch(layout, found))
}

test "an entry that fits is nested as it stands" {
  expect sketches("pl cl sn ge ge xv xe sn ge")
    == ["lx pl nc sense(sn ge ge example(xv xe)) sense(sn ge)"]
  expect sketches("ge xv xe ge") == ["lx sense(ge example(xv xe)) sense(ge)"]
}

test "a missing field is noted, in preference to setting a line aside" {
  expect sketches("") == ["lx | missing sense at 0"]
  expect sketches("ge xv") == ["lx sense(ge example(xv)) | missing sense.example.translation at 2"]
}

test "a field is lifted out of the middle of a sense" {
  expect sketches("ge pl xv xe") == ["lx sense(ge example(xv xe)) pl | moved plural at 2"]
}

test "a whole group can be out of order" {
  profile_text = "w \\lx\nplural?\n  form \\pl\n  class \\nc\nmeaning+ \\ge"
  expect sketches("ge ge pl nc", profile_text) == ["lx ge ge plural(pl nc) | moved plural at 3"]
}

test "of two fields for one slot, the one that's in order keeps it" {
  expect sketches("pl nc ge pl") == ["lx pl nc sense(ge) | set aside 4"]
  expect sketches("nc pl nc ge") == ["lx pl nc sense(ge) | set aside 1"]
  expect sketches("pl pl ge") == ["lx pl sense(ge) | set aside 2", "lx pl sense(ge) | set aside 1"]
}

test "two fields for one slot are rivals even if both are out of order" {
  expect sketches("ge xv xe ge pl pl") == [
    "lx sense(ge example(xv xe)) sense(ge) pl | moved plural at 5 | set aside 6",
    "lx sense(ge example(xv xe)) sense(ge) pl | set aside 5 | moved plural at 6",
  ]
}

test "an unknown marker is set aside" {
  expect sketches("sn zz ge") == ["lx sense(sn ge) | set aside 2"]
}

test "readings that are equally strained are rivals, and the innermost comes first" {
  profile_text = "w \\lx\nsense+\n  meaning \\ge\n  note? \\nt\nnote? \\nt"
  expect sketches("ge nt", profile_text) == ["lx sense(ge nt)", "lx sense(ge) nt"]
  expect sketches("ge nt", profile_text, wanted: 1) == ["lx sense(ge nt)"]
}

test "many ways to blame a wrong order don't hide a real rival" {
  found = sketches("pl pl" + " ge xe xv".repeat(40), wanted: 3)
  expect found.size == 2
}

test "a line that could have been replaced in either of two slots doesn't hide a real rival" {
  profile_text = "w \\lx\npl? \\pl\nsense\n  sn \\sn\n  ge \\ge\n  nt? \\nt\nnt? \\nt"
  expect sketches("pl pl sn nt ge nt nt", profile_text, wanted: 2).size == 2
}

test "senses whose thirty pairs of fields are all swapped don't take forever" {
  var profile_text = "w \\lx\nsense+\n number \\sn", sense = " sn"
  for pair in 0..30 {
    profile_text.add("\n english{pair}? \\e{pair}\n french{pair}? \\f{pair}")
    sense.add(" f{pair} e{pair}")
  }

  expect sketches(sense.repeat(2), profile_text)[0].count("|") == 60
}

// With so few markers, many of them could fill several slots.
fn random_marker(edit rng: random.Rng) -> Text { `\` + "{rng.below(5)}" }

fn random_slots(edit rng: random.Rng, depth: Int) -> Text {
  var text = ""
  for position in 0..=rng.below(3) {
    text.add("\n{" ".repeat(depth)}slot{position}{profile.Count.all[rng.below(4)].suffix}")
    is_group = depth < 3 and rng.below(3) == 0
    text.add(
      if is_group { random_slots(edit rng, depth + 1) } else { " " + random_marker(edit rng) }
    )
  }

  text
}

fn random_profile(edit rng: random.Rng) -> Profile {
  profile.parse(`word \lx` + random_slots(edit rng, 0))
}

fn items_of(found: Reading) -> List<model.Item> {
  var items = found.nodes.map(node => model.Item { slot: node.slot, parent: 0, field: node.first })
  for parent, node in found.nodes {
    for child in node.children { items[child].parent = parent }
  }

  items
}

test "finds the readings that trying every tree does" (seed: u32) {
  set_time_limit(120s)
  var rng = random.new(seed)
  layout = random_profile(edit rng)
  var finder = Finder(layout)  // What it learns from one entry mustn't mislead it on the next.
  for _ in 0..5 {
    used = layout.slots[2..].flat_map(slot => slot.markers)
    markers = List.filled_by(rng.below(6), _ => used[rng.below(used.size)])
    solutions = model.best_solutions(layout, markers)
    found = best_readings(edit finder, markers, 100_000)
    for candidate in found {
      expect candidate.repairs.size == solutions[0].cost.0
      expect solutions.any(solution => solution.items == items_of(candidate))
    }

    trees = found.map(candidate => items_of(candidate))
    expect Set.of(trees).size == trees.size
    for solution in solutions { expect trees.has(solution.items) }

    // Asking for fewer gives the same ones first.
    expect best_readings(edit finder, markers, 2) == found.first_items(2)
  }
}

// The markers of a group that fits the profile.
fn fitting_markers(edit rng: random.Rng, layout: Profile, group: SlotId) -> List<Text> {
  var markers = List<Text>()
  for id in layout.slots[group].children {
    slot = layout.slots[id]
    least = if slot.count.is_required { 1 } else { 0 }
    most = if slot.count.repeats { 3 } else { 1 }
    for _ in 0..least + rng.below(most - least + 1) {
      var inner = slot.markers
      while inner.is_empty() { inner = fitting_markers(edit rng, layout, id) }
      markers.append(inner)
    }
  }

  markers
}

test "an entry that fits its profile is never repaired" (seed: u32) {
  var rng = random.new(seed)
  layout = random_profile(edit rng)
  var finder = Finder(layout)
  markers = fitting_markers(edit rng, layout, profile.entry)
  expect best_readings(edit finder, markers[1..], 3).all(found => found.repairs.is_empty())
}
