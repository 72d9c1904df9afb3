import random
import ../fixtures
import ../generated
import ../outline { Row }
import ./model

fn best_readings(edit finder: Finder, markers: [Text], wanted: Size) -> List<Reading> {
  ties = Ties(edit finder, markers)
  ties.first_readings(finder.layout(), wanted)
}

fn sketches(
  markers: Str,
  profile_text: Str = fixtures.plain_profile,
  wanted: Size = 9,
) -> List<Text> {
  layout = profile.parse(profile_text)
  var finder = Finder(layout)
  best_readings(edit finder, fixtures.markers(markers), wanted)
    .map(found => fixtures.sketch(layout, found))
}

test "an entry that fits is nested as it stands" {
  expect sketches("pl cl sn ge ge xv xe sn ge")
    == ["lx pl nc sense(sn ge ge example(xv xe)) sense(sn ge)"]
  expect sketches("ge xv xe ge") == ["lx sense(ge example(xv xe)) sense(ge)"]
}

test "a missing field is noted, in preference to setting a line aside" {
  expect sketches("") == ["lx | missing sense at 0"]
  expect sketches("ge xv") == ["lx sense(ge example(xv)) | missing sense.example.translation at 2"]
}

test "a field is lifted out of the middle of a sense" {
  expect sketches("ge pl xv xe") == ["lx sense(ge example(xv xe)) pl | moved plural at 2"]
}

test "a field that's moved back doesn't interrupt the group where it was typed" {
  expect sketches("sn ge xv sn xe ge")
    == ["lx sense(sn ge example(xv xe)) sense(sn ge) | moved sense.example.translation at 5"]
}

test "if several groups lack a field, each is a rival, and the earliest comes first" {
  expect sketches("ge xv xv xv xe xe") == [
    "lx sense(ge example(xv xe) example(xv) example(xv xe))"
      + " | missing sense.example.translation at 3 | moved sense.example.translation at 5",
    "lx sense(ge example(xv) example(xv xe) example(xv xe))"
      + " | missing sense.example.translation at 2 | moved sense.example.translation at 5",
  ]
}

test "an optional field is never moved back, and nor is a whole group" {
  expect sketches("a a b b", "w \\lx\npair+\n first \\a\n second? \\b")
    .all(found => found.starts_with("lx pair(a) pair(a b)"))
  expect sketches("a a b b", "w \\lx\npair+\n first \\a\n inner+\n  second \\b")
    == ["lx pair(a) pair(a inner(b) inner(b)) | missing pair.inner at 1"]
}

test "a line is set aside though there's room for it, if a later one can be moved back there" {
  profile_text = "w \\lx\nplural\n form \\pl\n class \\nc\nmeaning+ \\ge"
  expect sketches("nc pl ge ge pl", profile_text) == [
    "lx plural(nc pl) ge ge | moved plural.form at 2 | set aside 5",
    "lx plural(nc pl) ge ge | set aside 2 | moved plural.form at 5",
  ]
}

test "moving a field back and lifting others out count as one reading, with the fewest moved" {
  profile_text = "w \\lx\nexample\n text \\xv\n translation \\xe\nnote* \\nt"
  expect sketches("xv nt xe", profile_text)
    == ["lx example(xv xe) nt | moved example.translation at 3"]
  expect sketches("xv nt nt xe", profile_text)
    == ["lx example(xv xe) nt nt | moved example.translation at 4"]
}

test "a whole group can be out of order" {
  profile_text = "w \\lx\nplural?\n  form \\pl\n  class \\nc\nmeaning+ \\ge"
  expect sketches("ge ge pl nc", profile_text) == ["lx ge ge plural(pl nc) | moved plural at 3"]
}

test "a group that's moved late in an entry is reported at its first line" {
  profile_text = "w \\lx\nplural?\n  form \\pl\n  class \\nc\nmeaning+ \\ge"
  expect sketches("ge ".repeat(12) + "pl nc", profile_text)
    == ["lx " + "ge ".repeat(12) + "plural(pl nc) | moved plural at 13"]
}

test "of two fields for one slot, the one that's in order keeps it" {
  expect sketches("pl nc ge pl") == ["lx pl nc sense(ge) | set aside 4"]
  expect sketches("nc pl nc ge") == ["lx pl nc sense(ge) | set aside 1"]
  expect sketches("pl pl ge") == ["lx pl sense(ge) | set aside 2", "lx pl sense(ge) | set aside 1"]
}

test "two fields for one slot are rivals even if both are out of order" {
  expect sketches("ge xv xe ge pl pl") == [
    "lx sense(ge example(xv xe)) sense(ge) pl | moved plural at 5 | set aside 6",
    "lx sense(ge example(xv xe)) sense(ge) pl | set aside 5 | moved plural at 6",
  ]
}

test "an unknown marker is set aside" {
  expect sketches("sn zz ge") == ["lx sense(sn ge) | set aside 2"]
}

test "readings that are equally strained are rivals, and the innermost comes first" {
  profile_text = "w \\lx\nsense+\n  meaning \\ge\n  note? \\nt\nnote? \\nt"
  expect sketches("ge nt", profile_text) == ["lx sense(ge nt)", "lx sense(ge) nt"]
  expect sketches("ge nt", profile_text, wanted: 1) == ["lx sense(ge nt)"]
}

test "many ways to blame a wrong order don't hide a real rival" {
  found = sketches("pl pl" + " ge xe xv".repeat(40), wanted: 3)
  expect found.size == 2
}

test "a line that could have been replaced in either of two slots doesn't hide a real rival" {
  profile_text = "w \\lx\npl? \\pl\nsense\n  sn \\sn\n  ge \\ge\n  nt? \\nt\nnt? \\nt"
  expect sketches("pl pl sn nt ge nt nt", profile_text, wanted: 2).size == 2
}

test "senses whose thirty pairs of fields are all swapped don't take forever" {
  var profile_text = "w \\lx\nsense+\n number \\sn", sense = " sn"
  for pair in 0..30 {
    profile_text.add("\n english{pair}? \\e{pair}\n french{pair}? \\f{pair}")
    sense.add(" f{pair} e{pair}")
  }

  expect sketches(sense.repeat(2), profile_text)[0].count("|") == 60
}

test "thirty groups that each may or may not have left a gap don't take forever" {
  var profile_text = "w \\lx\nsense+\n number \\sn", untidy = "sn", tidy = " sn"
  for pair in 0..30 {
    profile_text.add("\n pair{pair}*\n  english \\e{pair}\n  french \\f{pair}")
    untidy.add(" e{pair}")
    tidy.add(" e{pair} f{pair}")
  }

  expect sketches(untidy + tidy, profile_text).map(found => found.count("| missing")) == [30]
}

fn items_of(found: Reading) -> List<model.Item> {
  var items = found.nodes.map(node => model.Item { slot: node.slot, parent: 0, field: node.first })
  for parent, node in found.nodes {
    for child in node.children { items[child].parent = parent }
  }

  items
}

// The search gives exactly the model's least strained trees, each with the model's repairs.
fn expect_readings(edit finder: Finder, markers: [Text], solutions: [model.Solution]) {
  least = solutions.map(solution => solution.cost).min() else panic("there's a solution")
  best = solutions.filter(solution => solution.cost == least)
  found = best_readings(edit finder, markers, 100_000)
  trees = found.map(candidate => items_of(candidate))
  expect Set.of(trees).size == trees.size
  expect Set.of(trees) == Set.of(best.map(solution => solution.items))
  for at, candidate in found {
    expect candidate.repairs.size == least.0
    expect candidate.repairs.map(repair => repair.at).is_sorted()
    expect Set.of(candidate.repairs) == Set.of(model.repairs_for(solutions, trees[at]))
  }

  // Asking for fewer gives the same ones first.
  for wanted in 1..=3 {
    expect best_readings(edit finder, markers, wanted) == found.first_items(wanted)
  }
}

fn expect_modeled(edit finder: Finder, markers: [Text]) {
  solutions = model.with_fewest_repairs(finder.layout(), markers, Int.max_value())
    else panic("there's no limit")
  expect_readings(edit finder, markers, solutions)
}

test "the search agrees with the model on short random entries" (seed: u32) {
  set_time_limit(120s)
  var rng = random.new(seed)
  layout = profile.parse(generated.profile_text(edit rng, marker_count: 5))
  var finder = Finder(layout)  // What it learns from one entry mustn't mislead it on the next.
  for _ in 0..5 {
    expect_modeled(
      edit finder,
      List.filled_by(rng.below(8), _ => generated.marker(edit rng, layout)),
    )
  }
}

// As in MDF, subentries share their markers with entries, and a note may be at any level.
const shared_markers_profile = """
  headword \\lx
  plural? \\pl
  sense+
    number?  \\sn
    meaning+ \\ge
    example*
      text        \\xv
      translation \\xe
    note? \\nt
  subentry*
    headword \\se
    plural?  \\pl
    meaning* \\ge
    note?    \\nt
  note? \\nt
  """

test "the search agrees with the model on every entry of up to four fields" {
  set_time_limit(120s)
  var finder = Finder(profile.parse(shared_markers_profile)), entries: List<List<Text>> = [[]]
  all: List<Text> = [`\pl`, `\sn`, `\ge`, `\xv`, `\xe`, `\nt`, `\se`, `\zz`]
  for _ in 0..4 {
    entries = entries.flat_map(markers => all.map(marker => markers + [marker]))
    for markers in entries { expect_modeled(edit finder, markers) }
  }
}

// A random profile that has so many markers, or else the one above.
fn draw_profile(edit rng: random.Rng, is_random: Bool, marker_count: Int) -> Profile {
  profile.parse(
    if is_random { generated.profile_text(edit rng, marker_count) } else { shared_markers_profile }
  )
}

// Draws profiles until one gives an entry that fits it and has so many fields.
fn draw_fitting(
  edit rng: random.Rng,
  is_random: Bool,
  marker_count: Int,
  fields: generated.Span,
) -> (Profile, List<Text>) {
  loop {
    layout = draw_profile(edit rng, is_random, marker_count)
    fitting = generated.fitting_markers(edit rng, layout)
    if fields.0 <= fitting.size <= fields.1 { return (layout, fitting) }
  }
}

test "the search agrees with the model on long entries that have a few mistakes" (seed: u32) {
  set_time_limit(120s)
  var rng = random.new(seed)
  is_random = rng.below(2) == 0
  loop {
    (layout, fitting) = draw_fitting(edit rng, is_random, marker_count: 9, fields: (9, 16))
    markers = generated.spoiled(edit rng, layout, fitting, mistakes: (1, 4))

    // If an entry has too many trees for the model, another is drawn.
    solutions = model.with_fewest_repairs(layout, markers, max_trees: 3000) else continue
    var finder = Finder(layout)
    return expect_readings(edit finder, markers, solutions)
  }
}

test "the search agrees with the model on entries whose required lines come late" (seed: u32) {
  set_time_limit(120s)
  var rng = random.new(seed)
  is_random = rng.below(3) > 0
  loop {
    (layout, fitting) = draw_fitting(edit rng, is_random, marker_count: 6, fields: (5, 12))
    markers = generated.spoiled(edit rng, layout, fitting, mistakes: (0, 1), late_lines: (2, 4))
    solutions = model.with_fewest_repairs(layout, markers, max_trees: 3000) else continue
    if solutions[0].repairs.is_empty() { continue }

    var finder = Finder(layout)
    return expect_readings(edit finder, markers, solutions)
  }
}

test "a forecast changes no reading, and not their order" (seed: u32) {
  set_time_limit(120s)
  var rng = random.new(seed)
  layout = draw_profile(edit rng, is_random: rng.below(4) > 0, marker_count: 3 + rng.below(6))
  var always = Finder(layout, crowd: 0), without = Finder(layout, crowd: Size.largest())
  for _ in 0..5 {
    fitting = generated.fitting_markers(edit rng, layout).first_items(14)
    markers = generated.spoiled(edit rng, layout, fitting, mistakes: (0, 4), late_lines: (0, 2))
    expect best_readings(edit always, markers, 50) == best_readings(edit without, markers, 50)
  }
}

// The fields of each example, by their positions in the entry.
fn examples_in(layout: profile.Profile, found: Reading) -> List<List<Size>> {
  found.nodes
    .filter(node => layout.slots[node.slot].name == "example")
    .map(example => example.children.map(id => found.nodes[id].first))
}

test "however many texts come before their translations, each gets its own" (seed: u32) {
  var rng = random.new(seed), finder = Finder(profile.parse(fixtures.plain_profile))
  var markers: List<Text> = [`\ge`], pairs = List<List<Size>>()
  for _ in 0..=rng.below(3) {
    var texts = List<Size>()
    for _ in 0..=rng.below(5) {
      if rng.below(4) == 0 { markers.extend([`\sn`, `\ge`]) }
      markers.push(`\xv`)
      texts.push(markers.size)
    }

    for text in texts {
      markers.push(`\xe`)
      pairs.push([text, markers.size])
    }
  }

  expect best_readings(edit finder, markers, 2).map(found => examples_in(finder.layout(), found))
    == [pairs]
}

test "an entry that fits its profile is never repaired" (seed: u32) {
  var rng = random.new(seed)
  layout = profile.parse(generated.profile_text(edit rng, marker_count: 5))
  var finder = Finder(layout)
  markers = generated.fitting_markers(edit rng, layout)
  expect best_readings(edit finder, markers, 3).all(found => found.repairs.is_empty())
}

// An entry that's doubtful, and all of its equal readings.
data Doubt { layout: Profile, field_count: Size, ties: Ties, readings: List<Reading> }

fn random_doubt(edit rng: random.Rng) -> Doubt {
  loop {
    is_random = rng.below(3) > 0
    (layout, fitting) = draw_fitting(edit rng, is_random, marker_count: 4, fields: (0, 10))
    markers = generated.spoiled(edit rng, layout, fitting, mistakes: (0, 3), late_lines: (0, 2))
    var finder = Finder(layout)
    ties = Ties(edit finder, markers)
    readings = ties.first_readings(layout, 100_000)
    if readings.size > 1 {
      return Doubt { layout, field_count: markers.size + 1, ties, readings }
    }
  }
}

fn count_in(found: Reading, preference: Preference) -> Int {
  match preference {
    :field(slot) => found.nodes.count(node => node.slot == slot)
    :moved => found.repairs.count(repair => repair.change is :moved(_))
    :missing => found.repairs.count(repair => repair.change is :missing(_))
  }
}

test "preferences keep what counting in every reading would, in the same order" (seed: u32) {
  set_time_limit(120s)
  var rng = random.new(seed)
  for _ in 0..5 {
    Doubt { layout, ties, readings, .. } = random_doubt(edit rng)
    var preferences: List<Preference> = [:moved, :missing]
    for id, slot in layout.slots {
      if not slot.is_group() { preferences.push(:field(id)) }
    }

    rng.shuffle(edit preferences)
    var narrowed = copy ties, left = copy readings
    for preference in preferences {
      most = left.map(found => count_in(found, preference)).max()
      kept = left.filter(found => count_in(found, preference) == most)
      expect narrowed.prefer(preference) == (kept.size < left.size)
      for wanted in [1, 2, 100_000] {
        expect narrowed.first_readings(layout, wanted) == kept.first_items(wanted)
      }

      left = kept
    }
  }
}

test "a preference finds the last of a million million readings" {
  layout = profile.parse("w \\lx\nsense+\n ge \\ge\n inner? \\nt\n outer? \\nt")
  var finder = Finder(layout)
  var ties = Ties(edit finder, fixtures.markers("ge nt ".repeat(40)))
  expect ties.prefer(:field(5))
  [only] = ties.first_readings(layout, 2) else panic("one reading is left")
  expect count_in(only, :field(5)) == 40
}

fn rows_of(layout: Profile, found: Reading, values: [Quote]) -> List<Row> {
  found.outline().map(node => Row {
    slot: node.slot,
    value: if layout.slots[node.slot].is_group() { none } else { values[node.first] },
  })
}

// The fewer the kinds, the more readings share an outline.
fn random_values(edit rng: random.Rng, count: Size) -> List<Quote> {
  kinds = [1, 2, 99][rng.below(3)]
  List.filled_by(count, _ => Quote("{rng.below(kinds)}"))
}

test "an outline finds the first reading that has it, or none" (seed: u32) {
  set_time_limit(120s)
  var rng = random.new(seed)
  for _ in 0..5 {
    Doubt { layout, field_count, ties, readings } = random_doubt(edit rng)
    values = random_values(edit rng, field_count)
    quotes: List<List<Quote>> = values.map(value => [value])
    all_rows = readings.map(found => rows_of(layout, found, values))
    for _ in 0..20 {
      // A third of them lose a field, and a third have two values swapped.
      var rows = copy all_rows[rng.below(all_rows.size)]
      fields = List.filled_by(rows.size, at => at).filter(at => rows[at].value is not none)
      (a, b) = (fields[rng.below(fields.size)], fields[rng.below(fields.size)])
      match rng.below(3) {
        0 => _ = rows.remove(a)
        1 => rows[a].value = replace(edit rows[b].value, rows[a].value)
        else => {}
      }

      expect ties.first_with(layout, Outline(layout, rows), quotes)
        == all_rows.find(rows).map(at => readings[at])
    }
  }
}

test "an outline is found among a million million readings, even if all the values are the same" {
  layout = profile.parse("w \\lx\nsense+\n ge \\ge\n inner? \\nt\n outer? \\nt")
  var finder = Finder(layout), rows: List<Row> = [Row { slot: 1, value: Quote("a") }]
  ties = Ties(edit finder, fixtures.markers("ge nt ".repeat(40)))
  for sense in 0..40 {
    rows.push(Row { slot: 2, value: none })
    for slot in [3, 4 + sense % 2] { rows.push(Row { slot, value: Quote("a") }) }
  }

  quotes: List<List<Quote>> = List.filled(81, [Quote("a")])
  found = ties.first_with(layout, Outline(layout, rows), quotes) else panic("one has that outline")
  expect rows_of(layout, found, List.filled(81, Quote("a"))) == rows
}
