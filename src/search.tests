import ./samples

fn sketches(
  markers: Str,
  profile_text: Str = samples.profile_text,
  wanted: Size = 9,
) -> List<Text> {
  layout = profile.parse(profile_text)
  best_readings(layout, markers.words().map(word => `\` + word), wanted)
    .map(found => samples.sketch(layout, found))
}

test "an entry that fits is nested as it stands" {
  expect sketches("pl cl sn ge ge xv xe sn ge")
    == ["lx pl nc sense(sn ge ge example(xv xe)) sense(sn ge)"]
  expect sketches("ge xv xe ge") == ["lx sense(ge example(xv xe)) sense(ge)"]
}

test "a missing field is noted, in preference to setting a line aside" {
  expect sketches("") == ["lx | missing sense at 0"]
  expect sketches("ge xv") == ["lx sense(ge example(xv)) | missing sense.example.translation at 2"]
}

test "a field is lifted out of the middle of a sense" {
  expect sketches("ge pl xv xe") == ["lx sense(ge example(xv xe)) pl | moved plural at 2"]
}

test "a whole group can be out of order" {
  profile_text = "w \\lx\nplural?\n  form \\pl\n  class \\nc\nmeaning+ \\ge"
  expect sketches("ge ge pl nc", profile_text) == ["lx ge ge plural(pl nc) | moved plural at 3"]
}

test "of two fields for one slot, the one that's in order keeps it" {
  expect sketches("pl nc ge pl") == ["lx pl nc sense(ge) | set aside 4"]
  expect sketches("nc pl nc ge") == ["lx pl nc sense(ge) | set aside 1"]
  expect sketches("pl pl ge") == ["lx pl sense(ge) | set aside 2", "lx pl sense(ge) | set aside 1"]
}

test "an unknown marker is set aside" {
  expect sketches("sn zz ge") == ["lx sense(sn ge) | set aside 2"]
}

test "readings that are equally strained are rivals, and the innermost comes first" {
  profile_text = "w \\lx\nsense+\n  meaning \\ge\n  note? \\nt\nnote? \\nt"
  expect sketches("ge nt", profile_text) == ["lx sense(ge nt)", "lx sense(ge) nt"]
  expect sketches("ge nt", profile_text, wanted: 1) == ["lx sense(ge nt)"]
}

test "many ways to blame a wrong order don't hide a real rival" {
  found = sketches("pl pl" + " ge xe xv".repeat(40), wanted: 3)
  expect found.size == 2
}
