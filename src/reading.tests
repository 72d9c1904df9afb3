import ./fixtures

// Each word is a marker, with a + in front for each group that it starts, or - to set a field
// aside.
fn sketch_of(plan: Str) -> Text {
  layout = profile.parse(fixtures.plain_profile)
  placements: List<Placement?> = plan.words().map(word => {
    slot = try layout.slots_for(`\` + word.trim_chars("+")).first()
    Placement { slot, new_groups: word.count("+") }
  })

  fixtures.sketch(layout, Reading(layout, placements))
}

test "fields in the profile's order need no repair" {
  expect sketch_of("lx pl +sn ge ge +xv xe +xv xe +ge")
    == "lx pl sense(sn ge ge example(xv xe) example(xv xe)) sense(ge)"
}

test "a required field or group that's absent is one repair" {
  expect sketch_of("lx") == "lx | missing sense at 0"
  expect sketch_of("lx ++xv")
    == "lx sense(example(xv)) | missing sense.meaning at 1 | missing sense.example.translation at 1"
}

test "the fewest children are moved" {
  expect sketch_of("lx +ge pl nc") == "lx sense(ge) pl nc | moved sense at 1"
  expect sketch_of("lx +ge +ge nc pl")
    == "lx sense(ge) sense(ge) nc pl" + " | moved class at 3 | moved plural at 4"
}

test "a field is blamed before a group, and a later line before an earlier one" {
  expect sketch_of("lx +ge pl") == "lx sense(ge) pl | moved plural at 2"
  expect sketch_of("lx nc pl +ge") == "lx nc pl sense(ge) | moved plural at 2"
}

test "a field in the middle of a group is moved out of it" {
  expect sketch_of("lx +sn pl nc ge")
    == "lx sense(sn ge) pl nc | moved plural at 2 | moved class at 3"
}

test "a field with no placement is set aside, and interrupts nothing" {
  expect sketch_of("lx +sn - ge") == "lx sense(sn ge) | set aside 2"
}
