import ../fixtures

// Takes the most natural step for each marker but the last, and describes the steps for that one.
fn last_steps(markers: Str) -> List<Text> {
  layout = profile.parse(fixtures.plain_profile)
  var state = State.after_headword(), steps = List<Step>()
  for marker in fixtures.markers(markers) {
    if steps.first() is some(step) { state = step.next }
    steps = state.steps(layout, layout.slots_for(marker))
  }

  steps.map(step => {
    action = if step.placement is some(placement) {
      "starts {placement.new_groups}"
    } else {
      "aside"
    }

    "{action} costs {step.strain.repairs}{if step.replaces { " replacing" } else { "" }}"
  })
}

test "a field isn't set aside while there's room for it in a slot that can't have gaps" {
  expect last_steps("pl") == ["starts 0 costs 0", "starts 0 costs 1"]
  expect last_steps("ge pl") == ["starts 0 costs 1"]
  expect last_steps(each("pl pl", "zz")) == ["aside costs 1"]
}

test "a field may be set aside though there's room for it, if its slot can have gaps" {
  expect last_steps("ge xv xe").has("starts 0 costs 0")
  expect last_steps("ge xv xe").has("aside costs 1")
}

test "a field that's in order replaces one that came early" {
  layout = profile.parse(fixtures.plain_profile)
  class = layout.slots_for(`\nc`)
  early = State.after_headword().steps(layout, class)[1].next
  step = early.steps(layout, class)[0]
  expect step.replaces and step.strain == Strain { set_aside: 1 }
}

test "starting a group pays for what the last one lacks" {
  expect last_steps("ge xv xv")[0] == "starts 1 costs 1"
  expect last_steps("ge xv xe xv")[0] == "starts 1 costs 0"
}

test "a group goes on in preference to being split" {
  expect last_steps("ge ge").first_items(2) == ["starts 0 costs 0", "starts 1 costs 0"]
}
