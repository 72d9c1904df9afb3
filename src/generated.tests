// Random profiles and entries, for the tests of several modules.
import random
import ./profile { Profile, SlotId }

pub fn pick<T: Copy>(edit rng: random.Rng, choices: [T]) -> T { choices[rng.below(choices.size)] }

// The fewer the markers, the more of them could fill several slots.
pub fn profile_text(edit rng: random.Rng, marker_count: Int) -> Text {
  `word \lx` + slots_text(edit rng, marker_count, 0)
}

fn slots_text(edit rng: random.Rng, marker_count: Int, depth: Int) -> Text {
  var text = ""
  for position in 0..=rng.below(3) {
    text.add("\n{" ".repeat(depth)}slot{position}{profile.Count.all[rng.below(4)].suffix}")
    if depth < 3 and rng.below(3) == 0 {
      text.add(slots_text(edit rng, marker_count, depth + 1))
    } else {
      text.add(` \` + "{rng.below(marker_count)}")
      if rng.below(6) == 0 { text.add(` \` + "{rng.below(marker_count)}") }
      if rng.below(3) == 0 { text.add(" vernacular") }
    }
  }

  text
}

// Any marker but the headword's. Now and then it's one that the profile doesn't have.
pub fn marker(edit rng: random.Rng, layout: Profile) -> Text {
  used = layout.slots[2..].flat_map(slot => slot.markers)
  if rng.below(8) == 0 { `\zz` } else { pick(edit rng, used) }
}

// The markers after the headword, of an entry that fits the profile.
pub fn fitting_markers(edit rng: random.Rng, layout: Profile) -> List<Text> {
  fitting_group(edit rng, layout, profile.entry)[1..]
}

fn fitting_group(edit rng: random.Rng, layout: Profile, group: SlotId) -> List<Text> {
  var markers = List<Text>()
  for id in layout.slots[group].children {
    slot = layout.slots[id]
    least = if slot.count is :one | :one_or_more { 1 } else { 0 }
    most = if slot.count is :any_number | :one_or_more { 3 } else { 1 }
    for _ in 0..least + rng.below(most - least + 1) {
      var inner = List<Text>()
      if not slot.is_group() { inner.push(pick(edit rng, slot.markers)) }
      while inner.is_empty() { inner = fitting_group(edit rng, layout, id) }
      markers.append(inner)
    }
  }

  markers
}

// The least and the most of something, for drawing how many.
pub type Span = (Int, Int)

// Spoils an entry that fits, by typing some of its required lines late and then making mistakes.
pub fn spoiled(
  edit rng: random.Rng,
  layout: Profile,
  fitting: [Text],
  mistakes: Span,
  late_lines: Span = (0, 0),
) -> List<Text> {
  late = with_late_lines(edit rng, layout, fitting, rng.between(late_lines.0, late_lines.1))
  with_mistakes(edit rng, layout, late, rng.between(mistakes.0, mistakes.1))
}

// Each of `count` times, a line that some group requires is typed later than it should be.
fn with_late_lines(
  edit rng: random.Rng,
  layout: Profile,
  markers: [Text],
  count: Int,
) -> List<Text> {
  var typed = copy markers
  for _ in 0..count {
    required = List.filled_by(typed.size, at => at).filter(at => {
      layout.slots_for(typed[at]).any(slot => layout.slots[slot].count.is_required)
    })

    from = rng.choice(required) else break
    late = typed.remove(from)
    typed.insert(from + rng.below(typed.size - from + 1), late)
  }

  typed
}

// Each mistake loses a line, adds one or types one in the wrong place.
fn with_mistakes(edit rng: random.Rng, layout: Profile, markers: [Text], count: Int) -> List<Text> {
  var typed = copy markers
  for _ in 0..count {
    is_added = typed.is_empty() or rng.below(3) == 0
    stray = if is_added { marker(edit rng, layout) } else { typed.remove(rng.below(typed.size)) }
    if is_added or rng.below(3) > 0 { typed.insert(rng.below(typed.size + 1), stray) }
  }

  typed
}
