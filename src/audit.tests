import random
import ./fixtures
import ./generated
import ./reading { Placement, Repair }
import ./search/model

const markers: List<Text> = [`\lx`, `\pl`, `\pl`, `\ge`]

// Its nodes are the entry, the headword, a plural, a sense and a meaning. Field 2 is set aside.
fn sound_reading(layout: Profile) -> Reading {
  Reading(layout, [
    Placement { slot: profile.headword, new_groups: 0 },
    Placement { slot: layout.slots_for(`\pl`)[0], new_groups: 0 },
    none,
    Placement { slot: layout.slots_for(`\ge`)[0], new_groups: 1 },
  ])
}

type Damage =
  | lost_from_tree
  | lost_from_leftovers
  | in_tree_twice
  | also_set_aside
  | in_wrong_slot
  | in_wrong_group
  | overfull

fn damaged(layout: Profile, damage: Damage) -> Reading {
  var found = sound_reading(layout)
  match damage {
    :lost_from_tree => found.nodes[3].children.clear()
    :lost_from_leftovers => found.repairs.clear()
    :in_tree_twice => found.nodes[3].children.push(4)
    :also_set_aside => found.repairs.push(Repair { at: 3, change: :set_aside })
    :in_wrong_slot => found.nodes[4].slot = layout.slots_for(`\sn`)[0]
    :in_wrong_group => {
      found.nodes[3].children.clear()
      found.nodes[reading.root].children.push(4)
    }
    :overfull => {
      found.repairs.clear()
      found.nodes.push(Node { ..found.nodes[2], first: 2 })
      found.nodes[reading.root].children.push(5)
    }
  }

  found
}

test "a reading that loses, repeats or misfiles a field is caught" {
  layout = profile.parse(fixtures.plain_profile)
  expect holds_every_field(layout, markers, sound_reading(layout))
  expect not holds_every_field(layout, markers, damaged(layout, each(Damage.all)))
}

fn fits_plain(words: Str) -> Bool {
  fits(profile.parse(fixtures.plain_profile), fixtures.markers("lx {words}"))
}

test fits_plain {
  "ge"                            => true
  "pl cl sn ge ge xv xe xv xe ge" => true
  ""                              => false
  "sn"                            => false
  "sn sn ge"                      => false
  "nc pl ge"                      => false
  "nc cl ge"                      => false
  "ge xe"                         => false
  "ge xv ge"                      => false
  "ge zz"                         => false
}

test "an entry fits exactly when the model needs no repair for it" (seed: u32) {
  set_time_limit(120s)
  var rng = random.new(seed)
  layout = profile.parse(generated.profile_text(edit rng, marker_count: 5))
  fitting = generated.fitting_markers(edit rng, layout)
  expect fits(layout, ["\\lx"] + fitting)

  typed = generated.spoiled(edit rng, layout, fitting.first_items(6), mistakes: (0, 1))
  solutions =
    model.with_fewest_repairs(layout, typed, Int.max_value()) else panic("there's no limit")
  expect fits(layout, ["\\lx"] + typed) == solutions[0].repairs.is_empty()
}
