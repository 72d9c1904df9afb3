// Input that the tests of several modules share.
import ./dictionary
import ./profile { Profile }
import ./reading { Reading }
import ./source

pub const plain_profile = """
  # The markers are those of MDF.
  headword \\lx
  plural?  \\pl
  class?   \\nc \\cl
  sense+
    number?  \\sn
    meaning+ \\ge
    example*
      text        \\xv
      translation \\xe
  """

// A reading on one line, as in "lx sense(ge) | moved sense.meaning at 1". Each field is shown as
// its first marker, in source order.
pub fn sketch(layout: Profile, found: Reading) -> Text {
  repairs = found.repairs.map(repair => match repair.change {
    :missing(slot) => " | missing {layout.full_name(slot)} at {repair.at}"
    :moved(slot) => " | moved {layout.full_name(slot)} at {repair.at}"
    :set_aside => " | set aside {repair.at}"
  })

  sketch_children(layout, found, reading.root) + repairs.join("")
}

fn sketch_children(layout: Profile, found: Reading, group: reading.NodeId) -> Text {
  found.nodes[group].children
    .map(id => {
      slot = layout.slots[found.nodes[id].slot]
      if slot.is_group() {
        "{slot.name}({sketch_children(layout, found, id)})"
      } else {
        "{slot.markers[0][1..]}"
      }
    })
    .join(" ")
}

pub const linked_profile = """
  headword \\lx
  homonym? \\hm homonym
  plural?  \\pl vernacular
  sense*
    meaning \\ge
    see*    \\cf reference
  subentry*
    headword \\se headword
    homonym? \\hm homonym
    see*     \\cf reference
  """

pub const french_profile = """
  headword  \\lx
  homonym?  \\hm  homonym
  sense+
    number?   \\sn
    meaning+  \\ge
    french*   \\gn
    example*
      text         \\xv  vernacular
      translation  \\xe
    note?     \\nt
  note?     \\nt
  see*      \\cf  reference
  """

pub fn nest_linked(lines: [Str], layout: Str = linked_profile) -> dictionary.Dictionary {
  dictionary.nest(profile.parse(layout), source.numbered_lines(lines.join("\n")), 3)
}

pub const french_keyboard_table = """
  # Typed on a French keyboard
  ng -> ŋ
  n -> ɲ
  e -> ə
  ə -> x
  aa -> a
  - ->
  U+0023 -> ʔ
  tone 1 -> ◌́
  tone 2 -> U+0300
  """

// What a compiler might type for a tone or a letter. A table has to write # as U+0023.
pub fn signs() -> List<Text> {
  "!\"$%&'()*+,-./:;<=>?@[\\]^_`\{|}~…“”«»‹›–—".char_list().map(c => "{c}")
}

const full_body = """
  variant*
    form \\va
  part+
    pos \\ps
    noun?
      class   \\nc
      plural? \\pl
    sense+
      number?  \\sn
      english+ \\ge
      french*  \\gn
      example*
        source? \\rf
        text    \\xv
        english \\xe
        french  \\xn
      see*
        word   \\cf
        gloss? \\ce
      note* \\nt
  etymology?
    etymon \\et
    gloss? \\eg
  note* \\nt
  """

// It nests five deep, and a subentry has all that an entry does.
pub fn full_profile() -> Text {
  "headword \\lx\n{full_body}\nsubentry*\n  headword \\se\n  {full_body.replace("\n", "\n  ")}"
}

// A file whose lines are listed with bars between them, as in `\lx a|\ge b`.
pub fn lines(listed: Str) -> Text { listed.replace("|", "\n") + "\n" }

// The markers that are listed without their backslashes, as in "ge nt".
pub fn markers(listed: Str) -> List<Text> { listed.words().map(word => `\` + word) }
