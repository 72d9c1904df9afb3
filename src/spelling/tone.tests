// The claims about tones are stated in this module's terms, so they'd share any mistake in it.

// Every mark, written out apart from the table's ranges.
const accents = "\u{300}\u{301}\u{302}\u{304}\u{30b}\u{30c}\u{30d}\u{30e}\u{30f}"
const contours = "\u{1dc4}\u{1dc5}\u{1dc6}\u{1dc7}\u{1dc8}\u{1dc9}\u{1dcb}\u{1dcc}"
const standing_alone = "ˆˇˉˊ\u{02cb}ˍˎˏ˥˦˧˨˩˪˫↑↓⁰¹²³⁴⁵⁶⁷⁸⁹"
const tone_letters = "꜀꜁꜂꜃꜄꜅꜆꜇꜈꜉꜊꜋꜌꜍꜎꜏꜐꜑꜒꜓꜔꜕꜖ꜗꜘꜙꜚꜛꜜꜝꜞꜟ"

test "the tone marks are these, and no others" {
  var marks = List<Char>()
  for number in 0..0x2_0000 {
    if Char.of(u32(number)) is some(c) and is_mark(c) { marks.push(c) }
  }

  expect marks == "{accents}{contours}{standing_alone}{tone_letters}".char_list().sorted()
}

test "a word divides into its melody and its letters" {
  word = "ꜜba\u{303}\u{301}ko\u{300}".char_list()
  expect melody(word) == "ꜜ\u{301}\u{300}".char_list()
  expect without_marks(word) == "ba\u{303}ko".char_list()
}

fn differ_only_in_tone(a: Str, b: Str) -> Bool { is_only_difference(a.char_list(), b.char_list()) }

test differ_only_in_tone {
  "ba˥", "ba˩"      => true
  "ba˥", "ba"       => true
  "ba", "ba˥"       => true
  "ba˥a", "baa˥"    => true
  "ba˥˩", "ba˩˥"    => true
  "ba˥", "ba˥"      => false
  "ba˥", "bo˩"      => false
  "ba", "ba\u{303}" => false
}
