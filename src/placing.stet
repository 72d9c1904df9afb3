// Moves the accent for a tone that was typed after its syllable back to the syllable's vowel.

// What a character of a decomposed text is, to an accent that may move.
pub type Kind =
  | vowel
  | accent      // one that isn't a tone, such as a tilde
  | consonant   // or anything else that's part of a word
  | loose_tone  // an accent that stands for a tone sign
  | barrier     // any other tone, a hyphen, or what ends a word

// The characters' positions, in the order that they're to be written.
pub fn order(kinds: [Kind]) -> List<Size> {
  var positions = List<Size>()
  while positions.size < kinds.size {
    at = positions.size
    positions.push(at)
    if kinds[at] is not :vowel { continue }

    vowel_end = skip(kinds, at + 1, kind => kind is :accent)
    tones_start = skip(kinds, vowel_end, kind => kind is :consonant | :accent)
    tones_end = skip(kinds, tones_start, kind => kind is :loose_tone)
    for own in at + 1..vowel_end { positions.push(own) }
    for moved in tones_start..tones_end { positions.push(moved) }
    for passed in vowel_end..tones_start { positions.push(passed) }
  }

  positions
}

// Where a run of characters ends.
fn skip(kinds: [Kind], from: Size, is_in_run: fn(Kind) -> Bool) -> Size {
  var end = from
  while end < kinds.size and is_in_run(kinds[end]) { end += 1 }
  end
}
