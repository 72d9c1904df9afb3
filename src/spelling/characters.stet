// Text as the other modules on spelling see it: decomposed, so that each accent is a character of
// its own.
import unicode
import ./tone

pub fn decomposed(text: Str) -> List<Char> { unicode.nfd(text).char_list() }

// Puts the accents on each letter in Unicode's order, as they may not be once some have been added.
pub fn normalized(chars: [Char]) -> List<Char> { decomposed(text_of(chars)) }

pub fn text_of(chars: [Char]) -> Text {
  var text = ""
  for c in chars { text.push_char(c) }
  text
}

// Whether it sits on the character before it.
pub fn is_accent(c: Char) -> Bool { unicode.category(c) is :nonspacing_mark }

pub fn takes_a_place(c: Char) -> Bool { not is_accent(c) and not tone.is_mark(c) }

pub fn letter_count(text: [Char]) -> Size { text.count(c => takes_a_place(c)) }

// For each tone mark, how many letters come before it.
pub fn letters_before_tones(text: [Char]) -> List<Size> {
  var counts = List<Size>(), letters = 0
  for c in text {
    if tone.is_mark(c) { counts.push(letters) }
    if takes_a_place(c) { letters += 1 }
  }

  counts
}

// Whether a rule for `letters` applies at the start of a text. One for e applies to é, which is the
// same letter with a tone, but not to ë.
pub fn begins_with(text: [Char], letters: [Char]) -> Bool {
  text.first_items(letters.size) == letters and not changes_letter(text[letters.size..])
}

fn changes_letter(following: [Char]) -> Bool {
  for c in following {
    if not is_accent(c) { break }
    if not tone.is_mark(c) { return true }
  }

  false
}
