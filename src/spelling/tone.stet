// Which characters mark tone. These functions take decomposed text, where each accent is a
// character of its own.

// The tilde, the cedilla and the diaeresis aren't here, since they make a different vowel.
pub table is_mark(c: Char) -> Bool {
  '\u{300}'..='\u{302}' or '\u{304}'    => true  // low, high, falling and mid
  '\u{30b}'..='\u{30f}'                 => true  // rising, upright mid and the extremes
  '\u{1dc4}'..='\u{1dc9}' or '\u{1dcb}'..='\u{1dcc}' => true  // contours
  '\u{2c6}'..='\u{2c7}' or '\u{2c9}'..='\u{2cb}' => true  // accents that stand alone
  '\u{2cd}'..='\u{2cf}'                 => true
  '\u{2e5}'..='\u{2eb}' or '\u{a700}'..='\u{a71f}' => true  // tone letters, and downstep
  '↑' or '↓'                            => true
  '⁰' or '¹' or '²' or '³' or '⁴'..='⁹' => true
  else                                  => false
}

// Compilers often type these for tones, though they may also stand for letters.
pub fn is_likely_sign(c: Char) -> Bool { c is '0'..='9' | '´' | '`' | '^' | '¯' }

pub fn melody(word: [Char]) -> List<Char> { word.filter(c => is_mark(c)) }

pub fn without_marks(word: [Char]) -> List<Char> { word.filter(c => not is_mark(c)) }

// This includes words that have the same marks in different places, or where one has none.
pub fn is_only_difference(a: [Char], b: [Char]) -> Bool {
  a != b and without_marks(a) == without_marks(b)
}
