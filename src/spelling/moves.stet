// Moves the accent for a tone that was typed after its syllable back to the syllable's vowel. This
// tells ./placing what kind each character is, and carries out what that decides.
import ./characters { is_accent }
import ./letter_rules { LetterRule }
import ./placing { Kind }
import ./tone
import ./tone_signs { Sign, ToneRule }
import ./word_ends

// A row of accents that have moved back past some letters. The rest are positions after the move.
pub data Move { vowel: Size, start: Size, end: Size, letters_passed: Size }

// A text with its accents on their vowels, and the moves that took them there.
pub data Moved { text: List<Char>, moves: List<Move> }

// What a table says about where accents go. Its rules say where words end, and which signs have a
// meaning.
pub data Mover { vowels: [Char], tone_rules: [ToneRule], letter_rules: [LetterRule] }

// `before_moves` is the meaning of `signs`. It's none if no accent moves.
pub fn Mover.move_accents(self, signs: [Sign], before_moves: [Char]) -> Moved? {
  if @vowels.is_empty() { return none }

  order = placing.order(@kinds(signs, before_moves))
  if order.moved.is_empty() { return none }

  text = characters.normalized(order.positions.map(position => signs[position].meaning))
  Moved { text, moves: order.moved.filter_map(row => located(row, before_moves, text)) }
}

// Normalizing reorders the marks on a letter. It puts an accent before a tie, and after a few marks
// that count as letters, such as Javanese's U+A9C0. So a row's exact positions are looked up near
// its vowel, and it's none if it has only passed such marks.
fn located(row: placing.Row, before_moves: [Char], after_moves: [Char]) -> Move? {
  start = next_tone(after_moves, last_letter(after_moves[..row.vowel + 1]))
  letters_passed = characters.letter_count(before_moves[start..next_tone(before_moves, start)])
  if letters_passed == 0 { return none }
  Move { vowel: last_letter(after_moves[..start]), start, end: start + row.tones, letters_passed }
}

fn last_letter(text: [Char]) -> Size {
  text.find_last_where(c => characters.takes_a_place(c)) else panic("a row has a vowel")
}

fn next_tone(text: [Char], from: Size) -> Size {
  from + (text[from..].find_where(c => tone.is_mark(c)) else panic("a row has a tone"))
}

fn Mover.kinds(self, signs: [Sign], before_moves: [Char]) -> List<Kind> {
  var kinds = signs.map(sign => @kind_of(sign)), at = 0
  for piece in letter_rules.pieces_before_moves(@letter_rules, before_moves) {
    if word_ends.is_word_break(piece) { kinds[at..at + piece.from.size].fill(:barrier) }
    at += piece.from.size
  }

  kinds
}

const hyphens: List<Char> = "-\u{2010}\u{2011}".char_list()

fn Mover.kind_of(self, sign: Sign) -> Kind {
  c = sign.meaning
  if tone.is_mark(c) {
    was_typed_as_accent = sign.typed.all(typed => is_accent(typed))
    return if is_accent(c) and not was_typed_as_accent { :loose_tone } else { :barrier }
  }

  if @vowels.has(c) { return :vowel }
  if hyphens.has(c) { return :barrier }

  // This may be a tone that hasn't been declared.
  if tone.is_likely_sign(c) and not @is_mentioned(c) { return :barrier }

  if is_accent(c) { :accent } else { :consonant }
}

fn Mover.is_mentioned(self, c: Char) -> Bool {
  @letter_rules.any(rule => rule.mentions(c)) or @tone_rules.any(rule => rule.sign.has(c))
}
