// Where words end. That depends on the table, which may turn punctuation into a letter or a tone,
// and it's judged before any accent moves.
import unicode
import ./characters { decomposed, text_of }
import ./letter_rules { Piece }
import ./spelling_table { Table }
import ./tone_signs { Sign }

// The apostrophe, the colon and the hyphen aren't here, since they're often part of a word.
const punctuation: List<Char> = `,;.!?…/()[]"“”„«»‹›–—`.char_list()

// No other character ends a word, whatever the table says.
pub fn may_end_word(c: Char) -> Bool { c.is_space() or punctuation.has(c) }

// A space, or punctuation that the table doesn't turn into a letter, as in `? -> ʔ`.
pub fn is_word_break(piece: Piece) -> Bool {
  piece.from.all(c => c.is_space())
    or (piece.from.all(c => punctuation.has(c)) and piece.to.all(c => may_end_word(c)))
}

// Divides a text's signs into the words, which may be empty, and what ends each. The Bool says
// which are words.
pub fn parts(spelling: Table, signs: [Sign]) -> List<([Sign], Bool)> {
  from signs

  var found = List<([Sign], Bool)>(), start = 0, at = 0
  for piece in pieces_of(spelling, signs) {
    end = at + piece.from.size
    if is_word_break(piece) {
      found.extend([(signs[start..at], true), (signs[at..end], false)])
      start = end
    }

    at = end
  }

  found.push((signs[start..], true))
  found
}

// The words of a sentence, as they were typed.
pub fn words_in(spelling: Table, sentence: Str) -> List<Text> {
  signs = tone_signs.divide(spelling.tone_rules, decomposed(sentence))
  parts(spelling, signs).filter_map(((part, is_word)) => {
    if is_word { unicode.nfc(text_of(tone_signs.as_typed(part))) } else { none }
  })
}

pub fn ends_in_punctuation(spelling: Table, typed: Str) -> Bool {
  signs = tone_signs.divide(spelling.tone_rules, decomposed(typed))
  pieces_of(spelling, signs).last() is some(piece) and is_word_break(piece)
}

fn pieces_of(spelling: Table, signs: [Sign]) -> List<Piece> {
  letter_rules.pieces_before_moves(spelling.letter_rules, tone_signs.meaning_of(signs))
}
