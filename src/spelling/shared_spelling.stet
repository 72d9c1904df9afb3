// Respells a word, or a whole sentence, by a table. The text goes through these stages:
//
//   typed          kEng2   as the compiler typed it
//   before_moves   kEng̀    with the mark for each of its ./tone_signs, where that was typed
//   after_moves    kÈng    with those accents on their vowels, by ./moves
//   standard       kə̀ŋ     with the ./letter_rules applied
import unicode
import ./characters { decomposed, is_accent, letter_count, takes_a_place, text_of }
import ./letter_rules { LetterRule, LocalPieces, Piece }
import ./moves { Move, Moved }
import ./spelling_table { Table }
import ./tone
import ./tone_signs { Sign }
import ./word_ends

pub type Word {
  pub readonly before_moves: List<Char>,
  // It's none if no accent moves. References hold copies of their targets' words, so a second text
  // in each would add up in a large dictionary.
  moved: Frozen<Moved>?,
  pub readonly standard: Text,
}

pub fn Word.new(spelling: Table, typed: Str) -> Word {
  // The claims about tones compare `before_moves`, so nothing may have moved in it.
  claim result.before_moves == text_before_moves(spelling, typed)

  signs = signs_in(spelling, typed)
  before_moves = tone_signs.meaning_of(signs)
  moved = spelling.mover().move_accents(signs, before_moves).map(found => Frozen.of(found))
  var word = Word { before_moves, moved, standard: "" }
  word.standard = unicode.nfc(text_of(respelled(spelling, word.after_moves(), word.moves())))
  word
}

// What the claims about tones take a typed text to be, without any help from ./moves.
pub fn text_before_moves(spelling: Table, typed: Str) -> List<Char> {
  tone_signs.meaning_of(signs_in(spelling, typed))
}

pub fn Word.after_moves(self) -> [Char] {
  if @moved is some(moved) { moved.text } else { @before_moves }
}

fn Word.moves(self) -> [Move] {
  if @moved is some(moved) { moved.moves } else { [] }
}

// The pieces that its shared spelling was written from.
pub fn Word.pieces(self, spelling: Table) -> List<Piece> {
  letter_pieces(spelling, @after_moves(), @moves())
}

// The shared spelling without its tone marks, for finding words that might be confused.
pub fn Word.toneless(self) -> Text { text_of(tone.without_marks(decomposed(@standard))) }

// Divides a text into signs. The digits of its numbers aren't tone signs.
fn signs_in(spelling: Table, text: Str) -> List<Sign> {
  typed = decomposed(unicode.words(text).join(" "))
  signs = tone_signs.divide(spelling.tone_rules, typed)

  // Finding where words end is slow, and most texts plainly have no number.
  runs = typed.split_where(c => word_ends.may_end_word(c))
  if not runs.any(run => has_digits_and_no_letter(spelling, run)) { return signs }

  var kept = List<Sign>()
  for (part, is_word) in word_ends.parts(spelling, signs) {
    is_number = is_word and is_number(spelling, part)
    for sign in part {
      if is_number and sign.typed.any(c => c.is_digit()) {
        kept.append(sign.typed.map(c => Sign.plain(c)))
      } else {
        kept.push(sign)
      }
    }
  }

  kept
}

fn has_digits_and_no_letter(spelling: Table, typed: [Char]) -> Bool {
  typed.any(c => c.is_digit())
    and not typed.any(c => (unicode.is_letter(c) and not tone.is_mark(c)) or spelling.vowels.has(c))
}

fn is_number(spelling: Table, word: [Sign]) -> Bool {
  typed = tone_signs.as_typed(word)
  has_digits_and_no_letter(spelling, typed)
    and not letter_rules.any_applies(spelling.letter_rules, tone_signs.meaning_of(word))
    and not letter_rules.any_applies(spelling.letter_rules, typed)
}

// Applies the letter rules to a text whose accents have made these moves.
pub fn respelled(spelling: Table, text: [Char], moves: [Move] = []) -> List<Char> {
  // Changing a word's letters never adds, drops, changes or reorders a tone mark.
  claim tone.melody(result) == tone.melody(text)

  letter_pieces(spelling, text, moves).flat_map(piece => piece.to)
}

fn letter_pieces(spelling: Table, text: [Char], moves: [Move]) -> List<Piece> {
  claim letter_rules.tones_written(result) == tone.melody(text)

  letter_rules.pieces_after_moves(spelling.letter_rules, text, carriers(spelling, text, moves))
}

// What the letter rules that accents have moved into make of their letters and those accents.
fn carriers(spelling: Table, text: [Char], moves: [Move]) -> LocalPieces {
  claim letter_rules.all_keep_tones(result)

  var found: LocalPieces = Map()
  for move in moves {
    // Of two for the same letters, the one that spells out more of the tones has to come first.
    for rule in spelling.letter_rules
        .filter(rule => rule.after_moves.has(text[move.vowel]))
        .sorted_by(rule => -rule.after_moves.size) {
      first = rule.after_moves.find_where(c => takes_a_place(c)) else continue
      if rule.after_moves[first] != text[move.vowel] or first > move.vowel { continue }

      // Accents that were typed between its letters do stop it.
      if letter_count(rule.after_moves) > 1 + move.letters_passed { continue }

      // The rule may spell out the first few of them.
      (at, start) = (move.vowel - first, move.start + tone.melody(rule.after_moves[first..]).size)
      if start >= move.end { continue }
      carrier = carrying(rule, text[start..move.end], start - at) else continue
      found.get_or_insert(at, []).push(carrier)
    }
  }

  found
}

// What a rule makes of its letters with `accents` at some position among them. It's none unless
// that's inside them, and after any tones that they have.
fn carrying(rule: LetterRule, accents: [Char], at: Size) -> Piece? {
  claim if result is some(piece) and tone.melody(rule.after_moves) == tone.melody(rule.to) {
    tone.melody(piece.from) == tone.melody(piece.to)
  }

  LetterRule { after_moves: from, to, .. } = rule
  if at >= from.size or not tone.melody(from[at..]).is_empty() { return none }

  // They go after the first letter that it writes, and that letter's own accents.
  var landing = to.find_where(c => takes_a_place(c)).map(first => first + 1) else to.size
  while landing < to.size
      and (is_accent(to[landing]) or not tone.melody(to[landing..]).is_empty()) {
    landing += 1
  }

  Piece { from: from[..at] + accents + from[at..], to: to[..landing] + accents + to[landing..] }
}
