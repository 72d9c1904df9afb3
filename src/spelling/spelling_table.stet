// A spelling table turns one compiler's habits into the spelling that the database shares.
import unicode
import ./characters {
  decomposed, is_accent, letter_count, letters_before_tones, takes_a_place, text_of,
}
import ./letter_rules { LetterRule, LocalPieces, Piece, input_of, output_of }
import ./moves { Move, Moved, Mover }
import ../settings_file { Statement }
import ./tone
import ./tone_signs { Sign, ToneRule }
import ./word_ends

pub type Table {
  pub readonly tone_rules: List<ToneRule> = [],
  pub readonly vowels: List<Char> = [],  // as the compiler typed them
  pub readonly letter_rules: List<LetterRule> = [],
}
  claim every rule in @letter_rules { tone.melody(rule.after_moves) == tone.melody(rule.to) }

pub type Word {
  pub readonly marked: List<Char>,  // decomposed, with real tone marks where their signs were typed
  // It's none if no accent moves. References hold copies of their targets' words, so a second text
  // in each would add up in a large dictionary.
  moved: Frozen<Moved>?,
  pub readonly standard: Text,
}

pub fn Word.placed(self) -> [Char] {
  if @moved is some(moved) { moved.text } else { @marked }
}

fn Word.moves(self) -> [Move] {
  if @moved is some(moved) { moved.moves } else { [] }
}

pub fn Table.mover(self) -> Mover {
  Mover { vowels: @vowels, tone_rules: @tone_rules, letter_rules: @letter_rules }
}

pub fn Table.empty() -> Table { Table {} }

pub fn Table.word(self, typed: Str) -> Word {
  // The claims about tones compare `marked`, so nothing may have moved in it.
  claim result.marked == @as_typed(typed)

  signs = @signs_in(typed)
  marked = tone_signs.meaning_of(signs)
  moved = @mover().move_accents(signs, marked).map(found => Frozen.of(found))
  var word = Word { marked, moved, standard: "" }
  word.standard = unicode.nfc(text_of(@respelled(word.placed(), word.moves())))
  word
}

// Its letters, with a mark in place of each tone sign.
fn Table.as_typed(self, typed: Str) -> List<Char> { tone_signs.meaning_of(@signs_in(typed)) }

// Divides a text into signs. The digits of its numbers aren't tone signs.
fn Table.signs_in(self, text: Str) -> List<Sign> {
  typed = decomposed(unicode.words(text).join(" "))
  signs = tone_signs.divide(@tone_rules, typed)

  // Finding where words end is slow, and most texts plainly have no number.
  runs = typed.split_where(c => word_ends.may_end_word(c))
  if not runs.any(run => @has_digits_and_no_letter(run)) { return signs }

  var kept = List<Sign>()
  for (part, is_word) in word_ends.parts(self, signs) {
    is_number = is_word and @is_number(part)
    for sign in part {
      if is_number and sign.typed.any(c => c.is_digit()) {
        kept.append(sign.typed.map(c => Sign.plain(c)))
      } else {
        kept.push(sign)
      }
    }
  }

  kept
}

fn Table.has_digits_and_no_letter(self, typed: [Char]) -> Bool {
  typed.any(c => c.is_digit())
    and not typed.any(c => (unicode.is_letter(c) and not tone.is_mark(c)) or @vowels.has(c))
}

fn Table.is_number(self, word: [Sign]) -> Bool {
  typed = tone_signs.as_typed(word)
  @has_digits_and_no_letter(typed)
    and not letter_rules.any_applies(@letter_rules, tone_signs.meaning_of(word))
    and not letter_rules.any_applies(@letter_rules, typed)
}

// The letter rules that accents have moved into, with those accents added to both sides.
fn Table.carriers(self, placed: [Char], moved: [Move]) -> LocalPieces {
  claim letter_rules.all_keep_tones(result)

  var found: LocalPieces = Map()
  for move in moved {
    // Of two for the same letters, the one that spells out more of the tones has to come first.
    for rule in @letter_rules
        .filter(rule => rule.after_moves.has(placed[move.vowel]))
        .sorted_by(rule => -rule.after_moves.size) {
      first = rule.after_moves.find_where(c => takes_a_place(c)) else continue
      if rule.after_moves[first] != placed[move.vowel] or first > move.vowel { continue }

      // Accents that were typed between its letters do stop it.
      if letter_count(rule.after_moves) > 1 + move.letters_passed { continue }

      // The rule may spell out the first few of them.
      (at, start) = (move.vowel - first, move.start + tone.melody(rule.after_moves[first..]).size)
      if start >= move.end { continue }
      carrier = carrying(rule, placed[start..move.end], start - at) else continue
      found.get_or_insert(at, []).push(carrier)
    }
  }

  found
}

// What a rule makes of its letters with `accents` at some position among them. It's none unless
// that's inside them, and after any tones that they have.
fn carrying(rule: LetterRule, accents: [Char], at: Size) -> Piece? {
  claim if result is some(piece) and tone.melody(rule.after_moves) == tone.melody(rule.to) {
    tone.melody(piece.from) == tone.melody(piece.to)
  }

  LetterRule { after_moves: from, to, .. } = rule
  if at >= from.size or not tone.melody(from[at..]).is_empty() { return none }

  // They go after the first letter that it writes, and that letter's own accents.
  var landing = to.find_where(c => takes_a_place(c)).map(first => first + 1) else to.size
  while landing < to.size
      and (is_accent(to[landing]) or not tone.melody(to[landing..]).is_empty()) {
    landing += 1
  }

  Piece { from: from[..at] + accents + from[at..], to: to[..landing] + accents + to[landing..] }
}

fn Table.respelled(self, placed: [Char], moved: [Move] = []) -> List<Char> {
  // Changing a word's letters never adds, drops, changes or reorders a tone mark.
  claim tone.melody(result) == tone.melody(placed)

  @letter_pieces(placed, moved).flat_map(piece => piece.to)
}

fn Table.letter_pieces(self, placed: [Char], moved: [Move]) -> List<Piece> {
  claim letter_rules.tones_written(result) == tone.melody(placed)

  letter_rules.pieces_after_moves(@letter_rules, placed, @carriers(placed, moved))
}

pub fn parse(text: Str) -> Table {
  var spelling = Table {}
  statements = settings_file.statements(text)

  // A line may mention a tone sign or a vowel that's declared below it.
  for statement in statements {
    if is_tone_rule(statement) { spelling.add_tone_rule(statement) }
  }

  for statement in statements {
    if is_vowels_line(statement) { spelling.add_vowels(statement) }
  }

  for statement in statements {
    if is_tone_rule(statement) or is_vowels_line(statement) { continue }
    spelling.add_letter_rule(statement)
  }

  spelling
}

fn is_tone_rule(statement: Statement) -> Bool { statement.words is ["tone", _, "->", ..] }

fn Table.add_tone_rule(edit self, statement: Statement) {
  (sign, to) = parse_sides(statement, statement.words[1..])
  if sign.any(c => tone.is_mark(c)) or not (to is [mark] and tone.is_mark(mark)) {
    fail statement.mistake("a tone rule turns a sign that isn't a tone mark into one tone mark")
  }

  if @tone_rules.any(other => other.sign == sign or other.mark == to[0]) {
    fail statement.mistake("an earlier tone rule has the same sign or the same mark")
  }

  @tone_rules.push(ToneRule { sign, mark: to[0] })
}

fn is_vowels_line(statement: Statement) -> Bool {
  statement.words[0] == "vowels" and statement.words is not [_, "->", ..]
}

fn Table.add_vowels(edit self, statement: Statement) {
  if not @vowels.is_empty() { fail statement.mistake("an earlier line lists the vowels") }
  if statement.words.size == 1 {
    fail statement.mistake("expected vowels, as in: vowels a e i")
  }

  for item in statement.words[1..] {
    letters = parse_letters(statement, item)
    if letters is [c] and tone.is_mark(c) or @tone_rules.any(rule => rule.sign == letters) {
      fail statement.mistake("{item} is a tone, so it can't be a vowel")
    }

    if letters.size != 1 or is_accent(letters[0]) or item.contains("◌") {
      fail statement.mistake("{item} isn't one character without accents")
    }

    @vowels.push(letters[0])
  }
}

fn Table.add_letter_rule(edit self, statement: Statement) {
  (typed, to) = parse_sides(statement, statement.words)
  signs = tone_signs.divide(@tone_rules, typed)
  before_moves = tone_signs.meaning_of(signs)

  // Its accents move as if it were the only letter rule, since no word ends inside what it matches.
  alone = LetterRule { before_moves, after_moves: before_moves, to }
  moved = Mover { ..@mover(), letter_rules: [alone] }.move_accents(signs, before_moves)
  after_moves = moved?.text else before_moves
  if tone.melody(after_moves) != tone.melody(to) {
    fail statement.mistake("this changes a tone, so it could merge different words")
  }

  if (dropped_tone_sign(before_moves, to) else dropped_tone_sign(after_moves, to)) is some(sign) {
    fail statement.mistake(
      "this drops {sign}, which may be a tone; a tone rule declares one, as in: tone {sign} -> ◌́"
    )
  }

  if @letter_rules.any(other => other.after_moves == after_moves) {
    fail statement.mistake("an earlier rule is for the same letters")
  }

  @letter_rules.push(LetterRule { before_moves, after_moves, to })
}

// If all that a rule does is to leave out signs that may be tones, the first of them.
fn dropped_tone_sign(from: [Char], to: [Char]) -> Char? {
  var kept = 0, dropped = List<Char>()
  for c in from {
    if to.get(kept) == c { kept += 1 } else { dropped.push(c) }
  }

  if kept < to.size or not dropped.all(c => tone.is_likely_sign(c)) { return none }
  try dropped.first()
}

// What's on each side of a rule's arrow.
fn parse_sides(statement: Statement, words: [Text]) -> (List<Char>, List<Char>) {
  if words is not ([_, "->"] | [_, "->", _]) {
    fail statement.mistake("expected a rule such as: ng -> ŋ")
  }

  from = parse_letters(statement, words[0])
  if from.is_empty() { fail statement.mistake("there's nothing to replace") }
  (from, parse_letters(statement, words.get(2) else ""))
}

// An accent can be written on a dotted circle, and any one character by its number.
fn parse_letters(statement: Statement, word: Str) -> List<Char> {
  digits = word.strip_prefix("U+") else return decomposed(word.replace("◌", ""))
  c = char_numbered(digits) else fail statement.mistake("{word} isn't a character")
  decomposed("{c}")
}

fn char_numbered(hex: Str) -> Char? { Char.of(try u32.of(try hex.parse_digits(16))) }

// Whether it's a digit that isn't a tone sign. The shared spelling only has the others in numbers.
pub fn Table.is_plain_digit(self, c: Char) -> Bool {
  c.is_digit() and not @tone_rules.any(rule => rule.sign == [c])
}

// Whether two words are one and the same in the shared spelling.
pub fn Table.are_same(self, a: Word, b: Word) -> Bool {
  // Words that differ in tone are never the same, whatever the table does to their letters.
  claim if tone.melody(a.marked) != tone.melody(b.marked) { not result }
  claim if tone.is_only_difference(a.marked, b.marked) or @merges(a, b) { not result }
  claim if a == b { result }

  // Otherwise, the shared spelling decides.
  claim if tone.melody(a.marked) == tone.melody(b.marked)
      and not tone.is_only_difference(a.marked, b.marked)
      and not @merges(a, b) {
    result == (a.standard == b.standard)
  }

  a.standard == b.standard and tone.melody(a.marked) == tone.melody(b.marked) and not @merges(a, b)
}

// Whether the table gives one spelling to two words by losing a difference in tone.
pub fn Table.merges(self, a: Word, b: Word) -> Bool {
  claim if a.standard == b.standard and tone.is_only_difference(a.marked, b.marked) { result }
  claim if result { a.standard == b.standard and a.marked != b.marked }

  if a.standard != b.standard or a.marked == b.marked { return false }
  if tone.is_only_difference(a.marked, b.marked) { return true }

  // The answer mustn't depend on which word comes first.
  if a.marked < b.marked { @loses_tone(a, b) } else { @loses_tone(b, a) }
}

// Words that were typed with the same letters and different tones are never one word, wherever the
// table moves those tones. If it gives them one spelling, that's a merge.
pub proof fn typed_tones_stay_apart(spelling: Table, a: Str, b: Str) {
  claim if spelling.word(a) returns first and spelling.word(b) returns second {
    if tone.is_only_difference(spelling.as_typed(a), spelling.as_typed(b)) {
      not spelling.are_same(first, second)
        and if first.standard == second.standard { spelling.merges(first, second) }
    }
  }
}

// For two words that get one spelling from different letters, whether their tones differed.
fn Table.loses_tone(self, a: Word, b: Word) -> Bool {
  // If it's the letter rules alone that give them one spelling, moving accents has no bearing.
  (a_unmoved, b_unmoved) = (
    letter_rules.pieces_before_moves(@letter_rules, a.marked),
    letter_rules.pieces_before_moves(@letter_rules, b.marked),
  )
  if output_of(a_unmoved) == output_of(b_unmoved) { return @hides_tone(a_unmoved, b_unmoved) }

  a_moved = @letter_pieces(a.placed(), a.moves())
  b_moved = @letter_pieces(b.placed(), b.moves())
  a.typed_places(a_moved) != b.typed_places(b_moved) or @hides_tone(a_moved, b_moved)
}

// A point in the shared spelling. `inside` counts typed letters that have no match of their own
// there, as the n of n1g doesn't under ng -> ŋ.
data Place { letters_before: Size, inside: Size = 0 }

// Where each of its tones would be in the shared spelling, if it hadn't moved to its vowel.
fn Word.typed_places(self, applied: [Piece]) -> List<Place> {
  var places = List<Place>(), written = 0  // the place before each typed letter, and then the end
  for piece in applied {
    (from, to) = (letter_count(piece.from), letter_count(piece.to))
    for inside in 0..from {
      places.push(
        if from == to {
          Place { letters_before: written + inside }
        } else {
          Place { letters_before: written, inside }
        }
      )
    }

    written += to
  }

  places.push(Place { letters_before: written })
  (typed, placed) = (letters_before_tones(@marked), letters_before_tones(@placed()))
  shown = letters_before_tones(output_of(applied))
  List.filled_by(typed.size, at => {
    if typed[at] == placed[at] { Place { letters_before: shown[at] } } else { places[typed[at]] }
  })
}

// A point between two pieces of a word: how much of it has been read, and how much written.
data Cut { read: Size, written: Size }

// For two words that get one spelling, whether any part of it comes from a stretch of each that
// differ only in tone. So baá and báa are told apart even in ngbaá and ŋbáa.
fn Table.hides_tone(self, a: [Piece], b: [Piece]) -> Bool {
  a_letters = @letter_by_letter(input_of(a))
  b_letters = @letter_by_letter(input_of(b))
  a_cuts = cuts(a).filter(cut => not is_inside_long_sound(a_letters, cut.read))
  b_cuts = cuts(b)
    .filter(cut => not is_inside_long_sound(b_letters, cut.read))
    .group_by(cut => cut.written)

  // The stretches have to be as long as each other, so one word has the same lead at both ends.
  var latest_by_lead = Map<Int, (Cut, Cut)>()
  for a_end in a_cuts {
    for b_end in b_cuts.get(a_end.written) else [] {
      lead = a_end.read - b_end.read
      if latest_by_lead.get(lead) is some((a_start, b_start)) {
        a_stretch = a_letters[a_start.read..a_end.read]
        if tone.is_only_difference(a_stretch, b_letters[b_start.read..b_end.read]) { return true }
      }

      latest_by_lead[lead] = (a_end, b_end)
    }
  }

  false
}

fn cuts(applied: [Piece]) -> List<Cut> {
  var cut = Cut { read: 0, written: 0 }, found: List<Cut> = [cut]
  for piece in applied {
    cut = Cut { read: cut.read + piece.from.size, written: cut.written + piece.to.size }
    found.push(cut)
  }

  found
}

// A long sound is compared whole. Otherwise the start of one aáa could be taken for the end of
// another, if the table drops those letters.
fn is_inside_long_sound(word: [Char], at: Size) -> Bool {
  before = word[..at].last_where(c => not tone.is_mark(c))
  before == word[at..].first_where(c => not tone.is_mark(c))
}

// Applies only the rules that turn one letter into another, which leave each tone where it is.
fn Table.letter_by_letter(self, marked: [Char]) -> List<Char> {
  marked.map(c => if @respelled([c]) is [letter] { letter } else { c })
}

// The shared spelling without its tone marks, for finding words that might be confused.
pub fn Word.toneless(self) -> Text { text_of(tone.without_marks(decomposed(@standard))) }
