// Reads a spelling table, which maps one compiler's habits to the spelling that the database
// shares. ./shared_spelling applies it.
import ../settings_file { Statement }
import ./characters { decomposed, is_accent }
import ./letter_rules { LetterRule }
import ./moves { Mover }
import ./tone
import ./tone_signs { ToneRule }

pub type Table {
  pub readonly tone_rules: List<ToneRule> = [],
  pub readonly vowels: List<Char> = [],  // as the compiler typed them
  pub readonly letter_rules: List<LetterRule> = [],
}
  claim every rule in @letter_rules { tone.melody(rule.after_moves) == tone.melody(rule.to) }

pub fn Table.empty() -> Table { Table {} }

// Whether it's a digit that isn't a tone sign. The shared spelling only has the others in numbers.
pub fn Table.is_plain_digit(self, c: Char) -> Bool {
  c.is_digit() and not @tone_rules.any(rule => rule.sign == [c])
}

pub fn Table.mover(self) -> Mover {
  Mover { vowels: @vowels, tone_rules: @tone_rules, letter_rules: @letter_rules }
}

pub fn parse(text: Str) -> Table {
  var spelling = Table {}
  statements = settings_file.statements(text)

  // A line may mention a tone sign or a vowel that's declared below it.
  for statement in statements {
    if is_tone_rule(statement) { spelling.add_tone_rule(statement) }
  }

  for statement in statements {
    if is_vowels_line(statement) { spelling.add_vowels(statement) }
  }

  for statement in statements {
    if is_tone_rule(statement) or is_vowels_line(statement) { continue }
    spelling.add_letter_rule(statement)
  }

  spelling
}

fn is_tone_rule(statement: Statement) -> Bool { statement.words is ["tone", _, "->", ..] }

fn Table.add_tone_rule(edit self, statement: Statement) {
  (sign, to) = parse_sides(statement, statement.words[1..])
  if sign.any(c => tone.is_mark(c)) or not (to is [mark] and tone.is_mark(mark)) {
    fail statement.mistake("a tone rule turns a sign that isn't a tone mark into one tone mark")
  }

  if @tone_rules.any(other => other.sign == sign or other.mark == to[0]) {
    fail statement.mistake("an earlier tone rule has the same sign or the same mark")
  }

  @tone_rules.push(ToneRule { sign, mark: to[0] })
}

fn is_vowels_line(statement: Statement) -> Bool {
  statement.words[0] == "vowels" and statement.words is not [_, "->", ..]
}

fn Table.add_vowels(edit self, statement: Statement) {
  if not @vowels.is_empty() { fail statement.mistake("an earlier line lists the vowels") }
  if statement.words.size == 1 {
    fail statement.mistake("expected vowels, as in: vowels a e i")
  }

  for item in statement.words[1..] {
    letters = parse_letters(statement, item)
    if letters is [c] and tone.is_mark(c) or @tone_rules.any(rule => rule.sign == letters) {
      fail statement.mistake("{item} is a tone, so it can't be a vowel")
    }

    if letters.size != 1 or is_accent(letters[0]) or item.contains("◌") {
      fail statement.mistake("{item} isn't one character without accents")
    }

    @vowels.push(letters[0])
  }
}

fn Table.add_letter_rule(edit self, statement: Statement) {
  (typed, to) = parse_sides(statement, statement.words)
  signs = tone_signs.divide(@tone_rules, typed)
  before_moves = tone_signs.meaning_of(signs)

  // Its accents move as if it were the only letter rule, since no word ends inside what it matches.
  alone = LetterRule { before_moves, after_moves: before_moves, to }
  moved = Mover { ..@mover(), letter_rules: [alone] }.move_accents(signs, before_moves)
  after_moves = moved?.text else before_moves
  if tone.melody(after_moves) != tone.melody(to) {
    fail statement.mistake("this changes a tone, so it could merge different words")
  }

  if (dropped_tone_sign(before_moves, to) else dropped_tone_sign(after_moves, to)) is some(sign) {
    fail statement.mistake(
      "this drops {sign}, which may be a tone; a tone rule declares one, as in: tone {sign} -> ◌́"
    )
  }

  if @letter_rules.any(other => other.after_moves == after_moves) {
    fail statement.mistake("an earlier rule is for the same letters")
  }

  @letter_rules.push(LetterRule { before_moves, after_moves, to })
}

// If all that a rule does is to leave out signs that may be tones, the first of them.
fn dropped_tone_sign(from: [Char], to: [Char]) -> Char? {
  var kept = 0, dropped = List<Char>()
  for c in from {
    if to.get(kept) == c { kept += 1 } else { dropped.push(c) }
  }

  if kept < to.size or not dropped.all(c => tone.is_likely_sign(c)) { return none }
  try dropped.first()
}

// What's on each side of a rule's arrow.
fn parse_sides(statement: Statement, words: [Text]) -> (List<Char>, List<Char>) {
  if words is not ([_, "->"] | [_, "->", _]) {
    fail statement.mistake("expected a rule such as: ng -> ŋ")
  }

  from = parse_letters(statement, words[0])
  if from.is_empty() { fail statement.mistake("there's nothing to replace") }
  (from, parse_letters(statement, words.get(2) else ""))
}

// An accent can be written on a dotted circle, and any one character by its number.
fn parse_letters(statement: Statement, word: Str) -> List<Char> {
  digits = word.strip_prefix("U+") else return decomposed(word.replace("◌", ""))
  c = char_numbered(digits) else fail statement.mistake("{word} isn't a character")
  decomposed("{c}")
}

fn char_numbered(hex: Str) -> Char? { Char.of(try u32.of(try hex.parse_digits(16))) }
