// A spelling table turns one compiler's habits into the spelling that the database shares.
import unicode
import ./settings_file { Statement }
import ./tone

data Rule { from: List<Char>, to: List<Char> }

pub type Table {
  tone_rules: List<Rule> = [],  // from the compiler's signs for tones to tone marks
  letter_rules: List<Rule> = [],
}
  claim every rule in @letter_rules { tone.melody(rule.from) == tone.melody(rule.to) }

pub type Word {
  pub readonly marked: List<Char>,  // as it was typed, but decomposed and with real tone marks
  pub readonly standard: Text,
}

pub fn Table.empty() -> Table { Table {} }

pub fn Table.word(self, typed: Str) -> Word {
  marked = @with_tone_marks(decomposed(unicode.words(typed).join(" ")))
  Word { marked, standard: unicode.nfc(text_of(@respelled(marked))) }
}

fn Table.with_tone_marks(self, typed: [Char]) -> List<Char> {
  decomposed(text_of(rewrite(@tone_rules, typed)))
}

fn Table.respelled(self, marked: [Char]) -> List<Char> {
  // Changing a word's letters never adds, drops, changes or reorders a tone mark.
  claim tone.melody(result) == tone.melody(marked)

  rewrite(@letter_rules, marked)
}

// Applies the longest rule that matches at each point, and never rewrites what a rule produced.
fn rewrite(rules: [Rule], word: [Char]) -> List<Char> {
  spec keeps_tones = every rule in rules { tone.melody(rule.from) == tone.melody(rule.to) }
  claim if keeps_tones { tone.melody(result) == tone.melody(word) }

  var rewritten = List<Char>(), at = 0
  while at < word.size {
    // The tones written so far are those of the part that has been read.
    invariant if keeps_tones { tone.melody(rewritten) == tone.melody(word[..at]) }

    if longest_match(rules, word[at..]) is some(rule) {
      rewritten.extend(rule.to)
      at += rule.from.size
    } else {
      rewritten.push(word[at])
      at += 1
    }
  }

  rewritten
}

fn longest_match(rules: [Rule], rest: [Char]) -> Rule? {
  claim if result is some(rule) {
    rules.has(rule) and rest.first_items(rule.from.size) == rule.from
  }

  rules
    .filter(rule => rest.first_items(rule.from.size) == rule.from)
    .filter(rule => not changes_letter(rest[rule.from.size..]))
    .max_by(rule => rule.from.size)
}

// A rule for e applies to é, which is the same letter with a tone, but not to ë.
fn changes_letter(following: [Char]) -> Bool {
  for c in following {
    if unicode.category(c) is not :nonspacing_mark { break }
    if not tone.is_mark(c) { return true }
  }

  false
}

fn decomposed(text: Str) -> List<Char> { unicode.nfd(text).char_list() }

fn text_of(chars: [Char]) -> Text {
  var text = ""
  for c in chars { text.push_char(c) }
  text
}

pub fn parse(text: Str) -> Table {
  var spelling = Table {}
  statements = settings_file.statements(text)

  // A letter rule may mention a tone sign that's declared below it.
  for statement in statements {
    if is_tone_rule(statement) { spelling.add_tone_rule(statement) }
  }

  for statement in statements {
    if not is_tone_rule(statement) { spelling.add_letter_rule(statement) }
  }

  spelling
}

fn is_tone_rule(statement: Statement) -> Bool { statement.words is ["tone", _, "->", ..] }

fn Table.add_tone_rule(edit self, statement: Statement) {
  rule = parse_rule(statement, statement.words[1..])
  if rule.from.any(c => tone.is_mark(c)) or not (rule.to is [mark] and tone.is_mark(mark)) {
    fail statement.mistake("a tone rule turns a sign that isn't a tone mark into one tone mark")
  }

  if @tone_rules.any(other => other.from == rule.from or other.to == rule.to) {
    fail statement.mistake("an earlier tone rule has the same sign or the same mark")
  }

  @tone_rules.push(rule)
}

fn Table.add_letter_rule(edit self, statement: Statement) {
  written = parse_rule(statement, statement.words)
  rule = Rule { from: @with_tone_marks(written.from), to: written.to }
  if tone.melody(rule.from) != tone.melody(rule.to) {
    fail statement.mistake("this changes a tone, so it could merge different words")
  }

  if @letter_rules.any(other => other.from == rule.from) {
    fail statement.mistake("an earlier rule is for the same letters")
  }

  @letter_rules.push(rule)
}

fn parse_rule(statement: Statement, words: [Text]) -> Rule {
  if words is not ([_, "->"] | [_, "->", _]) {
    fail statement.mistake("expected a rule such as: ng -> ŋ")
  }

  from = parse_letters(statement, words[0])
  if from.is_empty() { fail statement.mistake("there's nothing to replace") }
  Rule { from, to: parse_letters(statement, words.get(2) else "") }
}

// An accent can be written on a dotted circle, and any one character by its number.
fn parse_letters(statement: Statement, word: Str) -> List<Char> {
  digits = word.strip_prefix("U+") else return decomposed(word.replace("◌", ""))
  c = char_numbered(digits) else fail statement.mistake("{word} isn't a character")
  decomposed("{c}")
}

fn char_numbered(hex: Str) -> Char? { Char.of(try u32.of(try hex.parse_digits(16))) }

// Whether two words are one and the same in the shared spelling.
pub fn Word.is_same(self, other: Word) -> Bool {
  // Words that differ in tone are never the same, whatever the table does to their letters.
  claim if tone.melody(@marked) != tone.melody(other.marked) { not result }
  claim if tone.is_only_difference(@marked, other.marked) { not result }
  claim if self == other { result }

  // Otherwise, the shared spelling decides.
  claim if tone.melody(@marked) == tone.melody(other.marked)
      and not tone.is_only_difference(@marked, other.marked) {
    result == (@standard == other.standard)
  }

  @standard == other.standard
    and tone.melody(@marked) == tone.melody(other.marked)
    and not tone.is_only_difference(@marked, other.marked)
}

// The shared spelling without its tone marks, for finding words that might be confused.
pub fn Word.toneless(self) -> Text { text_of(tone.without_marks(decomposed(@standard))) }
