// Compares the shared spelling with a model that moves accents by hand, one at a time.
import random
import unicode
import ../generated { pick }
import ./shared_spelling { Word }
import ./spelling_table
import ./tone
import ./word_ends

const rules =
  "E -> ə\nng -> ŋ\naa -> aː\n? -> ʔ\n7 -> ʔ\n- ->\ntone 1 -> ◌́\ntone .. -> ◌̀\ntone ! -> ↓\n"

// What a compiler may type. `marked` is what the tone rules make of it.
table Key   | typed: Str | marked: Str | is_vowel: Bool | has_tone: Bool {
  a         | "a"        | "a"         | true           | false
  schwa     | "E"        | "E"         | true           | false
  nasal_a   | "\u{e3}"   | "\u{e3}"    | true           | false
  tied_a    | "a\u{361}" | "a\u{361}"  | true           | false
  high_a    | "\u{e1}"   | "\u{e1}"    | true           | true
  capital_a | "A"        | "A"         | false          | false
  n         | "n"        | "n"         | false          | false
  g         | "g"        | "g"         | false          | false
  cedilla   | "\u{e7}"   | "\u{e7}"    | false          | false
  low_n     | "\u{1f9}"  | "\u{1f9}"   | false          | true
  glottal   | "?"        | "?"         | false          | false
  seven     | "7"        | "7"         | false          | false
  three     | "3"        | "3"         | false          | true  // No rule declares it.
  quote     | "'"        | "'"         | false          | false
  high      | "1"        | "\u{301}"   | false          | true
  low       | ".."       | "\u{300}"   | false          | true
  mid       | "\u{304}"  | "\u{304}"   | false          | true
  downstep  | "!"        | "↓"         | false          | true
  hyphen    | "-"        | "-"         | false          | false
  comma     | ","        | ","         | false          | false
  space     | " "        | " "         | false          | false
}

fn Key.can_move(self) -> Bool { self is :high | :low }

// The vowel that the accent at this position moves to.
fn vowel_for(keys: [Key], at: Size) -> Size? {
  if not keys[at].can_move() { return none }
  if at > 0 and keys[at - 1].can_move() { return vowel_for(keys, at - 1) }

  vowel = try keys[..at].find_last_where(key => key.is_vowel)
  if keys[vowel..at].any(key => key.has_tone or key is :hyphen | :comma | :space) { return none }
  vowel
}

// What the tone rules make of a key. A word with no letters and no letter rule keeps its digits.
fn marked_by_hand(keys: [Key], at: Size) -> Text {
  before = keys[..at].split_where(key => key is :comma | :space)
  word = before[before.size - 1] + keys[at..].split_where(key => key is :comma | :space)[0]
  is_number = word.all(key => key is :high | :three | :low | :mid | :downstep | :quote)
  if is_number and keys[at] is :high { keys[at].typed } else { keys[at].marked }
}

fn moved_by_hand(keys: [Key]) -> Text {
  var written: List<Text> = keys.map(_ => Text())
  for at in 0..keys.size {
    written[vowel_for(keys, at) else at].add(marked_by_hand(keys, at))
  }

  written.join("")
}

fn expect_like_model(spelling: spelling_table.Table, plain: spelling_table.Table, keys: [Key]) {
  typed = keys.map(key => key.typed).join("")
  (word, by_hand) = (Word(spelling, typed), Word(plain, moved_by_hand(keys)))
  expect word.after_moves() == by_hand.before_moves and word.standard == by_hand.standard
  expect word.before_moves == Word(plain, typed).before_moves
  expect word_ends.words_in(spelling, typed) == word_ends.words_in(plain, typed)

  // Without a vowels line, each sign is just its mark.
  marked = List.filled_by(keys.size, at => marked_by_hand(keys, at)).join("")
  expect Word(plain, typed) == Word(plain, marked)
  expect word.before_moves == unicode.nfd(unicode.words(marked).join(" ")).char_list()
}

test "every text of three keys, before a tone sign, is spelled as the model says" {
  (spelling, plain) = (spelling_table.parse(rules + "vowels a E"), spelling_table.parse(rules))
  first = each(Key.all)
  for second in Key.all {
    for third in Key.all {
      expect_like_model(spelling, plain, [first, second, third, :high])
    }
  }
}

test "a random sentence is spelled as the model says" (seed: u32) {
  var rng = random.new(seed)
  common: List<Key> = [:a, :n, :g, :high, :low]
  keys = List.filled_by(rng.below(30), _ => {
    if rng.below(2) == 0 {
      common[rng.below(common.size)]
    } else {
      Key.all[rng.below(Key.all.size)]
    }
  })

  expect_like_model(spelling_table.parse(rules + "vowels a E"), spelling_table.parse(rules), keys)
}

test "words that have a tone after each syllable are the same only if their tones are" {
  spelling = spelling_table.parse(rules + "vowels a E")
  syllables = each(["ban", "ga"], ["ba", "n"], ["n", "gEn"], ["ban", "n"], ["baan-", "ta?"])
  tones = ["1", "..", "1..", "..1", "1!"]
  words = tones.flat_map(first => {
    tones.map(second => Word(spelling, "{syllables[0]}{first}{syllables[1]}{second}"))
  })

  expect Set.of(words.map(word => word.standard)).size == words.size
}

test "whatever is typed, no letter changes, and each word keeps its own tones" (odd: Text) {
  (spelling, plain) = (spelling_table.parse(rules + "vowels a E"), spelling_table.parse(rules))
  sentence = "ban{odd}1 {odd}n..a{odd}n1"
  (moved, unmoved) = (Word(spelling, sentence).after_moves(), Word(plain, sentence).before_moves)
  expect tone.without_marks(moved) == tone.without_marks(unmoved)
  expect moved.filter(c => tone.is_mark(c) or c == ' ')
    == unmoved.filter(c => tone.is_mark(c) or c == ' ')
}

// A vowel and any consonants after it.
fn random_rime(edit rng: random.Rng) -> Text {
  pick(edit rng, ["a", "a", "E", "\u{e3}", "a\u{361}"])
    + List.filled_by(rng.below(4), _ => pick(edit rng, ["n", "n", "~", "\u{e7}"])).join("")
}

// What a rule may write, as its first letter and the rest.
const outputs: List<(Str, Str)> = [("ɔ", ""), ("\u{f5}", ""), ("e", "u"), ("o\u{323}\u{308}", "ʔñ")]

test "a vowels line changes no letter of a word whose tones follow its syllables" (seed: u32) {
  var rng = random.new(seed), written = Map<Text, (Str, Str)>()
  for _ in 0..8 {
    written[random_rime(edit rng)] = outputs[rng.below(outputs.size)]
  }

  table_text =
    "tone 1 -> ◌́\ntone 2 -> ◌̀\n" + written.map((from, to) => "{from} -> {to.0}{to.1}\n").join("")
  spelling = spelling_table.parse(table_text + "vowels a E")
  plain = spelling_table.parse(table_text)
  syllables = List.filled_by(1 + rng.below(3), _ => {
    "b" + random_rime(edit rng) + pick(edit rng, ["", "1", "2", "12", "21"])
  })

  expect Word(spelling, syllables.join("")).toneless() == Word(plain, syllables.join("")).toneless()

  // And the tones are on the first letter that a rule for a vowel and its consonants writes.
  for from, (first, rest) in written {
    if not from.chars.any(c => c is 'n' | '~' | '\u{e7}') { continue }
    expect Word(spelling, "b{from}21").standard == unicode.nfc("b{first}\u{300}\u{301}{rest}")
  }
}
