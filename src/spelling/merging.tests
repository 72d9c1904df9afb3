import ../fixtures

fn is_same(a: Str, b: Str) -> Bool {
  spelling = spelling_table.parse(fixtures.french_keyboard_table)
  are_same(spelling, Word(spelling, a), Word(spelling, b))
}

test "a word is the same whether its tone was typed as a sign or as a mark" {
  expect is_same("ba1", "bá")
}

test "a word is the same however its accents were encoded" {
  expect is_same("b\u{e1}", "ba\u{301}") and is_same("b\u{e1}", "ba\u{341}")
  expect is_same("ngá", "ŋá")
  expect not is_same("Ba", "ba")
}

test "words that differ only in tone aren't the same" {
  words = [
    "ba", "bá", "bà", "bā", "bâ", "bǎ", "ba̍", "ba᷅", "ꜜba", "ba˥", "ba³", "ba3", "ba12", "ba21",
  ]
  a = each(0..words.size)
  for b in 0..words.size { expect is_same(words[a], words[b]) == (a == b) }
}

test "two words aren't the same if a rule hides where their tones were" {
  spelling = spelling_table.parse(fixtures.french_keyboard_table)
  expect Word(spelling, "báaa").standard == Word(spelling, "baáa").standard
  expect not is_same("báaa", "baáa")
}

test is_one_word {
  "bank1", "baŋk1"       => true
  "ban1k", "baŋ1k"       => true
  "ban1k", "baŋk1"       => false
  "bang1", "ban1g"       => false
  "baŋ1", "ban1g"        => false
  "ba1ŋ", "ban1g"        => false
  "bah1", "ba1"          => true
  "bangh1", "baŋ1h"      => false
  "kon1", "kɔ́n"          => true
  "kEn1", "kə́n"          => false
  "kE1n", "kə́n"          => true
  "kun1", "kʉn1"         => true
  "baw1", "bɔ1"          => true
  "baw1", "bɔ́"           => true
  "bawt1", "bɔ1t"        => false
  "baq1", "baʔ1"         => true
  "baq1", "ba1ʔ"         => false
  "ban1kbaá", "baŋ1kbáa" => false
}

// For two words that get one spelling.
fn is_one_word(a: Str, b: Str) -> Bool {
  spelling = spelling_table.parse(
    "vowels a o E u ʉ ɔ\naw -> ɔ\naq -> aʔ\ntone 1 -> ◌́\nng -> ŋ\nnk -> ŋk\nh ->\non1 -> ɔ́n\nÉn -> ə́n\nú -> ʉ́\n"
      + "aá -> á\náa -> á"
  )
  (first, second) = (Word(spelling, a), Word(spelling, b))
  expect first.standard == second.standard
  are_same(spelling, first, second)
}
