import random
import ../fixtures
import ./spelling_table { parse }

fn standard(typed: Str) -> Text { Word(parse(fixtures.french_keyboard_table), typed).standard }

test "the longest rule applies, once" {
  expect standard("ngan") == "ŋaɲ"
  expect standard("eə") == "əx"
  expect standard("a-b#  c") == "abʔ c"
}

test "a rule carries a letter's tone along, but leaves a different letter alone" {
  expect standard("b\u{e9}") == "bə\u{301}"
  expect standard("b\u{eb}") == "b\u{eb}"
}

test "a compiler's signs for tones become tone marks" {
  expect standard("ba1ba2") == "b\u{e1}b\u{e0}"
}

test "any word keeps its tones in the shared spelling" (typed: Text) {
  word = Word(parse(fixtures.french_keyboard_table), typed)
  expect tone.melody(decomposed(word.standard)) == tone.melody(word.before_moves)
}

const vowels_table = "vowels a e i o u E\ntone 1 -> ◌́\ntone 2 -> ◌̀\nE -> ə\nng -> ŋ\n"

// The shared spelling, by that table and any more rules.
fn with_vowels(typed: Str, more_rules: Str = "") -> Text {
  Word(parse(vowels_table + more_rules), typed).standard
}

test "a tone rule's accent moves back to the nearest vowel, before the letter rules apply" {
  expect with_vowels("ban1 kEng2 kun1tam2 baan1 an1g") == "bán kə̀ŋ kúntàm baán áŋ"
  expect with_vowels("bAn1 bəŋ2") == "bAń bəŋ̀"
}

test "an accent that moves follows the vowel's accents, and passes a consonant's" {
  expect with_vowels("s\u{e3}n1 sa\u{303}n1") == "s\u{e3}\u{301}n s\u{e3}\u{301}n"
  expect with_vowels("ba\u{f1}1") == "b\u{e1}\u{f1}"
}

test "several accents in a row move together, and a later one stays" {
  expect with_vowels("tok12 tok21") == "t\u{f3}\u{300}k t\u{f2}\u{301}k"
  expect with_vowels("tok1m2") == "tókm̀"
}

test "an accent stays if the vowel has a tone, or another tone is in the way" {
  expect with_vowels("ba2n1 tém2 bańk2 ba⁵n1 ba↓n1") == "bàń tém̀ bańk̀ ba⁵ń ba↓ń"
}

test "an accent stays in its word, and after a hyphen" {
  gap = each(" ", ",", "?", "—", "»", "-", "\u{2010}", "\u{2011}")
  expect with_vowels("a{gap}m1ba2") == "a{gap}ḿbà"
  expect with_vowels("o-m1", "- ->") == "oḿ"
  expect with_vowels("o.m1", ". ->") == "oḿ"
}

test "an accent passes a sign that's part of its word" {
  expect with_vowels("ka'2 ka:n1") == "kà' ká:n"
  expect with_vowels("fu?1", "? -> ʔ") == "fúʔ"
  expect with_vowels("fu??1 fu?n1", "?? -> ʔ") == "fúʔ fu?ń"
}

test "an accent stays after a sign that may be a tone, unless some rule mentions that" {
  sign = each("03456789´`^¯".char_list())
  expect with_vowels("ba{sign}n1") == "ba{sign}ń"
  expect with_vowels("ba{sign}n1", "{sign} -> ʔ") == "báʔn"
  mention = each("o{sign} -> ɔ", "x -> {sign}", "tone {sign}{sign} -> ◌̄")
  expect with_vowels("ba{sign}n1", mention) == "bá{sign}n"
}

test "an accent that was typed as one never moves, and nor does a mark that stands alone" {
  expect with_vowels("soń son1\u{300}") == "soń sóǹ"
  expect with_vowels("son\u{308}", "tone ◌̈ -> ◌̌") == "soň"
  expect with_vowels("son5 son! son^", "tone 5 -> ⁵\ntone ! -> ↓\ntone ^ -> ˆ") == "son⁵ son↓ sonˆ"
}

test "a tone sign may be a hyphen or punctuation, or have a vowel in it" {
  expect with_vowels("ban- ban.. banhi", "tone - -> ◌̄\ntone .. -> ◌̌\ntone hi -> ◌̋") == "bān bǎn ba̋n"
}

test "a letter rule that has a tone sign still applies to the letters that it names" {
  expect with_vowels("bon1 bón bo1n boń bon2", "on1 -> ɔ́") == "bɔ́ bɔ́ bɔ́ boń bòn"
  expect with_vowels("boń bon1", "oń -> ɔ́") == "bɔ́ bón"
}

test "a letter rule that has a tone sign can make punctuation part of a word" {
  expect with_vowels("ka?1 ka?2 ka?2b", "a?1 -> áʔ") == "káʔ ka?2 ka?\u{300}b"
  expect word_ends.words_in(parse(vowels_table + "a?1 -> áʔ"), "ka?1 ka?b") == ["ka?1", "ka", "b"]
}

test "an accent that moves in after a rule's first letter goes on the first letter that it writes" {
  expect with_vowels("ban1 bant12 ban1a2", "an -> \u{e3}")
    == "b\u{e3}\u{301} b\u{e3}\u{301}\u{300}t b\u{e3}\u{301}à"
  expect with_vowels("bang1 ban1", "an -> on\nang -> eŋ") == "béŋ bón"
  expect with_vowels("ba!ban1 !an1", "tone ! -> ↓\n!an -> ↓on") == "ba↓bán ↓ón"
  expect with_vowels("bah1", "ah ->") == "b\u{301}"
}

test "a rule goes by where an accent is once the marks on each letter are in Unicode's order" {
  expect with_vowels("ba\u{361}n1", "a\u{361}n -> o") == "bó"
  expect with_vowels("ban1\u{a9c0}", "an\u{a9c0} -> o") == "bó"
  expect with_vowels("ba\u{a9c0}n1", "a\u{a9c0}n -> o") == "b\u{e1}\u{a9c0}n"
}

test "an accent finds a listed vowel that Unicode's order has put before other marks" {
  spelling = parse("vowels U+A9C0\ntone 1 -> ◌́")
  expect Word(spelling, "b\u{361}\u{361}1\u{a9c0}n1").standard
    == "b\u{a9c0}\u{301}\u{301}\u{361}\u{361}n"
}

test "a rule that spells out the tone wins, unless another is for more letters" {
  rules = each("on -> u\non1 -> ɔ́n\n", "on1 -> ɔ́n\non -> u\n")
  expect with_vowels("kon1 kon2 kon12 kon21", rules) == "kɔ́n kù kɔ́\u{300}n kù\u{301}"
  expect with_vowels("kong1", rules + "ong -> eŋ") == "kéŋ"
  expect with_vowels("kon12", "on1 -> ɔń") == "kɔń\u{300}"
}

test "an accent still stops a rule if it was typed inside it, or lands further in" {
  expect with_vowels("ta1n tán", "an -> \u{e3}") == "tán tán"
  expect with_vowels("tan1t", "ant -> x") == "tánt"
  expect with_vowels("ban1 taan1", "ban -> x\naan -> x") == "bán taán"
  expect with_vowels("ba\u{f1}1", "an -> \u{e3}") == "bá\u{f1}"
}

test "a rule for just the vowel still writes all its letters before the accent" {
  expect with_vowels("bon1", "o -> eu") == "beún"
}

test "a word with no letters only has tones if a letter rule applies to it, or it has a vowel" {
  expect with_vowels("1 1-2 1?") == "1 1-2 1?"
  expect with_vowels("1-2 12", "- ->") == "\u{301}\u{300} 12"
  expect with_vowels("31 32 3.", "31 -> ɛ́\n. ->") == "ɛ́ 32 3"
  expect with_vowels("44 12", "tone 44 -> ◌̄\n4 -> ɥ") == "\u{304} 12"
  expect Word(parse("tone 1 -> ◌́\nvowels @"), "@1").standard == "@\u{301}"
}

test "a number's other tone signs still become marks" {
  expect with_vowels("!12 ꜜ12", "tone ! -> ↓") == "↓12 ꜜ12"
}

// Each word is drawn with its shared spelling, so the test needn't find where words end.
fn random_word(edit rng: random.Rng) -> (Text, Text) {
  words: List<(Text, Text)> = [
    ("ba1", "bá"),
    ("2a", "\u{300}a"),
    ("31", "ɛ́"),
    ("?2", "ʔ\u{300}"),
    ("ж1", "ж\u{301}"),
  ]
  if rng.below(2) == 0 { return words[rng.below(words.size)] }

  keys = "1122440:-'%+½".char_list()
  number = text_of(List.filled_by(1 + rng.below(5), _ => keys[rng.below(keys.size)]))
  (number, number)
}

test "in any sentence, a word with no letters keeps its digits, and the others get their tones" (
  seed: u32,
) {
  var rng = random.new(seed), typed = "", standard = ""
  for at in 0..=rng.below(6) {
    gap = if at == 0 { "" } else { [" ", ", ", ".", "/", " (", "—", "» "][rng.below(7)] }
    (word, respelled) = random_word(edit rng)
    typed.add(gap + word)
    standard.add(gap + respelled)
  }

  rules = "tone 1 -> ◌́\ntone 2 -> ◌̀\ntone 44 -> ◌̄\n3 -> ɛ\n? -> ʔ\n. -> .\n"
  expect Word(parse(rules + ["", "vowels a 3"][rng.below(2)]), typed).standard == standard
}
