import random
import ../samples
import ./characters { text_of }
import ./merging
import ./shared_spelling { Word }
import ./word_ends

fn standard(typed: Str) -> Text { Word(parse(samples.french_keyboard_table), typed).standard }

fn are_same(a: Str, b: Str) -> Bool {
  spelling = parse(samples.french_keyboard_table)
  merging.are_same(spelling, Word(spelling, a), Word(spelling, b))
}

test "the longest rule applies, once" {
  expect standard("ngan") == "ŋaɲ"
  expect standard("eə") == "əx"
  expect standard("a-b#  c") == "abʔ c"
}

test "a rule carries a letter's tone along, but leaves a different letter alone" {
  expect standard("b\u{e9}") == "bə\u{301}"
  expect standard("b\u{eb}") == "b\u{eb}"
}

test "a compiler's signs for tones become tone marks" {
  expect standard("ba1ba2") == "b\u{e1}b\u{e0}"
  expect are_same("ba1", "bá")
}

test "a word is the same however its accents were encoded" {
  expect are_same("b\u{e1}", "ba\u{301}") and are_same("b\u{e1}", "ba\u{341}")
  expect are_same("ngá", "ŋá")
  expect not are_same("Ba", "ba")
}

test "words that differ only in tone aren't the same" {
  words = [
    "ba", "bá", "bà", "bā", "bâ", "bǎ", "ba̍", "ba᷅", "ꜜba", "ba˥", "ba³", "ba3", "ba12", "ba21",
  ]
  a = each(0..words.size)
  for b in 0..words.size { expect are_same(words[a], words[b]) == (a == b) }
}

test "nor are they when a rule hides where the tone was" {
  expect standard("báaa") == standard("baáa")
  expect not are_same("báaa", "baáa")
}

test "a table may be two files that were joined, each with its byte order mark" {
  expect Word(parse("E -> ə\n\u{feff}ng -> ŋ"), "ngE").standard == "ŋə"
}

fn mistake_in(text: Str) -> Text {
  _ = parse(text) catch mistake { return "{mistake.line}: {mistake.message}" }
  "none"
}

test "a table that could merge tones is refused" {
  expect mistake_in(each("á -> a", "á -> à", "a -> á", "◌̀ ->", "a' -> a\ntone ' -> ◌́"))
    == "1: this changes a tone, so it could merge different words"
  expect mistake_in(each("tone 1 ->", "tone 1 -> a", "tone ◌́ -> ◌̀"))
    == "1: a tone rule turns a sign that isn't a tone mark into one tone mark"
  expect mistake_in("tone 1 -> ◌́\ntone {each("2 -> ◌́", "1 -> ◌̀")}")
    == "2: an earlier tone rule has the same sign or the same mark"
  expect mistake_in("ńg -> ŋ́") == "none"
}

const likely_signs: List<Char> = "0123456789´`^¯".char_list()

fn is_refused_for_a_sign(text: Str) -> Bool { mistake_in(text).contains("may be a tone") }

// All that can be left of some letters when any of their tone signs are left out.
fn remainders(letters: Str) -> List<Text> {
  var found: List<Text> = [""]
  for c in letters.chars {
    found = found.map(start => "{start}{c}") + if likely_signs.has(c) { found } else { [] }
  }

  found
}

fn words_up_to(size: Size, letters: [Text]) -> List<Text> {
  if size == 0 { return [""] }
  [""] + words_up_to(size - 1, letters).flat_map(rest => letters.map(first => first + rest))
}

test "a rule is refused exactly if all that it does is to leave out signs that may be tones" {
  words = words_up_to(3, ["a", "-", "1", "´"])
  from = each(words[1..])
  for to in words {
    expect is_refused_for_a_sign("{from} -> {to}") == (to != from and remainders(from).has(to))
  }
}

test "those are the digits and four accents, however they're written" {
  c = Char(u8(each(0x21..=0xbf)))
  expect is_refused_for_a_sign("U+{Int(c).hex(4)} ->") == likely_signs.has(c)
}

test "declaring one sign doesn't let a rule drop another" {
  expect is_refused_for_a_sign("tone 1 -> ◌́\n" + each("2 ->", "á2 -> á", "a12 -> á"))
  expect mistake_in("tone 1 -> ◌́\na1 -> á") == "none"
}

test "other mistakes are reported with their line" {
  expect mistake_in(each("a b", "a -> b c", "->", "tone 1"))
    == "1: expected a rule such as: ng -> ŋ"
  expect mistake_in("◌ -> a") == "1: there's nothing to replace"
  expect mistake_in("a -> U+D800") == "1: U+D800 isn't a character"
  expect mistake_in("a -> b\na -> c") == "2: an earlier rule is for the same letters"
}

test "any word keeps its tones in the shared spelling" (typed: Text) {
  word = Word(parse(samples.french_keyboard_table), typed)
  expect tone.melody(decomposed(word.standard)) == tone.melody(word.before_moves)
}

test "the vowels are listed as they were typed, anywhere in the table" {
  expect parse("E -> ə\nvowels a E U+0259 3 a\ntone 1 -> ◌́").vowels == "aEə3a".char_list()
  expect parse("vowels h i\ntone hi -> ◌́").vowels == "hi".char_list()
}

test "there's at most one vowels line, and it isn't empty" {
  expect mistake_in("vowels a\nng -> ŋ\nvowels e") == "3: an earlier line lists the vowels"
  expect mistake_in("ng -> ŋ\nvowels ") == "2: expected vowels, as in: vowels a e i"
}

test "a vowel is one character without accents" {
  item = each("ou", "\u{e1}", "a\u{301}", "\u{e3}", "U+00E9", "U+0303", "◌̃", "◌", "◌a", "->")
  expect mistake_in("vowels a {item} e") == "1: {item} isn't one character without accents"
  expect mistake_in("vowels U+D800") == "1: U+D800 isn't a character"
}

test "a tone sign or mark isn't a vowel" {
  item = each("1", "U+0031", "H", "◌́", "U+0300", "↓", "⁵")
  expect mistake_in("tone H -> ˥\nvowels a {item}\ntone 1 -> ◌́")
    == "2: {item} is a tone, so it can't be a vowel"
}

test "a rule for the letters of the word vowels is still a rule" {
  expect Word(parse("vowels -> x"), "vowels").standard == "x"
  expect Word(parse("vowels ->"), "avowels").standard == "a"
}

const with_vowels = "vowels a e i o u E\ntone 1 -> ◌́\ntone 2 -> ◌̀\nE -> ə\nng -> ŋ\n"

fn placed(typed: Str, more_rules: Str = "") -> Text {
  Word(parse(with_vowels + more_rules), typed).standard
}

test "a tone rule's accent moves back to the nearest vowel, before the letter rules apply" {
  expect placed("ban1 kEng2 kun1tam2 baan1 an1g") == "bán kə̀ŋ kúntàm baán áŋ"
  expect placed("bAn1 bəŋ2") == "bAń bəŋ̀"
}

test "it follows the vowel's accents, and passes a consonant's" {
  expect placed("s\u{e3}n1 sa\u{303}n1") == "s\u{e3}\u{301}n s\u{e3}\u{301}n"
  expect placed("ba\u{f1}1") == "b\u{e1}\u{f1}"
}

test "several in a row move together, and a later one stays" {
  expect placed("tok12 tok21") == "t\u{f3}\u{300}k t\u{f2}\u{301}k"
  expect placed("tok1m2") == "tókm̀"
}

test "it stays if the vowel has a tone, or another tone is in the way" {
  expect placed("ba2n1 tém2 bańk2 ba⁵n1 ba↓n1") == "bàń tém̀ bańk̀ ba⁵ń ba↓ń"
}

test "it stays in its word, and after a hyphen" {
  gap = each(" ", ",", "?", "—", "»", "-", "\u{2010}", "\u{2011}")
  expect placed("a{gap}m1ba2") == "a{gap}ḿbà"
  expect placed("o-m1", "- ->") == "oḿ"
  expect placed("o.m1", ". ->") == "oḿ"
}

test "it passes a sign that's part of its word" {
  expect placed("ka'2 ka:n1") == "kà' ká:n"
  expect placed("fu?1", "? -> ʔ") == "fúʔ"
  expect placed("fu??1 fu?n1", "?? -> ʔ") == "fúʔ fu?ń"
}

test "it stays after a sign that may be a tone, unless some rule mentions that" {
  sign = each(likely_signs.filter(c => c is not '1' | '2'))
  expect placed("ba{sign}n1") == "ba{sign}ń"
  expect placed("ba{sign}n1", "{sign} -> ʔ") == "báʔn"
  mention = each("o{sign} -> ɔ", "x -> {sign}", "tone {sign}{sign} -> ◌̄")
  expect placed("ba{sign}n1", mention) == "bá{sign}n"
}

test "an accent that was typed as one never moves, and nor does a mark that stands alone" {
  expect placed("soń son1\u{300}") == "soń sóǹ"
  expect placed("son\u{308}", "tone ◌̈ -> ◌̌") == "soň"
  expect placed("son5 son! son^", "tone 5 -> ⁵\ntone ! -> ↓\ntone ^ -> ˆ") == "son⁵ son↓ sonˆ"
}

test "a tone sign may be a hyphen or punctuation, or have a vowel in it" {
  expect placed("ban- ban.. banhi", "tone - -> ◌̄\ntone .. -> ◌̌\ntone hi -> ◌̋") == "bān bǎn ba̋n"
}

test "a letter rule that has a tone sign still applies to the letters that it names" {
  expect placed("bon1 bón bo1n boń bon2", "on1 -> ɔ́") == "bɔ́ bɔ́ bɔ́ boń bòn"
  expect placed("boń bon1", "oń -> ɔ́") == "bɔ́ bón"
  expect mistake_in(with_vowels + "on1 -> ɔ́\nón -> ɔ́")
    == "7: an earlier rule is for the same letters"
}

test "an accent that moves in after a rule's first letter goes on the first letter that it writes" {
  expect placed("ban1 bant12 ban1a2", "an -> \u{e3}")
    == "b\u{e3}\u{301} b\u{e3}\u{301}\u{300}t b\u{e3}\u{301}à"
  expect placed("bang1 ban1", "an -> on\nang -> eŋ") == "béŋ bón"
  expect placed("ba!ban1 !an1", "tone ! -> ↓\n!an -> ↓on") == "ba↓bán ↓ón"
  expect placed("bah1", "ah ->") == "b\u{301}"
}

test "a rule goes by where an accent is once the marks on each letter are in Unicode's order" {
  expect placed("ba\u{361}n1", "a\u{361}n -> o") == "bó"
  expect placed("ban1\u{a9c0}", "an\u{a9c0} -> o") == "bó"
  expect placed("ba\u{a9c0}n1", "a\u{a9c0}n -> o") == "b\u{e1}\u{a9c0}n"
}

test "an accent finds a listed vowel that Unicode's order has put before other marks" {
  spelling = parse("vowels U+A9C0\ntone 1 -> ◌́")
  expect Word(spelling, "b\u{361}\u{361}1\u{a9c0}n1").standard
    == "b\u{a9c0}\u{301}\u{301}\u{361}\u{361}n"
}

test "a rule that spells out the tone wins, unless another is for more letters" {
  rules = each("on -> u\non1 -> ɔ́n\n", "on1 -> ɔ́n\non -> u\n")
  expect placed("kon1 kon2 kon12 kon21", rules) == "kɔ́n kù kɔ́\u{300}n kù\u{301}"
  expect placed("kong1", rules + "ong -> eŋ") == "kéŋ"
  expect placed("kon12", "on1 -> ɔń") == "kɔń\u{300}"
}

test "an accent still stops a rule if it was typed inside it, or lands further in" {
  expect placed("ta1n tán", "an -> \u{e3}") == "tán tán"
  expect placed("tan1t", "ant -> x") == "tánt"
  expect placed("ban1 taan1", "ban -> x\naan -> x") == "bán taán"
  expect placed("ba\u{f1}1", "an -> \u{e3}") == "bá\u{f1}"
}

test "a rule for just the vowel still writes all its letters before the accent" {
  expect placed("bon1", "o -> eu") == "beún"
}

test "such a rule can make punctuation part of a word" {
  expect placed("ka?1 ka?2 ka?2b", "a?1 -> áʔ") == "káʔ ka?2 ka?\u{300}b"
  expect word_ends.words_in(parse(with_vowels + "a?1 -> áʔ"), "ka?1 ka?b") == ["ka?1", "ka", "b"]
}

test "it can't drop a sign that may be a tone, wherever it writes the accent" {
  expect is_refused_for_a_sign(with_vowels + each("a3n1 -> án", "a3n1 -> ań", "an13 -> án"))
}

test "a word with no letters only has tones if a letter rule applies to it, or it has a vowel" {
  expect placed("1 1-2 1?") == "1 1-2 1?"
  expect placed("1-2 12", "- ->") == "\u{301}\u{300} 12"
  expect placed("31 32 3.", "31 -> ɛ́\n. ->") == "ɛ́ 32 3"
  expect placed("44 12", "tone 44 -> ◌̄\n4 -> ɥ") == "\u{304} 12"
  expect Word(parse("tone 1 -> ◌́\nvowels @"), "@1").standard == "@\u{301}"
}

test "a number's other tone signs still become marks" {
  expect placed("!12 ꜜ12", "tone ! -> ↓") == "↓12 ꜜ12"
}

// Each word is drawn with its shared spelling, so the test needn't find where words end.
fn random_word(edit rng: random.Rng) -> (Text, Text) {
  words: List<(Text, Text)> = [
    ("ba1", "bá"),
    ("2a", "\u{300}a"),
    ("31", "ɛ́"),
    ("?2", "ʔ\u{300}"),
    ("ж1", "ж\u{301}"),
  ]
  if rng.below(2) == 0 { return words[rng.below(words.size)] }

  keys = "1122440:-'%+½".char_list()
  number = text_of(List.filled_by(1 + rng.below(5), _ => keys[rng.below(keys.size)]))
  (number, number)
}

test "in any sentence, a word with no letters keeps its digits, and the others get their tones" (
  seed: u32,
) {
  var rng = random.new(seed), typed = "", standard = ""
  for at in 0..=rng.below(6) {
    gap = if at == 0 { "" } else { [" ", ", ", ".", "/", " (", "—", "» "][rng.below(7)] }
    (word, respelled) = random_word(edit rng)
    typed.add(gap + word)
    standard.add(gap + respelled)
  }

  rules = "tone 1 -> ◌́\ntone 2 -> ◌̀\ntone 44 -> ◌̄\n3 -> ɛ\n? -> ʔ\n. -> .\n"
  expect Word(parse(rules + ["", "vowels a 3"][rng.below(2)]), typed).standard == standard
}
