import ./shared_spelling { Word }

test "a table may be two files that were joined, each with its byte order mark" {
  expect Word(parse("E -> ə\n\u{feff}ng -> ŋ"), "ngE").standard == "ŋə"
}

fn mistake_in(text: Str) -> Text {
  _ = parse(text) catch mistake { return "{mistake.line}: {mistake.message}" }
  "none"
}

test "a table that could merge tones is refused" {
  expect mistake_in(each("á -> a", "á -> à", "a -> á", "◌̀ ->", "a' -> a\ntone ' -> ◌́"))
    == "1: this changes a tone, so it could merge different words"
  expect mistake_in(each("tone 1 ->", "tone 1 -> a", "tone ◌́ -> ◌̀"))
    == "1: a tone rule turns a sign that isn't a tone mark into one tone mark"
  expect mistake_in("tone 1 -> ◌́\ntone {each("2 -> ◌́", "1 -> ◌̀")}")
    == "2: an earlier tone rule has the same sign or the same mark"
  expect mistake_in("ńg -> ŋ́") == "none"
}

const likely_signs: List<Char> = "0123456789´`^¯".char_list()

fn is_refused_for_a_sign(text: Str) -> Bool { mistake_in(text).contains("may be a tone") }

// All that can be left of some letters when any of their tone signs are left out.
fn remainders(letters: Str) -> List<Text> {
  var found: List<Text> = [""]
  for c in letters.chars {
    found = found.map(start => "{start}{c}") + if likely_signs.has(c) { found } else { [] }
  }

  found
}

fn words_up_to(size: Size, letters: [Text]) -> List<Text> {
  if size == 0 { return [""] }
  [""] + words_up_to(size - 1, letters).flat_map(rest => letters.map(first => first + rest))
}

test "a rule is refused exactly if all that it does is to leave out signs that may be tones" {
  words = words_up_to(3, ["a", "-", "1", "´"])
  from = each(words[1..])
  for to in words {
    expect is_refused_for_a_sign("{from} -> {to}") == (to != from and remainders(from).has(to))
  }
}

test "the signs that may be tones are the digits and four accents, however they're written" {
  c = Char(u8(each(0x21..=0xbf)))
  expect is_refused_for_a_sign("U+{Int(c).hex(4)} ->") == likely_signs.has(c)
}

test "declaring one sign doesn't let a rule drop another" {
  expect is_refused_for_a_sign("tone 1 -> ◌́\n" + each("2 ->", "á2 -> á", "a12 -> á"))
  expect mistake_in("tone 1 -> ◌́\na1 -> á") == "none"
}

test "a malformed or repeated rule is reported with its line" {
  expect mistake_in(each("a b", "a -> b c", "->", "tone 1"))
    == "1: expected a rule such as: ng -> ŋ"
  expect mistake_in("◌ -> a") == "1: there's nothing to replace"
  expect mistake_in("a -> U+D800") == "1: U+D800 isn't a character"
  expect mistake_in("a -> b\na -> c") == "2: an earlier rule is for the same letters"
}

test "the vowels are listed as they were typed, anywhere in the table" {
  expect parse("E -> ə\nvowels a E U+0259 3 a\ntone 1 -> ◌́").vowels == "aEə3a".char_list()
  expect parse("vowels h i\ntone hi -> ◌́").vowels == "hi".char_list()
}

test "there's at most one vowels line, and it isn't empty" {
  expect mistake_in("vowels a\nng -> ŋ\nvowels e") == "3: an earlier line lists the vowels"
  expect mistake_in("ng -> ŋ\nvowels ") == "2: expected vowels, as in: vowels a e i"
}

test "a vowel is one character without accents" {
  item = each("ou", "\u{e1}", "a\u{301}", "\u{e3}", "U+00E9", "U+0303", "◌̃", "◌", "◌a", "->")
  expect mistake_in("vowels a {item} e") == "1: {item} isn't one character without accents"
  expect mistake_in("vowels U+D800") == "1: U+D800 isn't a character"
}

test "a tone sign or mark isn't a vowel" {
  item = each("1", "U+0031", "H", "◌́", "U+0300", "↓", "⁵")
  expect mistake_in("tone H -> ˥\nvowels a {item}\ntone 1 -> ◌́")
    == "2: {item} is a tone, so it can't be a vowel"
}

test "a rule for the letters of the word vowels is still a rule" {
  expect Word(parse("vowels -> x"), "vowels").standard == "x"
  expect Word(parse("vowels ->"), "avowels").standard == "a"
}

test "a letter rule can't drop a sign that may be a tone, wherever it writes the accent" {
  expect is_refused_for_a_sign(
    "vowels a\ntone 1 -> ◌́\n" + each("a3n1 -> án", "a3n1 -> ań", "an13 -> án")
  )
}

test "two letter rules are for the same letters if moving their accents makes them so" {
  expect mistake_in("vowels o\ntone 1 -> ◌́\non1 -> ɔ́\nón -> ɔ́")
    == "4: an earlier rule is for the same letters"
}
