import random
import ../fixtures
import ../headwords
import ../references

// Either tone on a long vowel ends up on a short one.
const shortening = "aá -> á\náa -> á"

// The message that refuses these lines, if there is one.
fn refusal(
  lines: [Str],
  table_text: Str = shortening,
  profile_text: Str = fixtures.linked_profile,
) -> Text? {
  nested = fixtures.nest_linked(lines, profile_text)
  _ = Respellings(nested, spelling_table.parse(table_text)) catch mistake {
    return "{mistake.line}: {mistake.message}"
  }

  none
}

fn merger(first_line: Int, second_line: Int) -> Text {
  "{second_line}: báa differs only in tone from baá on line {first_line}, "
    + "but the spelling table makes both bá"
}

test "a table that would give two tones one spelling is refused" {
  expect refusal([`\lx báaa`, `\lx baáa`], "aa -> a")
    == "2: baáa differs only in tone from báaa on line 1, but the spelling table makes both báa"
}

test "a table that would merge two tones is refused though the letters were typed differently" {
  expect refusal([`\lx ngbaá`, `\lx ŋbáa`], shortening + "\nng -> ŋ")
    == "2: ŋbáa differs only in tone from ngbaá on line 1, but the spelling table makes both ŋbá"
}

test "any two fields that are respelled are compared" {
  first = each(`\lx`, `\se`, `\pl`) + " baá"
  second = each(`\lx`, `\se`, `\pl`) + " báa"
  expect refusal([`\lx a`, first[..], `\lx o`, second[..]]) == merger(2, 4)
}

test "the words of a sentence are compared, without their punctuation" {
  sentence = `\pl ` + each("ko báa", "báa, ko", "«báa»", "ko/báa?", "ko\n  báa.")
  expect refusal([`\lx baá`, sentence[..]]) == merger(1, 2)
  expect refusal([`\lx baá báa`]) == merger(1, 1)
  expect refusal([`\lx baá`, `\pl ko báa.`], shortening + "\n. ->") == merger(1, 2)
  expect refusal([`\lx baá`, `\pl báa.`], shortening + "\n. ->")
    == "2: báa. differs only in tone from baá on line 1, but the spelling table makes both bá"
}

test "a tone sign that's made of punctuation doesn't end a word" {
  expect refusal([`\lx baá`, `\pl ko ba..a`], shortening + "\ntone .. -> ◌́")
    == "2: ba..a differs only in tone from baá on line 1, but the spelling table makes both bá"
}

test "a dash or a single guillemet ends a word" {
  expect refusal([`\lx baá`, `\pl ` + each("‹báa›", "ko—báa", "báa–ko", "„báa“")]) == merger(1, 2)
}

test "whatever sign the table takes for a tone, the words of a sentence are compared" {
  sign = each(fixtures.signs()).repeat(each(1, 2))
  table_text = shortening + "\ntone {sign} -> ◌́"
  sentence = each("ko WORD", "WORD ko", "ko{sign} WORD ko")
  other_tone = `\pl ` + sentence.replace("WORD", "ba{sign}a")
  same_tone = `\pl ` + sentence.replace("WORD", "baa{sign}")
  expect refusal([`\lx baá`, other_tone[..]], table_text)
    == "2: ba{sign}a differs only in tone from baá on line 1, but the spelling table makes both bá"
  expect refusal([`\lx baá`, same_tone[..]], table_text) is none
}

test "a sign that's part of a word doesn't end it" {
  expect refusal([`\lx baá`, `\pl báa'o báa-ko báa:`]) is none
  expect refusal([`\lx baá`, `\pl báa?`], shortening + each("\n? -> ʔ", "\ntone ? -> ꜜ")) is none
}

test "whole fields are compared, since a rule can reach from one word into the next" {
  expect refusal([`\lx a.á`, `\lx á.a`], "a.á -> á\ná.a -> á")
    == "2: á.a differs only in tone from a.á on line 1, but the spelling table makes both á"
}

test "a field that only a rival respells is compared" {
  expect refusal([`\lx a`, `\pl baá`, `\pl báa`]) == merger(2, 3)
  profile_text = "w \\lx\nnote? \\nt\nform? \\nt vernacular"
  expect refusal([`\lx baá`, `\nt báa`], shortening, profile_text) == merger(1, 2)
}

test "words that keep their difference, or differ in more than tone, are accepted" {
  expect refusal([`\lx baá`, `\pl báa`], "b -> p") is none
  expect refusal([`\lx baá`, `\pl bá`, `\lx baá`, "\\pl baa\u{301}"]) is none
  expect refusal([`\lx kaáa`, `\pl caáa`], "a ->\nc -> k") is none
  expect refusal([`\lx ngbaá`, `\pl ŋbá`], shortening + "\nng -> ŋ") is none
  expect refusal([`\lx ba1`, `\pl bá`], "tone 1 -> ◌́") is none
  expect refusal([`\lx baá`, `\ge báa`, `\cf báa`]) is none
}

test "tones are compared where they were typed" {
  table_text = shortening + "\nvowels a\ntone 1 -> ◌́"
  expect refusal([`\lx ban1`, `\pl bań`, `\lx baan1`], table_text) is none
  expect refusal([`\lx bán`, `\pl ba1n bań`], table_text) is none
  other = each("bán", "ba1n", "baa1n")
  expect refusal([`\lx ban1`, `\pl ` + other], table_text)
    == "2: {other} differs only in tone from ban1 on line 1, but the spelling table makes both bán"
  expect refusal([`\lx baan1`, `\pl ko ba1an.`], table_text)
    == "2: ba1an differs only in tone from baan1 on line 1, but the spelling table makes both bán"
}

// Letters, each with no tone or with one of two.
data Syllables { letters: List<Text>, tones: List<Size> }

fn Syllables.typed(self, signs: [Str]) -> Text {
  List.filled_by(@letters.size, at => @letters[at] + signs[@tones[at]]).join("")
}

const accents: List<Str> = ["", "\u{301}", "\u{300}"]
const digits: List<Str> = ["", "1", "2"]

fn random_syllables(edit rng: random.Rng, size: Size) -> Syllables {
  Syllables {
    letters: List.filled_by(size, _ => if rng.below(4) == 0 { "n" } else { "a" }),
    tones: List.filled_by(size, _ => Size(rng.below(2) * (1 + rng.below(2)))),
  }
}

// Its rules keep their tone marks, as they have to, but may shorten a word or shift the marks.
fn random_table(edit rng: random.Rng) -> Text {
  var rules = Map<Text, Text>()
  for _ in 0..=rng.below(4) {
    from = random_syllables(edit rng, 1 + rng.below(2))
    marks = from.tones.map(tone_number => accents[tone_number]).join("")
    rules[from.typed(accents)] = ["a{marks}", "aa{marks}", "a{marks}a", "◌{marks}"][rng.below(4)]
  }

  "tone 1 -> ◌́\ntone 2 -> ◌̀\n" + rules.map((from, to) => "{from} -> {to}\n").join("")
}

test "whatever the table, two words that differ only in tone stay apart or are refused" (
  seed: u32,
) {
  var rng = random.new(seed)
  table_text = random_table(edit rng)
  spelling = spelling_table.parse(table_text)
  first = random_syllables(edit rng, 3)
  for moved in 0..3 {
    var second = copy first
    second.tones.swap(moved, (moved + 1) % 3)
    if rng.below(4) == 0 { second.tones[moved] = rng.below(3) }
    a = first.typed(accents)
    b = second.typed(if rng.below(2) == 0 { accents } else { digits })
    expect merging.are_same(spelling, Word(spelling, a), Word(spelling, b)) == (first == second)

    would_merge = first != second and Word(spelling, a).standard == Word(spelling, b).standard
    lines = [`\lx ` + a, `\pl ko ` + b + "."]
    expect (refusal(lines.map(line => line[..]), table_text) is not none) == would_merge
  }
}

// Ways to type one thing, by the rules in `habits`. None of them has a tone.
const synonyms: List<List<Str>> = [["ŋ", "mg"], ["k", "c", "k-", "-k"], ["ks", "x"], ["t", "th"]]
const habits = "mg -> ŋ\nc -> k\n- ->\nx -> ks\nth -> t\n"

// Two words whose consonants are the same, though they may be typed differently.
fn with_consonants(edit rng: random.Rng, a: Str, b: Str) -> (Text, Text) {
  before = synonyms[rng.below(synonyms.size)]
  after = synonyms[rng.below(synonyms.size)]
  words = [a, b].map(middle => {
    before[rng.below(before.size)] + middle + after[rng.below(after.size)]
  })

  (words[0], words[1])
}

fn is_found(reference: Str, headword: Str, table_text: Str) -> Bool {
  lines = [`\lx ` + headword, `\lx o`, `\ge g`, `\cf ` + reference]
  nested = fixtures.nest_linked(lines.map(line => line[..]))
  index = headwords.Index(nested, spelling_table.parse(table_text))
  references.resolve(nested, index)[0].status() is :resolved
}

test "how a word's consonants were typed has no bearing on whether tones are kept apart" (
  seed: u32,
) {
  var rng = random.new(seed)
  table_text = habits + random_table(edit rng)
  spelling = spelling_table.parse(table_text)
  first = random_syllables(edit rng, 3)
  for moved in 0..3 {
    var second = copy first
    second.tones.swap(moved, (moved + 1) % 3)
    (a, b) = with_consonants(edit rng, first.typed(accents), second.typed(digits))
    expect is_found(a, b, table_text) == (first == second)

    would_merge = first != second and Word(spelling, a).standard == Word(spelling, b).standard
    lines = [`\lx ` + a, `\lx ` + b]
    expect (refusal(lines.map(line => line[..]), table_text) is not none) == would_merge
  }
}

test "how a tone's vowel was typed has no bearing on whether tones are kept apart" {
  table_text = "E -> ə\nÉE -> ə́\nEÉ -> ə́\nə́ə -> ə́\nəə́ -> ə́"
  words = ["bÉE", "bə́ə", "bEÉ", "bəə́"]
  a = each(0..4)
  b = each(0..4)
  is_same_tone = a / 2 == b / 2
  lines = [`\lx ` + words[a], `\lx ` + words[b]]
  expect is_found(words[a], words[b], table_text) == is_same_tone
  expect (refusal(lines.map(line => line[..]), table_text) is none) == is_same_tone
}

// The ways to type each sound, by the rules in `sound_rules`. A tone may be typed at a `|`.
const sounds: List<List<Str>> = [
  ["a|"],
  ["E|", "ə|"],
  ["m|"],
  ["ŋ|", "ng|"],
  ["n|g|"],
  ["k|", "c|"],
  ["ks|", "x|"],
  ["k|s|"],
  ["t|", "th|"],
]

const sound_rules = "E -> ə\nng -> ŋ\nc -> k\nx -> ks\nth -> t\ntone 1 -> ◌́\ntone 2 -> ◌̀\n"

// The 3 and the ^ are tones that the table doesn't declare.
const tone_signs: List<Str> = ["1", "1", "1", "2", "12", "21", "3", "13", "31", "^1", "1^"]

// Types each sound in one of its ways, with a tone or none at each `|`.
fn typed_somehow(edit rng: random.Rng, word: [List<Str>], tones: [Str]) -> Text {
  parts = word.map(ways => ways[rng.below(ways.size)]).join("").split('|').list()
  List.filled_by(tones.size, at => parts[at] + tones[at]).join("")
}

test "with a vowels line or without, words are one just if their tones were typed alike" (
  seed: u32,
) {
  var rng = random.new(seed)
  table_text = sound_rules + ["", "vowels a E ə", "vowels a E ə", "vowels a"][rng.below(4)]
  spelling = spelling_table.parse(table_text)
  word =
    List.filled_by(2 + rng.below(4), at => sounds[rng.below(if at == 0 { 2 } else { sounds.size })])
  first: List<Str> = List.filled_by(word.sum(ways => ways[0].count("|")), _ => {
    if rng.below(3) == 0 { tone_signs[rng.below(tone_signs.size)] } else { "" }
  })

  for moved in 0..first.size {
    var second = copy first
    second.swap(moved, (moved + 1) % first.size)
    if rng.below(4) == 0 { second[moved] = tone_signs[rng.below(tone_signs.size)] }
    (a, b) = (typed_somehow(edit rng, word, first), typed_somehow(edit rng, word, second))
    expect is_found(a, b, table_text) == (first == second)

    would_merge = first != second and Word(spelling, a).standard == Word(spelling, b).standard
    lines = [`\lx ` + a, `\pl ko ` + b + "."]
    expect (refusal(lines.map(line => line[..]), table_text) is not none) == would_merge
  }
}
