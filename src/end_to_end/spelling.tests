// The shared spelling, and the tables and dictionaries that are refused for the sake of tones.
import server/scenarios
import ../fixtures { lines, linked_profile, plain_profile }
import ./command { Files, refusal }

with scenarios

const tone_rules = "tone 1 -> ◌́\ntone 2 -> ◌̀\n"
const vowel_rules = tone_rules + "vowels a o\n"
const syllable_rules = tone_rules + "E -> ə\nng -> ŋ\n"

const vernacular_profile = """
  headword  \\lx
  plural?   \\pl  vernacular
  meaning   \\ge
  text*     \\xv  vernacular
  see*      \\cf  reference
  """

// The files for a table and these lines, on that profile.
fn vernacular(spelling: Text, words: Str) -> Files {
  Files { words: lines(words), profile: vernacular_profile, spelling }
}

// Checks the shared spellings of a headword, its plural and a sentence, which are kept as typed
// too.
fn expect_respelled(spelling: Text, typed: [Str], standard: [Str]) {
  doc = vernacular(spelling, "\\lx {typed[0]}|\\pl {typed[1]}|\\ge roof|\\xv {typed[2]}").json()
  fields = doc.at("entries").item(0).at("fields")
  for at, field in [fields.at("headword"), fields.at("plural"), fields.at("text").item(0)] {
    expect field.at("value").text() == typed[at] and field.at("standard").text() == standard[at]
  }
}

test "the shared spelling is written beside what was typed, for vernacular fields" {
  files = Files {
    words: lines("\\lx nga1|\\pl be\u{301}|\\ge engine"),
    profile: linked_profile,
    spelling: "ng -> ŋ\ne -> ə\ntone 1 -> ◌́",
  }

  doc = files.json()
  fields = doc.at("entries").item(0).at("fields")
  expect fields.at("headword").at("value").text() == "nga1"
  expect fields.at("headword").at("standard").text() == "ŋá"
  expect fields.at("plural").at("value").text() == "be\u{301}"
  expect fields.at("plural").at("standard").text() == "bə\u{301}"
  expect fields.at("sense").item(0).at("meaning").get("standard") is none
}

test "a table that drops what may be a tone is refused, whatever the dictionary holds" {
  (spelling, line, sign) = each(("ng -> ŋ\n1 ->\n2 ->\n", 2, "1"), ("a´ -> a\n", 1, "´"))
  words = lines(`\lx ke|\ge go` + each("", `|\cf ba2|\lx ba1|\ge bag`))
  Files { words, spelling }.expect_refused(
    each("-o out", "--review"),
    "spelling:{line}: this drops {sign}, which may be a tone; a tone rule declares one, "
      + "as in: tone {sign} -> ◌́",
  )
}

test "a table may turn a digit into a letter, or drop a hyphen" {
  words = lines(`\lx b3-to2|\ge bag|\lx ke|\ge go|\cf bɛtɔ`)
  expect Files { words, spelling: "3 -> ɛ\no2 -> ɔ\n- ->\n" }.review()
    == "Nothing needs attention.\n"
}

test "a table that would merge two plurals is refused, and nothing is written" {
  words = lines(`\lx a|\pl baá|\lx o|\pl báa`)
  Files { words, profile: linked_profile, spelling: "aá -> á\náa -> á" }.expect_refused(
    each("-o out", "-o out --review"),
    "words:4: báa differs only in tone from baá on line 2, but the spelling table makes both bá",
  )
}

test "a word of a sentence is refused if it would merge with a headword that has other letters" {
  expect vernacular("ng -> ŋ\naá -> á\náa -> á\n", `\lx ngbaá|\lx ko|\xv ko ŋbáa.`).run()
    == refusal(
      "words:3: ŋbáa differs only in tone from ngbaá on line 1, but the spelling table makes both ŋbá"
    )
}

test "with a vowels line, a tone is written on its vowel, in words and sentences" {
  with_vowels = "vowels a e i o u E\n" + syllable_rules
  expect_respelled(
    with_vowels,
    ["kEng2", "mE2kEng2", "a1 kun1tam2 kap2, lom1."],
    ["kə̀ŋ", "mə̀kə̀ŋ", "á kúntàm kàp, lóm."],
  )
  expect_respelled(
    syllable_rules + "? -> ʔ\n3 -> ɛ\nvowels a o U+0075 3\n",
    ["baan1", "tok12", "sãn1 ka'2 fu?1 k3t2 sOk1"],
    ["baán", "tó̀k", "sã́n kà' fúʔ kɛ̀t sOḱ"],
  )
  expect_respelled(
    with_vowels,
    ["m1ba2", "ba2n1", "a n1kap2 o-m1 e,m2 soń tém2"],
    ["ḿbà", "bàń", "a ńkàp o-ḿ e,m̀ soń tém̀"],
  )
  expect_respelled(
    with_vowels + "tone 5 -> ⁵\ntone ! -> ↓\n",
    ["ban5", "kap1!tom2", "su!n1"],
    ["ban⁵", "káp↓tòm", "su↓ń"],
  )
}

test "without a vowels line, a tone stays where it was typed" {
  expect_respelled(syllable_rules, ["ban1", "kEng2", "kap2, lom1."], ["bań", "kəŋ̀", "kap̀, loḿ."])
}

test "two words are refused if moving their tones gives them one spelling" {
  expect vernacular(vowel_rules, `\lx am1ba|\ge fence|\lx a1mba|\ge basket`).run() == refusal(
    "words:3: a1mba differs only in tone from am1ba on line 1, "
      + "but the spelling table makes both ámba"
  )
  expect vernacular(vowel_rules, `\lx ban1|\ge roof|\xv a2 ba1n.`).run() == refusal(
    "words:3: ba1n differs only in tone from ban1 on line 1, "
      + "but the spelling table makes both bán"
  )
  expect_respelled(vowel_rules, ["aḿba", "a1mba", "ba1n bán"], ["aḿba", "ámba", "bán bán"])
}

test "a reference with its tone in another place is only a near miss" {
  words = `\lx a1mba|\ge basket|\lx ban13|\ge roof|\lx tom1|\ge message|\lx ko1n|\ge bean|`
    + `\lx ko2|\ge pot|\cf am1ba|\cf ban31|\cf tóm|\cf a1mba, tom1, kón`
  expect vernacular(vowel_rules, words).review() == """
    Unresolved references
      line 11: am1ba wasn't found, and isn't the same as a1mba (line 1)
      line 12: ban31 wasn't found, and isn't the same as ban13 (line 3)
      line 13: tóm wasn't found, and isn't the same as tom1 (line 5)

    """
}

test "an accent doesn't pass a sign that may be an undeclared tone" {
  expect_respelled(
    vowel_rules + "7 -> ʔ\n",
    ["aḿba", "a1mba", "ban13 ban31 ka3m1 to^n2 sa71"],
    ["aḿba", "ámba", "bán3 ban3\u{0301} ka3ḿ to^ǹ sáʔ"],
  )
}

test "a letter rule still applies if an accent moves in after its first letter" {
  expect_respelled(
    vowel_rules + "an -> ã\naw -> ɔ\nah -> aʔ\no/ -> ø\non -> õ\non1 -> ɔ́n\n",
    ["ban1", "ban1", "baw2 bah1 so/t1 san12 ta1n kon1 kon2 lan"],
    ["bã́", "bã́", "bɔ̀ báʔ sǿt sã́̀ tán kɔ́n kõ̀ lã"],
  )
}

test "an accent that was typed inside a rule stops it, and the rule for more letters wins" {
  expect_respelled(
    vowel_rules + "ang -> ãŋ\non1 -> ɔ́n\nong -> oŋ\n",
    ["bang1", "bang1", "ban1ga2 kon1 kong1"],
    ["bã́ŋ", "bã́ŋ", "bángà kɔ́n kóŋ"],
  )
}

test "a number keeps its digits" {
  expect_respelled(
    each(tone_rules, vowel_rules) + "3 -> ɛ\n",
    ["ba1", "12", "a2 ba1 1982, 12:45 (2) 31 ko21."],
    ["bá", "12", "à bá 1982, 12:45 (2) ɛ́ kò́."],
  )
}

test "a bad vowels line is refused, and nothing is written" {
  (before, after, message) = each(
    ("vowels a e\n", "vowels o u\n", "spelling:6: an earlier line lists the vowels"),
    ("", "vowels\n", "spelling:5: expected vowels, as in: vowels a e i"),
    ("", "vowels a ou\n", "spelling:5: ou isn't one character without accents"),
    ("vowels a 1\n", "", "spelling:1: 1 is a tone, so it can't be a vowel"),
  )
  files = Files {
    words: lines(`\lx ban1|\ge roof`),
    profile: plain_profile,
    spelling: before + syllable_rules + after,
  }

  files.expect_refused(each("", "-o out"), message)
}
