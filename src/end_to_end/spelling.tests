// The shared spelling, and the tables and dictionaries that are refused for the sake of tones.
import server/scenarios
import ../fixtures { lines }
import ./command { Files, refusal }

with scenarios

const vernacular_profile = """
  headword  \\lx
  plural?   \\pl  vernacular
  meaning   \\ge
  text*     \\xv  vernacular
  see*      \\cf  reference
  """

const tone_rules = "tone 1 -> ◌́\ntone 2 -> ◌̀\n"
const vowel_rules = tone_rules + "vowels a o\n"

// `words` lists the dictionary's lines.
fn spelled(spelling: Text, words: Str) -> Files {
  Files { words: lines(words), profile: vernacular_profile, spelling }
}

// Checks the shared spellings of a headword, its plural and a sentence, which are kept as typed
// too.
fn expect_respelled(spelling: Text, typed: [Str], standard: [Str]) {
  doc = spelled(spelling, "\\lx {typed[0]}|\\pl {typed[1]}|\\ge roof|\\xv {typed[2]}").json()
  fields = doc.at("entries").item(0).at("fields")
  for at, field in [fields.at("headword"), fields.at("plural"), fields.at("text").item(0)] {
    expect field.at("value").text() == typed[at] and field.at("standard").text() == standard[at]
  }
}

test "an accent that was typed inside a rule stops it, and the rule for more letters wins" {
  expect_respelled(
    vowel_rules + "ang -> ãŋ\non1 -> ɔ́n\nong -> oŋ\n",
    ["bang1", "bang1", "ban1ga2 kon1 kong1"],
    ["bã́ŋ", "bã́ŋ", "bángà kɔ́n kóŋ"],
  )
}

test "a word of a sentence is refused if it would merge with a headword that has other letters" {
  expect spelled("ng -> ŋ\naá -> á\náa -> á\n", `\lx ngbaá|\lx ko|\xv ko ŋbáa.`).run() == refusal(
    "words:3: ŋbáa differs only in tone from ngbaá on line 1, but the spelling table makes both ŋbá"
  )
}
