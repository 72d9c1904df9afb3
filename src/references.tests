import random
import ./fixtures
import ./spelling/spelling_table

// Describes the references of an entry for "ko" that follows the given lines.
fn links_after(lines: [Str], typed: Str, table_text: Str = "") -> List<Text> {
  reference = `\cf ` + typed
  links_in(lines + [`\lx ko`, `\ge g`, reference[..]], table_text)
}

fn links_in(
  lines: [Str],
  table_text: Str = "",
  profile_text: Str = fixtures.linked_profile,
) -> List<Text> {
  nested = fixtures.nest_linked(lines, profile_text)
  index = Index(nested, spelling_table.parse(table_text))
  resolve(nested, index).map(link => match link.status() {
    :resolved => "{link.targets[0].line} by {link.basis.name}"
    :ambiguous => "one of {link.targets.map(target => target.line)}"
    :not_found => "none, but near {link.near_misses(index).map(near => near.line)}"
  })
}

const homographs: List<Str> = [`\lx bá`, `\hm 1`, `\lx bá`, `\hm 2`, `\lx bà`]

test "a word that has one entry is found by its spelling" {
  expect links_after(homographs, each("b\u{e0}", "ba\u{300}")) == ["5 by spelling"]
  expect links_after([`\lx ŋá`], "nga1", "ng -> ŋ\ntone 1 -> ◌́") == ["1 by spelling"]
}

test "a homonym number chooses among homographs" {
  expect links_after(homographs, each("bá 2", "bá2", "bá\t2")) == ["3 by homonym_number"]
  expect links_after([`\lx bá`, `\hm I`, `\lx bá`, `\hm II`], "bá II") == ["3 by homonym_number"]
}

test "a reference that could mean several words isn't guessed" {
  expect links_after(homographs, "bá") == ["one of [1, 3]"]
  expect links_after(homographs, "bá 3") == ["none, but near [1, 3, 5]"]
}

test "a word with another tone, or none, is only a hint" {
  expect links_after([`\lx bà`], each("bá", "ba", "ꜜbà")) == ["none, but near [1]"]
}

test "a word whose tone the table hides is only a hint, even if it's spelled another way" {
  expect links_after([`\lx ŋbáa`], "ngbaá", "ng -> ŋ\naá -> á\náa -> á") == ["none, but near [1]"]
}

const with_vowels = "vowels a E\ntone 1 -> ◌́\ntone 2 -> ◌̀\nE -> ə\nng -> ŋ"

test "a tone that was typed after its syllable is compared where it was typed" {
  lines = [`\lx ban1`, `\hm 3`, `\lx kEng2`, `\lx ba2n1`]
  expect links_after(lines, "ban1", with_vowels) == ["1 by spelling"]
  expect links_after(lines, each("kEng2", "kEŋ2"), with_vowels) == ["3 by spelling"]
  expect links_after(lines, each("kə̀ŋ", "kE2ŋ", "kEn2g"), with_vowels) == ["none, but near [3]"]
  expect links_after(lines, each("ban1 3", "ban13"), with_vowels) == ["1 by homonym_number"]
  expect links_after(lines, each("bán", "ba1n", "ban2", "ban", "bań", "ban21"), with_vowels)
    == ["none, but near [1, 4]"]
}

test "a digit that may be a tone isn't taken for a homonym number" {
  expect links_after([`\lx ba`, `\hm 2`], "ba2", "tone 2 -> ◌̀") == ["none, but near [1]"]
  expect links_after([`\lx ba`, `\hm 2`], "ba 2", "tone 2 -> ◌̀") == ["1 by homonym_number"]
  expect links_after([`\lx ba`, `\hm 2`, `\lx ba1`], "ba2") == ["none, but near []"]
  expect links_after([`\lx ba`, `\hm 2`, `\lx ba2`], "ba2") == ["3 by spelling"]
}

test "a number may be a headword, and has no bearing on attached homonym numbers" {
  lines = [`\lx 12`, `\lx ba.`, `\hm 2`, `\lx ko1`, `\hm 3`]
  expect links_after(lines, "12, 21, ko13, ba.2", "tone 1 -> ◌́\ntone 2 -> ◌̀")
    == ["1 by spelling", "none, but near []", "4 by homonym_number", "none, but near []"]
}

test "a reference to a word's own spelling means its homograph" {
  expect links_in([`\lx bá`, `\ge g`, `\cf bá`, `\lx bá`]) == ["4 by spelling"]
  expect links_in([`\lx bá`, `\ge g`, `\cf bá`]) == ["none, but near []"]
  expect links_in([`\lx bá`, `\se bá`, `\cf bá`]) == ["1 by spelling"]
}

test "the only homograph that refers back is the one that's meant" {
  back = [`\lx bá`, `\ge g`, `\cf ko`]
  expect links_after([`\lx bá`] + back[..], "bá") == ["5 by spelling", "2 by back_reference"]
  expect links_after(back[..] + back, "bá") == ["7 by spelling", "7 by spelling", "one of [1, 4]"]
}

test "a field may list several words, or none" {
  expect links_after(homographs, "bà; bá 1, zo,")
    == ["5 by spelling", "1 by homonym_number", "none, but near []"]
  expect links_after(homographs, "bà,{each(" ", "\t", "\u{a0}")}bá 1")
    == ["5 by spelling", "1 by homonym_number"]
  expect links_after([`\lx bà, bá`, `\lx bà`], "bà, bá") == ["1 by spelling"]
  expect links_after([`\lx`], "").is_empty()
}

test "a phrase between semicolons is one reference, if it's a headword" {
  lines = [`\lx ma, to`, `\hm 1`, `\lx ma`, `\lx ke`]
  expect links_after(lines, "ma, to; ke") == ["1 by spelling", "4 by spelling"]
  expect links_after(lines, "ke; ma, to 1") == ["4 by spelling", "1 by homonym_number"]
  expect links_after(lines, "ma, zo; ke") == ["3 by spelling", "none, but near []", "4 by spelling"]
}

// One to three words, with commas between them.
fn random_phrase(edit rng: random.Rng) -> Text {
  List.filled_by(1 + rng.below(3), _ => ["má", "mà", "to"][rng.below(3)]).join(", ")
}

test "each part between semicolons leads where it would in a field of its own" (seed: u32) {
  var rng = random.new(seed)
  phrases = List.filled_by(5, _ => random_phrase(edit rng))
  lines = phrases.flat_map(phrase => [`\lx ` + phrase, `\hm ` + "{1 + rng.below(2)}"])
  parts = List.filled_by(2 + rng.below(3), _ => {
    phrase = if rng.below(3) > 0 { phrases[rng.below(5)] } else { random_phrase(edit rng) }
    phrase + ["", "", " 1", "2"][rng.below(4)]
  })

  headwords = lines.map(line => line[..])
  expect links_after(headwords, parts.join(["; ", " ;\t"][rng.below(2)]))
    == parts.flat_map(part => links_after(headwords, part))
}

test "a comma or a semicolon only splits a field before white space" {
  lines = [`\lx ma`, `\lx ke`]
  expect links_after(lines, "ma,; ke") == ["none, but near []", "2 by spelling"]
  expect links_after(lines, "ma;, ke") == ["none, but near []", "2 by spelling"]
  expect links_after(lines, each("ma,ke", "ma;ke")) == ["none, but near []"]
}

test "a comma or a semicolon that's a tone stays on its word" {
  expect links_after([`\lx ba`], "ba,", "tone , -> ◌̀") == ["none, but near [1]"]
  expect links_after([`\lx ba`, `\lx ba;`, `\lx zo`], "zo, ba;", "tone ; -> ◌̀")
    == ["3 by spelling", "2 by spelling"]
}

test "whatever sign the table gives a meaning, references lead where they would without it" {
  sign = each(fixtures.signs()).repeat(each(1, 2))
  (rule, meaning) = each(("tone {sign} -> ◌̀", "\u{300}"), ("{sign} -> ŋ", "ŋ"))
  separator = if sign.has(',') { "; " } else { ", " }
  headwords = [`\lx ba`, `\lx ba` + meaning, `\lx zo`]
  for pattern in ["ba@", "zo@", "zo|ba@", "ba@|zo@|ba", "ba@ zo"] {
    typed = pattern.replace("|", separator)
    expect links_after(headwords.map(line => line[..]), typed.replace("@", sign), rule)
      == links_after(headwords.map(line => line[..]), typed.replace("@", meaning))
  }
}

test "a comma that the table drops, or turns into other punctuation, still ends a word" {
  expect links_after(homographs, "bà, bá 1", ", -> " + each("", ";", "U+0020"))
    == ["5 by spelling", "1 by homonym_number"]
}

const variants_profile = "w \\lx\nvariant* \\va headword\nsee* \\cf reference"

test "an entry's variant shares the entry's references" {
  lines = [`\lx ko`, `\cf bá`, `\lx pá`, `\va bá`, `\cf ko`, `\lx bá`, `\cf ko`]
  expect links_in(lines, profile_text: variants_profile)[0] == "one of [4, 6]"
  expect links_in([`\lx bá`, `\va bá`, `\cf bá`], profile_text: variants_profile)
    == ["none, but near []"]
}

test "a headword that was left blank can't be referred to" {
  expect links_after([`\lx a`, `\se`], "-", "- ->") == ["none, but near []"]
  expect links_after([`\lx`, `\hm 2`], "2") == ["none, but near []"]
}
