// Preferences and recorded readings. Recorded links are in references.tests.
import json
import random
import server/scenarios
import ../fixtures { french_profile, lines }
import ../typist
import ./command { Files, verdicts }

with scenarios

test "preferences consider every equal reading, however few rivals are shown" {
  words = lines(`\lx fò|\ge chief|\nt a title|\lx ndá|\gn maison|\ge house|\nt old`)
    + lines(`\lx tɔ́|\gn tête|\ge head`)
  decisions = "# This compiler's habits.\nprefer field note\n\nprefer repair missing\n"
  outcome = Files { words, profile: french_profile, decisions }.run("--review --rivals 0")
  expect outcome.stderr.starts_with("3 entries, 2 repaired, 0 doubtful;")
  expect outcome.stdout == """
    Repaired entries
      ndá (line 4)
        line 5: sense.meaning is missing
      tɔ́ (line 8)
        line 9: sense.meaning is missing

    """
}

test "the readings that a preference leaves are still rivals" {
  words = lines(`\lx fò|\ge chief|\nt a title|\lx ndá|\gn maison|\ge house|\nt old`)
  expect Files { words, profile: french_profile, decisions: "prefer field note" }.review() == """
    Doubtful entries
      ndá (line 4)
        Chosen reading
          headword: ndá
          sense
            meaning: house
            french: maison
          note: old
          ! line 6: sense.meaning is out of order
        Rival 1
          headword: ndá
          sense
            french: maison
          sense
            meaning: house
          note: old
          ! line 5: sense.meaning is missing

    """
}

test "the earlier of two preferences wins" {
  words = lines(`\lx fò|\ge chief|\nt a title`)
  (first, second) = each(("note", "sense.note"), ("sense.note", "note"))
  doc = Files { words, decisions: "prefer field {first}\nprefer field {second}" }.json()
  expect (doc.at("entries").item(0).at("fields").get("note") is not none) == (first == "note")
}

test "an entry is decided only if it lost a reading" {
  words = lines(`\lx a|\ge b|\lx c|\ge d|\nt e|\lx f|\pl g|\pl h|\ge i|\nt j`)
    + lines(`\lx k|\pl l|\pl m|\ge n`)
  doc = Files { words, decisions: "prefer field note" }.json(each("", "--rivals 0"))
  expect verdicts(doc) == [
    "doubtful",
    "doubtful decided",
    "doubtful decided rivals more_rivals",
    "doubtful rivals more_rivals",
  ]
}

test "a preference for a field that the profile lacks is refused" {
  words = lines(`\lx fò|\ge chief|\nt a title`)
  decisions = "prefer field sense.note\nprefer field sense.remark\n"
  Files { words, decisions }.expect_refused(
    "-o out",
    "decisions:2: the profile has no field whose full name is sense.remark",
  )
}

test "a recorded reading overrules the preferences, but only if it's as good" {
  words = lines(`\lx ke|\ge go|\lx ndá|\gn maison|\ge house|\nt old`)
    + lines(`\lx fò|\ge chief|\nt a title|\lx tɔ́|\ge head|\nt also top`)
  decisions = """
    prefer repair moved
    prefer field sense.note
    reading
          headword: ndá
          sense
            french: maison
          sense
            meaning: house
          note: old
          ! line 2: sense.meaning is missing
    # The dictionary now has another tone here.
    reading
      headword: fó
      sense
        meaning: chief
      note: a title
    # This would need a repair.
    reading
      headword: tɔ́
      sense
        meaning: head
      sense
        note: also top
    """
  files = Files { words, profile: french_profile, decisions }
  outcome = files.run("--review --rivals 1")
  expect outcome.stderr.ends_with("; 2 decisions unused\n")
  expect outcome.stdout == """
    Repaired entries
      ndá (line 3)
        line 4: sense.meaning is missing

    Unused decisions
      line 12: reading
      line 18: reading

    """
  expect files.json().at("unused_decisions").items().map(line => line.int()) == [12, 18]
}

const entry_note = "reading| headword: fò| sense|  meaning: chief| note: a title"
const sense_note = "reading| headword: fò| sense|  meaning: chief|  note: a title"

test "a reading applies to each entry that has it, and may be recorded twice" {
  words = lines(`\lx fò|\ge chief|\nt a title|\lx fò|\ge chief|\nt a name`)
    + lines("\\lx fo\u{300}")
    + lines(`\ge chief|\nt a   title|\zz|\lx ke|\ge go`)
  decisions = lines("{entry_note}|{entry_note}|reading|\theadword:ke|\tsense|\t meaning: go")
  doc = Files { words, decisions }.json()
  expect verdicts(doc)
    == ["doubtful decided", "doubtful rivals more_rivals", "doubtful decided", "doubtful"]
  expect doc.at("entries").items().map(entry => entry.at("fields").get("note") is not none)
    == [true, false, true, false]
  expect doc.at("unused_decisions").json() == "[]"
}

test "a reading that isn't just an entry's outline is unused, and changes nothing" {
  files = Files { words: lines(`\lx fo2|\ge chief|\nt a title`), spelling: command.sample_spelling }
  outline = each(
    "headword: fò| sense|  meaning: chief| note: a title",
    "headword: fo2| sense|  meaning: chief",
    "headword: fo2| sense|  meaning: chief| note: a title| note: a title",
    "headword: fo2| sense|  meaning: chief| note: A title",
    "headword: fo2| note: a title| sense|  meaning: chief",
    "headword: fo2| sense|  meaning: chief| note: a title| remark: b",
    "headword: fo2| sense|  meaning: chief| note: a title| sense",
    "sense|  meaning: chief| note: a title",
    "sense",
  )
  plain = files.run("--review")
  outcome = Files { ..files, decisions: lines("reading| {outline}") }.run("--review")
  expect outcome.stdout == plain.stdout + "\nUnused decisions\n  line 1: reading\n"
  expect outcome.stderr == plain.stderr.trim() + "; 1 decision unused\n"
}

test "two readings that disagree about an entry are refused" {
  words = lines(`\lx ke|\ge go|\lx fò|\ge chief|\nt a title`)
  Files { words, decisions: lines("{entry_note}|{sense_note}") }.expect_refused(
    each("--review", "-o out"),
    "decisions:6: this reading and the one on line 1 disagree about fò, on line 3 of the dictionary",
  )
}

test "an empty decisions file only adds that none is unused" {
  words = lines(`\lx fò|\ge chief|\nt a title`)
  plain = Files { words }.run()
  outcome = Files { words, decisions: "" }.run()
  expect outcome.stdout == plain.stdout.trim_suffix("\n}\n") + ",\n  \"unused_decisions\": []\n}\n"
  expect outcome.stderr == plain.stderr.trim() + "; 0 decisions unused\n"
}

// The lines under each "Chosen reading" or "Rival" of a review that has one doubtful entry.
fn outlines_in(review_text: Str) -> List<Text> {
  var outlines = List<Text>()
  for line in review_text.lines()[2..] {
    if not line.starts_with("    ") { break }
    if not line.starts_with("      ") {
      outlines.push("")
      continue
    }

    outlines[outlines.size - 1].add("{line}\n")
  }

  outlines
}

const odd_names_profile =
  "word: \\lx\nlink:+\n !\n  reading+ \\ge\n !n? \\nt\n a:b? \\nt\n\u{1}* \\nt"

test "any reading can be pasted from the review, whatever was typed" (seed: u32, odd: Text) {
  set_time_limit(120s)
  var rng = random.new(seed), typed = typist.Manuscript()
  for marker in [`\lx`, `\ge`, `\nt`, `\ge`, `\zz`] { typed.add_field(edit rng, marker) }

  last_note = "\n\\nt ! a:\u{b}\u{200e}" + odd.replace("\n", " ").replace("\r", " ")
  words = typed.text(edit rng).trim_prefix("\u{feff}") + last_note
  profile = if rng.below(2) == 0 { odd_names_profile } else { french_profile }
  outlines = outlines_in(Files { words, profile }.review("--rivals 99"))
  shifted = Files { words: "\\_sh\n".repeat(rng.below(3)) + words, profile }
  plain = shifted.json("--rivals 99")
  entry = plain.at("entries").item(0)
  readings = [entry] + entry.at("rivals").items().list()
  pasted = rng.below(outlines.size)
  doc = Files { ..shifted, decisions: "reading\n{outlines[pasted]}" }.json(
    "--rivals {rng.below(2)}"
  )
  expect doc.at("unused_decisions").json() == "[]" and verdicts(doc) == ["doubtful decided"]
  for member in ["fields", "repairs"] {
    expect json.equals(
      doc.at("entries").item(0).at(member).json(),
      readings[pasted].at(member).json(),
    )
  }
}

const sample_decisions: Str = embed "../../sample/words.decisions"

test "the sample's decisions answer its review" {
  expect Files { ..Files.sample(), decisions: sample_decisions }.run("--review").stderr
    == "5 entries, 3 repaired, 0 doubtful; 2 lines left over; 3 of 4 references resolved; "
      + "0 decisions unused\n"
}
