// These tests run the real main on a simulated machine.
import json
import random
import server/scenarios { CommandResult, check_all_or_nothing, read_file, run_command, write_file }
import ./linked_model
import ./fixtures
import ./typist

// Runs a test's commands on a machine that has these lines in "words", and the sample profile.
fn with_words(lines: [Str], scene: fn()) {
  scenarios.run(main, autostart: false, files: [("profile", fixtures.plain_profile)], () => {
    write_file("words", lines.map(line => "{line}\n").join(""))
    scene()
  })
}

fn run_json(arguments: Str) -> json.Doc {
  outcome = run_command(arguments)
  expect outcome.exit_code == 0
  json.parse(outcome.stdout)
}

test "references are written with their target, their candidates or their near misses"
    with scenarios {
  with_words([`\lx á`, `\hm 1`, `\lx á`, `\lx o`, `\ge g`, `\cf á 1, á, à`], () => {
    write_file("profile", fixtures.linked_profile)
    first = `{"line": 1, "headword": "á", "homonym": "1"}`
    both = "[{first}, " + `{"line": 3, "headword": "á"}]`
    expect json.equals(run_json("words -p profile").at("references").json(), """
      [\{"line": 6, "from": 4, "text": "á 1", "status": "resolved", "basis": "homonym_number",
        "target": {first}},
      \{"line": 6, "from": 4, "text": "á", "status": "ambiguous", "candidates": {both}},
      \{"line": 6, "from": 4, "text": "à", "status": "not_found", "near_misses": {both}}]
      """)
  })
}

fn outcome_of(link: json.Node) -> linked_model.Outcome {
  status = link.at("status").text()
  found: List<json.Node> = match status[..] {
    "resolved" => [link.at("target")]
    "ambiguous" => link.at("candidates").items().list()
    else => link.at("near_misses").items().list()
  }

  linked_model.Outcome {
    line: link.at("line").int(),
    from: link.at("from").int(),
    text: link.at("text").text(),
    status,
    basis: link.at("basis").opt_text(),
    headwords: found.map(headword => headword.at("line").int()),
  }
}

// Returns the references in the output for an invented dictionary, once they match the model's.
fn expect_modeled_references(edit rng: random.Rng) -> List<linked_model.Outcome> {
  invented = linked_model.Invented(edit rng)
  write_file("words", invented.lines.join("\n"))
  write_file("profile", linked_model.profile_text)
  write_file("table", linked_model.table_text)
  doc = run_json("words -p profile -s table")
  outcomes = doc.at("references").items().map(link => outcome_of(link))
  expect outcomes == invented.outcomes()
  outcomes
}

test "each reference in an invented dictionary leads where the model says" (seed: u32)
    with scenarios {
  var rng = random.new(seed)
  with_words([], () => { _ = expect_modeled_references(edit rng) })
}

test "the invented dictionaries have every kind of outcome" with scenarios {
  var rng = random.new(1), kinds = Set<Text>()
  with_words([], () => {
    for _ in 0..30 {
      for outcome in expect_modeled_references(edit rng) {
        kinds.add(outcome.basis else outcome.status)
      }
    }
  })

  expect kinds.keys().sorted()
    == ["ambiguous", "back_reference", "homonym_number", "not_found", "spelling"]
}

fn refusal(message: Str) -> CommandResult {
  CommandResult { exit_code: 2, stderr: "fieldnest: {message}\n" }
}

const sample_words: [u8] = embed "../sample/words.txt"
const sample_profile: [u8] = embed "../sample/words.profile"
const sample_spelling: [u8] = embed "../sample/words.spelling"

// Runs a test's commands on sample/words.profile, and fields that are listed as in "lx a, ge b".
fn with_sample_entries(fields: Str, scene: fn()) {
  lines = fields.split(',').map(field => `\` + field.trim())
  with_words(lines.map(line => line[..]), () => {
    write_file("profile", sample_profile)
    scene()
  })
}

const french_profile = """
  headword  \\lx
  homonym?  \\hm  homonym
  sense+
    number?   \\sn
    meaning+  \\ge
    french*   \\gn
    example*
      text         \\xv  vernacular
      translation  \\xe
    note?     \\nt
  note?     \\nt
  see*      \\cf  reference
  """

fn run_deciding(decided: Str, options: Str = "--review") -> CommandResult {
  write_file("decisions", decided)
  run_command("words -p profile -d decisions {options}")
}

fn json_deciding(decided: Str, options: Str = "") -> json.Doc {
  write_file("decisions", decided)
  run_json("words -p profile -d decisions {options}")
}

test "preferences consider every equal reading, however few rivals are shown" with scenarios {
  fields =
    "lx fò, ge chief, nt a title, lx ndá, gn maison, ge house, nt old, lx tɔ́, gn tête, ge head"
  with_sample_entries(fields, () => {
    write_file("profile", french_profile)
    habits = "# This compiler's habits.\nprefer field note\n\nprefer repair missing\n"
    outcome = run_deciding(habits, "--review --rivals 0")
    expect outcome.stderr.starts_with("3 entries, 2 repaired, 0 doubtful;")
    expect outcome.stdout == """
      Repaired entries
        ndá (line 4)
          line 5: sense.meaning is missing
        tɔ́ (line 8)
          line 9: sense.meaning is missing

      """
  })
}

test "the readings that a preference leaves are still rivals" with scenarios {
  with_sample_entries("lx fò, ge chief, nt a title, lx ndá, gn maison, ge house, nt old", () => {
    write_file("profile", french_profile)
    expect run_deciding("prefer field note").stdout == """
      Doubtful entries
        ndá (line 4)
          Chosen reading
            headword: ndá
            sense
              meaning: house
              french: maison
            note: old
            ! line 6: sense.meaning is out of order
          Rival 1
            headword: ndá
            sense
              french: maison
            sense
              meaning: house
            note: old
            ! line 5: sense.meaning is missing

      """
  })
}

test "the earlier of two preferences wins" with scenarios {
  with_sample_entries("lx fò, ge chief, nt a title", () => {
    (first, second) = each(("note", "sense.note"), ("sense.note", "note"))
    doc = json_deciding("prefer field {first}\nprefer field {second}")
    expect (doc.at("entries").item(0).at("fields").get("note") is not none) == (first == "note")
  })
}

// The names of each entry's members after `repairs`.
fn verdicts(doc: json.Doc) -> List<Text> {
  doc.at("entries").items().map(entry => {
    members = entry.as_object() else panic("an entry is an object")
    members.map(member => "{member.name}")[3..].join(" ")
  })
}

test "an entry is decided only if it lost a reading" with scenarios {
  fields = "lx a, ge b, lx c, ge d, nt e, lx f, pl g, pl h, ge i, nt j, lx k, pl l, pl m, ge n"
  with_sample_entries(fields, () => {
    expect verdicts(json_deciding("prefer field note", each("", "--rivals 0"))) == [
      "doubtful",
      "doubtful decided",
      "doubtful decided rivals more_rivals",
      "doubtful rivals more_rivals",
    ]
  })
}

test "a preference for a field that the profile lacks is refused" with scenarios {
  with_sample_entries("lx fò, ge chief, nt a title", () => {
    expect run_deciding("prefer field sense.note\nprefer field sense.remark\n", "-o out")
      == refusal("decisions:2: the profile has no field whose full name is sense.remark")
    expect read_file("out") is none
  })
}

// Lines that are listed as in "reading| headword: a".
fn lines_in(listed: Str) -> Text { listed.replace("|", "\n") + "\n" }

test "a recorded reading overrules the preferences, but only if it's as good" with scenarios {
  fields = "lx ke, ge go, lx ndá, gn maison, ge house, nt old, lx fò, ge chief, nt a title, "
    + "lx tɔ́, ge head, nt also top"
  with_sample_entries(fields, () => {
    write_file("profile", french_profile)
    decided = """
      prefer repair moved
      prefer field sense.note
      reading
            headword: ndá
            sense
              french: maison
            sense
              meaning: house
            note: old
            ! line 2: sense.meaning is missing
      # The dictionary now has another tone here.
      reading
        headword: fó
        sense
          meaning: chief
        note: a title
      # This would need a repair.
      reading
        headword: tɔ́
        sense
          meaning: head
        sense
          note: also top
      """
    outcome = run_deciding(decided, "--review --rivals 1")
    expect outcome.stderr.ends_with("; 2 decisions unused\n")
    expect outcome.stdout == """
      Repaired entries
        ndá (line 3)
          line 4: sense.meaning is missing

      Unused decisions
        line 12: reading
        line 18: reading

      """
    expect json_deciding(decided).at("unused_decisions").items().map(line => line.int()) == [12, 18]
  })
}

const entry_note = "reading| headword: fò| sense|  meaning: chief| note: a title"
const sense_note = "reading| headword: fò| sense|  meaning: chief|  note: a title"

test "a reading applies to each entry that has it, and may be recorded twice" with scenarios {
  fields = "lx fò, ge chief, nt a title, lx fò, ge chief, nt a name, lx fo\u{300}, ge chief, "
    + "nt a   title, zz, lx ke, ge go"
  with_sample_entries(fields, () => {
    doc = json_deciding(
      lines_in("{entry_note}|{entry_note}|reading|\theadword:ke|\tsense|\t meaning: go")
    )
    expect verdicts(doc)
      == ["doubtful decided", "doubtful rivals more_rivals", "doubtful decided", "doubtful"]
    expect doc.at("entries").items().map(entry => entry.at("fields").get("note") is not none)
      == [true, false, true, false]
    expect doc.at("unused_decisions").json() == "[]"
  })
}

test "a reading that isn't just an entry's outline is unused, and changes nothing" with scenarios {
  with_sample_entries("lx fo2, ge chief, nt a title", () => {
    write_file("table", sample_spelling)
    outline = each(
      "headword: fò| sense|  meaning: chief| note: a title",
      "headword: fo2| sense|  meaning: chief",
      "headword: fo2| sense|  meaning: chief| note: a title| note: a title",
      "headword: fo2| sense|  meaning: chief| note: A title",
      "headword: fo2| note: a title| sense|  meaning: chief",
      "headword: fo2| sense|  meaning: chief| note: a title| remark: b",
      "headword: fo2| sense|  meaning: chief| note: a title| sense",
      "sense|  meaning: chief| note: a title",
      "sense",
    )
    plain = run_command("words -p profile -s table --review")
    outcome = run_deciding(lines_in("reading| {outline}"), "-s table --review")
    expect outcome.stdout == plain.stdout + "\nUnused decisions\n  line 1: reading\n"
    expect outcome.stderr == plain.stderr.trim() + "; 1 decision unused\n"
  })
}

test "two readings that disagree about an entry are refused" with scenarios {
  with_sample_entries("lx ke, ge go, lx fò, ge chief, nt a title", () => {
    expect run_deciding(lines_in("{entry_note}|{sense_note}"), each("--review", "-o out"))
      == refusal(
        "decisions:6: this reading and the one on line 1 disagree about fò, on line 3 of the dictionary"
      )
    expect read_file("out") is none
  })
}

test "an empty decisions file only adds that none is unused" with scenarios {
  with_sample_entries("lx fò, ge chief, nt a title", () => {
    plain = run_command("words -p profile")
    outcome = run_deciding("", "")
    expect outcome.stdout
      == plain.stdout.trim_suffix("\n}\n") + ",\n  \"unused_decisions\": []\n}\n"
    expect outcome.stderr == plain.stderr.trim() + "; 0 decisions unused\n"
  })
}

// The lines under each "Chosen reading" or "Rival" of a review that has one doubtful entry.
fn outlines_in(review_text: Str) -> List<Text> {
  var outlines = List<Text>()
  for line in review_text.lines()[2..] {
    if not line.starts_with("    ") { break }
    if not line.starts_with("      ") {
      outlines.push("")
      continue
    }

    outlines[outlines.size - 1].add("{line}\n")
  }

  outlines
}

const odd_names_profile =
  "word: \\lx\nlink:+\n !\n  reading+ \\ge\n !n? \\nt\n a:b? \\nt\n\u{1}* \\nt"

test "any reading can be pasted from the review, whatever was typed" (seed: u32, odd: Text)
    with scenarios {
  set_time_limit(120s)
  var rng = random.new(seed), typed = typist.Manuscript()
  for marker in [`\lx`, `\ge`, `\nt`, `\ge`, `\zz`] { typed.add_field(edit rng, marker) }

  last_note = "\n\\nt ! a:\u{b}\u{200e}" + odd.replace("\n", " ").replace("\r", " ")
  words = typed.text(edit rng).trim_prefix("\u{feff}") + last_note
  with_words([], () => {
    write_file("words", words)
    write_file("profile", if rng.below(2) == 0 { odd_names_profile } else { french_profile })
    outlines = outlines_in(run_command("words -p profile --review --rivals 99").stdout)
    shift = "\\_sh\n".repeat(rng.below(3))
    write_file("words", shift + words)
    plain = run_json("words -p profile --rivals 99")
    entry = plain.at("entries").item(0)
    readings = [entry] + entry.at("rivals").items().list()
    pasted = rng.below(outlines.size)
    doc = json_deciding("reading\n{outlines[pasted]}", "--rivals {rng.below(2)}")
    expect doc.at("unused_decisions").json() == "[]" and verdicts(doc) == ["doubtful decided"]
    for member in ["fields", "repairs"] {
      expect json.equals(
        doc.at("entries").item(0).at(member).json(),
        readings[pasted].at(member).json(),
      )
    }
  })
}

fn link_text(from: Str, from_with: Str, to: Str, to_with: Str) -> Text {
  "link\n  from: {from}\n  with: {from_with}\n  to: {to}\n  with: {to_with}\n"
}

fn targets_in(doc: json.Doc) -> List<Text> {
  doc.at("references").items().map(link => {
    outcome = outcome_of(link)
    "{outcome.headwords} {outcome.basis else outcome.status}"
  })
}

test "a link overrules a homograph that refers back" with scenarios {
  fields = "lx mbʉ́, ge dog, lx mbʉ́, ge pit, cf ŋò, lx ŋò, ge stone, nt small, cf mbʉ́"
  with_sample_entries(fields, () => {
    decided = link_text("ŋò", "stone", "mbʉ́", "dog")
      + lines_in("prefer field note|reading| headword: ke| sense|  meaning: go")
    doc = json_deciding(decided)
    expect targets_in(doc) == ["[6] spelling", "[1] decision"]
    expect verdicts(doc) == ["doubtful", "doubtful", "doubtful decided"]
    outcome = run_deciding(decided, "")
    expect outcome.stdout.ends_with(
      "\"leftovers\": [],\n  \"unused_decisions\": [\n    7\n  ]\n}\n"
    )
    expect outcome.stderr.ends_with("; 2 of 2 references resolved; 1 decision unused\n")
  })
}

const bags = "lx bá, ge bag, gn sac, lx bá, ge sack, gn sac, lx bà, ge father, "
  + "lx ko, ge carry, cf ke; bá, lx ko, ge fill, cf bá, lx ke, ge go, cf bá"

test "a link is unused if it fits two headwords, or one with another tone" with scenarios {
  with_sample_entries(bags, () => {
    write_file("profile", french_profile)
    outcome = run_deciding(
      link_text("ko", "carry", "bá", "sack")
        + link_text("ko", "fill", "bá", "sac")
        + link_text("ke", "go", "bá", "father")
    )
    expect outcome.stderr.ends_with("; 2 of 4 references resolved; 2 decisions unused\n")
    expect outcome.stdout == """
      Unresolved references
        line 14: bá could be bá (line 1) or bá (line 4)
        line 17: bá could be bá (line 1) or bá (line 4)

      Unused decisions
        line 6: link
        line 11: link

      """
  })
}

test "two links for one reference have to agree" with scenarios {
  with_sample_entries(bags, () => {
    first = link_text("ko", "carry", "bá", "sack")
    expect json_deciding(first + link_text("ko", "ke; bá", "ba\u{301}", "sack"))
        .at("unused_decisions")
        .json()
      == "[]"
    expect run_deciding(first + link_text("ko", "ke; bá", "bá", "bag"), "-o out") == refusal(
      "decisions:6: this link and the one on line 1 disagree about bá, on line 11 of the dictionary"
    )
    expect read_file("out") is none
  })
}

test "a link only sees the fields of the reading that's finally chosen" with scenarios {
  with_sample_entries("lx bá, pl a, pl b, ge bag, lx bá, ge sack, lx ko, ge carry, cf bá", () => {
    link = link_text("ko", "carry", "bá", "b")
    expect targets_in(json_deciding(link)) == ["[1, 5] ambiguous"]
    second_plural = lines_in("reading| headword: bá| plural: b| sense|  meaning: bag")
    expect targets_in(json_deciding(link + second_plural)) == ["[1] decision"]
  })
}

// Tries some links on an invented dictionary, and returns what the model says became of each.
fn expect_modeled_links(edit rng: random.Rng) -> List<Text> {
  invented = linked_model.Invented(edit rng)
  write_file("words", invented.lines.join("\n"))
  write_file("profile", linked_model.profile_text)
  write_file("table", linked_model.table_text)
  var decided = "", outcomes = invented.outcomes(), unused = List<Int>(), fates = List<Text>()
  for _ in 0..12 {
    decision = invented.random_decision(edit rng) else continue
    line = decided.count("\n") + 1
    decided.add(link_text(decision.from, decision.from_with, decision.to, decision.to_with))
    (at, target) = invented.settled_by(decision) else {
      unused.push(line)
      fates.push("unused")
      continue
    }

    if outcomes[at].basis == "decision" and outcomes[at].headwords != [target] {
      outcome = run_deciding(decided, "-s table")
      expect outcome.exit_code == 2 and outcome.stdout == ""
      expect outcome.stderr.starts_with(
        "fieldnest: decisions:{line}: this link and the one on line"
      )
      return ["refused"]
    }

    fates.push("replaced {outcomes[at].basis else outcomes[at].status}")
    outcomes[at] = linked_model.Outcome {
      ..outcomes[at],
      status: "resolved",
      basis: "decision",
      headwords: [target],
    }
  }

  doc = json_deciding(decided, "-s table")
  expect doc.at("references").items().map(link => outcome_of(link)) == outcomes
  expect doc.at("unused_decisions").items().map(line => line.int()) == unused
  fates
}

test "each link settles what the model says, and nothing else" (seed: u32) with scenarios {
  set_time_limit(120s)
  var rng = random.new(seed)
  with_words([], () => { _ = expect_modeled_links(edit rng) })
}

test "the invented links meet every fate" with scenarios {
  set_time_limit(120s)
  var rng = random.new(1), fates = Set<Text>()
  with_words([], () => {
    for _ in 0..60 { fates.extend(expect_modeled_links(edit rng)) }
  })

  replaced = ["ambiguous", "back_reference", "decision", "homonym_number", "spelling"]
  expect fates.keys().sorted()
    == ["refused"] + replaced.map(basis => "replaced {basis}") + ["unused"]
}

const sample_decisions: [u8] = embed "../sample/words.decisions"

test "the sample's decisions answer its review" with scenarios {
  with_words([], () => {
    write_file("words", sample_words)
    write_file("profile", sample_profile)
    write_file("table", sample_spelling)
    expect run_deciding(sample_decisions.utf8_lossy(), "-s table --review").stderr
      == "5 entries, 3 repaired, 0 doubtful; 2 lines left over; 3 of 4 references resolved; "
        + "0 decisions unused\n"
  })
}
