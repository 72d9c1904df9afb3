// Entries, their repairs and their rivals, and the leftovers, as they're written in the JSON.
import json
import random
import server/scenarios
import ../fixtures { lines, plain_profile }
import ../generated
import ../profile
import ../typist
import ./command { Files }

with scenarios

test "the JSON has nested entries, their repairs and the leftovers" {
  files = Files {
    words: lines(`\_sh v3|\lx mbʉ́|\ge dog,| hound|\xv a|\pl bə|\zz ?`),
    profile: plain_profile,
  }

  expect json.equals(files.json().json(), """
    \{"entries": [\{
      "line": 2,
      "fields": \{
        "headword": \{"value": "mbʉ́", "standard": "mbʉ́", "line": 2, "source": ["\\\\lx mbʉ́"]},
        "plural": \{"value": "bə", "line": 6, "source": ["\\\\pl bə"]},
        "sense": [\{
          "meaning": [\{"value": "dog, hound", "line": 3, "source": ["\\\\ge dog,", " hound"]}],
          "example": [\{"text": \{"value": "a", "line": 5, "source": ["\\\\xv a"]}}]}]},
      "repairs": [
        \{"kind": "missing", "slot": "sense.example.translation", "line": 5},
        \{"kind": "moved", "slot": "plural", "line": 6},
        \{"kind": "set_aside", "line": 7}],
      "doubtful": false}],
    "references": [],
    "leftovers": [
      \{"reason": "before_first_entry", "line": 1, "source": ["\\\\_sh v3"]},
      \{"reason": "unknown_marker", "entry": 2, "line": 7, "source": ["\\\\zz ?"]}]}
    """)
}

const plural_profile = lines(`headword \lx|plural? \pl vernacular|sense+| meaning+ \ge`)

test "each kind of leftover is written with its reason, and counted unless it's blank" {
  words = lines(`\_sh list|\lx fò|\pl bəfò|\ge chief,|  elder|\dt 1998|\pl fòfò||loose`)
  files = Files { words: words.replace("\n", "\r\n"), profile: plural_profile }
  expect files.run().stderr.contains("; 4 lines left over;")
  expect json.equals(files.json().json(), """
    \{"entries": [\{
      "line": 2,
      "fields": \{
        "headword": \{"value": "fò", "standard": "fò", "line": 2, "source": ["\\\\lx fò"]},
        "plural": \{"value": "bəfò", "standard": "bəfò", "line": 3, "source": ["\\\\pl bəfò"]},
        "sense": [\{"meaning": [
          \{"value": "chief, elder", "line": 4, "source": ["\\\\ge chief,", "  elder"]}]}]},
      "repairs": [\{"kind": "set_aside", "line": 6}, \{"kind": "set_aside", "line": 7}],
      "doubtful": false}],
    "references": [],
    "leftovers": [
      \{"reason": "before_first_entry", "line": 1, "source": ["\\\\_sh list"]},
      \{"reason": "unknown_marker", "entry": 2, "line": 6, "source": ["\\\\dt 1998"]},
      \{"reason": "no_room", "entry": 2, "line": 7, "source": ["\\\\pl fòfò"]},
      \{"reason": "blank", "line": 8, "source": [""]},
      \{"reason": "no_marker", "line": 9, "source": ["loose"]}]}
    """)
}

test "a rival has its own fields and repairs, and the leftovers are the chosen reading's" {
  words = lines(`\lx fò|\pl bəfò|\pl məfò|\pl fòfò|\ge chief`)
  headword = `{"value": "fò", "standard": "fò", "line": 1, "source": ["\\lx fò"]}`
  sense = `[{"meaning": [{"value": "chief", "line": 5, "source": ["\\ge chief"]}]}]`
  expect json.equals(Files { words, profile: plural_profile }.json("--rivals 1").json(), """
    \{"entries": [\{
      "line": 1,
      "fields": \{
        "headword": {headword},
        "plural": \{"value": "bəfò", "standard": "bəfò", "line": 2, "source": ["\\\\pl bəfò"]},
        "sense": {sense}},
      "repairs": [\{"kind": "set_aside", "line": 3}, \{"kind": "set_aside", "line": 4}],
      "doubtful": true,
      "rivals": [\{
        "fields": \{
          "headword": {headword},
          "plural": \{"value": "məfò", "standard": "məfò", "line": 3, "source": ["\\\\pl məfò"]},
          "sense": {sense}},
        "repairs": [\{"kind": "set_aside", "line": 2}, \{"kind": "set_aside", "line": 4}]}],
      "more_rivals": true}],
    "references": [],
    "leftovers": [
      \{"reason": "no_room", "entry": 1, "line": 3, "source": ["\\\\pl məfò"]},
      \{"reason": "no_room", "entry": 1, "line": 4, "source": ["\\\\pl fòfò"]}]}
    """)
}

test "a doubtful entry has its rivals" {
  files = Files { words: lines(`\lx a|\pl b|\pl c|\pl d|\ge e`), profile: plain_profile }
  doc = files.json("--rivals 1")
  entry = doc.at("entries").item(0)
  expect entry.at("doubtful").bool() and entry.at("more_rivals").bool()
  expect entry.at("fields").at("plural").at("value").text() == "b"
  expect entry.at("rivals").items().map(rival => rival.at("fields").at("plural").at("value").text())
    == ["c"]
}

// A list's items or an object's members, apart from rival readings.
fn parts(node: json.Node) -> List<json.Node> {
  if node.as_list() is some(items) { return items.list() }
  members = node.as_object() else return []
  members.filter(member => member.name != "rivals").map(member => member.value)
}

// Adds the number and text of each source line below a node, apart from those in rival readings.
fn collect_lines(node: json.Node, edit found: List<(Int, Text)>) {
  if node.get("source") is some(texts) {
    for offset, text in texts.items().list() {
      found.push((node.at("line").int() + offset, text.text()))
    }
  } else {
    for part in parts(node) { collect_lines(part, edit found) }
  }
}

table Start   | text: Str {
  headword    | `\lx `
  plural      | `\pl `
  number      | `\sn `
  meaning     | ` \ge `
  example     | `\xv `
  translation | `\xe `
  unknown     | `\zz`
  unmarked    | ""
}

test "every line is written exactly once, as it was typed" (typed: List<(Start, Text)>) {
  rest: List<Text> = typed.map(((start, text)) => {
    start.text + text.replace("\n", "a\u{301}").replace("\r", "\u{e1}")
  })

  files = Files { words: "\\_sh\n" + rest.map(line => "{line}\n").join(""), profile: plain_profile }
  doc = files.json()
  var written = List<(Int, Text)>()
  collect_lines(doc.root(), edit written)
  expect written.sorted() == [(1, `\_sh`)] + List.filled_by(rest.size, at => (at + 2, rest[at]))
  _ = expect_rivals_hold_the_same_lines(doc)
}

// The lines in a reading's fields and in those that it sets aside. It only gives the numbers of the
// latter, whose text is in the chosen reading or the leftovers.
fn lines_of_reading(doc: json.Doc, reading: json.Node) -> List<(Int, Text)> {
  var found = List<(Int, Text)>()
  collect_lines(reading.at("fields"), edit found)
  for repair in reading.at("repairs").items() {
    if repair.at("kind").text() == "set_aside" {
      collect_field(doc.root(), repair.at("line").int(), edit found)
    }
  }

  found.sorted()
}

fn collect_field(node: json.Node, line: Int, edit found: List<(Int, Text)>) {
  if node.get("source") is not none {
    if node.at("line").int() == line { collect_lines(node, edit found) }
  } else {
    for part in parts(node) { collect_field(part, line, edit found) }
  }
}

// Returns the number of rivals.
fn expect_rivals_hold_the_same_lines(doc: json.Doc) -> Size {
  var count = 0
  for entry in doc.at("entries").items() {
    rivals = entry.get("rivals") else continue
    for rival in rivals.items() {
      expect lines_of_reading(doc, rival) == lines_of_reading(doc, entry)
      count += 1
    }
  }

  count
}

test "a rival has each of its entry's lines once, or sets it aside" {
  words = lines(`\lx a|\pl b| wrapped|\zz|\pl c|\ge d|\xv e|\nc f|\cl g`)
  doc = Files { words, profile: plain_profile }.json("--rivals 9")
  expect expect_rivals_hold_the_same_lines(doc) == 3
}

// In the order that they're written.
fn fields_below(node: json.Node) -> List<typist.Field> {
  texts = node.get("source") else return parts(node).flat_map(part => fields_below(part))
  source: List<Text> = texts.items().map(text => "{text.text()}")
  [typist.Field { line: node.at("line").int(), value: node.at("value").text(), source }]
}

test "entries that fit are written as they were typed, with no repairs" (seed: u32) {
  set_time_limit(120s)
  var rng = random.new(seed), typed = typist.Manuscript()
  profile_text = generated.profile_text(edit rng, marker_count: 5)
  layout = profile.parse(profile_text)
  for _ in 0..3 {
    typed.add_field(edit rng, `\lx`)
    for marker in generated.fitting_markers(edit rng, layout) { typed.add_field(edit rng, marker) }
  }

  files = Files {
    words: typed.text(edit rng),
    profile: profile_text,
    spelling: "ng -> ŋ\na -> ə\ntone 1 -> ◌́",
  }

  doc = files.json()
  entries = doc.at("entries").items().list()
  expect entries.size == 3

  // The output follows the profile's order, so it only matches if no field was moved.
  expect entries.flat_map(entry => fields_below(entry.at("fields"))) == typed.fields
  for entry in entries {
    expect entry.at("repairs").json() == "[]"
    rivals = entry.get("rivals") else continue
    for rival in rivals.items() {
      expect rival.at("repairs").json() == "[]"
      expect fields_below(rival.at("fields")) == fields_below(entry.at("fields"))
    }
  }

  leftovers = doc.at("leftovers").items().list()
  expect leftovers.map(left => left.at("line").int()) == typed.blank_lines
  expect leftovers.all(left => left.at("reason").text() == "blank")

  review = files.run("--review")
  expect review.stderr.starts_with("3 entries, 0 repaired,")
  expect not review.stdout.contains("Repaired entries") and not review.stdout.contains("! line")
}

test "texts that were typed before their translations each get their own" {
  files = Files {
    words: lines(`\lx ndá|\ge house|\xv ndá yâ|\xv ndá yô|\xe my house|\xe your house`),
  }

  doc = files.json()
  entry = doc.at("entries").item(0)
  examples = entry.at("fields").at("sense").item(0).at("example").items()
  expect examples.map(example => parts(example).map(field => field.at("value").text()))
    == [["ndá yâ", "my house"], ["ndá yô", "your house"]]
  expect json.equals(
    entry.at("repairs").json(),
    `[{"kind": "moved", "slot": "sense.example.translation", "line": 5}]`,
  )
  expect not entry.at("doubtful").bool()
}
