// References and their targets, as they're written in the JSON, and the links that settle them.
import json
import random
import server/scenarios
import ../fixtures { french_profile, lines, linked_profile }
import ./command { Files, verdicts }
import ./linked_model

with scenarios

test "a resolved reference is written with its basis, and may lead to a subentry" {
  files = Files {
    words: lines(`\lx bá|\hm 1|\lx bá|\hm 2|\cf ko|\se bá ndá|\lx ko|\cf bá`)
      + lines(`\lx ke|\cf bá, bá1, bà, bá ndá`),
    profile: lines(`headword \lx|homonym? \hm homonym|see* \cf reference`)
      + lines(`subentry*| headword \se headword`),
  }

  first = `{"line": 1, "headword": "bá", "homonym": "1"}`
  second = `{"line": 3, "headword": "bá", "homonym": "2"}`
  expect json.equals(files.json().at("references").json(), """
    [\{"line": 5, "from": 3, "text": "ko", "status": "resolved", "basis": "spelling",
      "target": \{"line": 7, "headword": "ko"}},
    \{"line": 8, "from": 7, "text": "bá", "status": "resolved", "basis": "back_reference",
      "target": {second}},
    \{"line": 10, "from": 9, "text": "bá", "status": "ambiguous",
      "candidates": [{first}, {second}]},
    \{"line": 10, "from": 9, "text": "bá1", "status": "resolved", "basis": "homonym_number",
      "target": {first}},
    \{"line": 10, "from": 9, "text": "bà", "status": "not_found",
      "near_misses": [{first}, {second}]},
    \{"line": 10, "from": 9, "text": "bá ndá", "status": "resolved", "basis": "spelling",
      "target": \{"line": 6, "headword": "bá ndá"}}]
    """)
}

test "references are written with their target, their candidates or their near misses" {
  words = lines(`\lx á|\hm 1|\lx á|\lx o|\ge g|\cf á 1, á, à`)
  doc = Files { words, profile: linked_profile }.json()
  first = `{"line": 1, "headword": "á", "homonym": "1"}`
  both = "[{first}, " + `{"line": 3, "headword": "á"}]`
  expect json.equals(doc.at("references").json(), """
    [\{"line": 6, "from": 4, "text": "á 1", "status": "resolved", "basis": "homonym_number",
      "target": {first}},
    \{"line": 6, "from": 4, "text": "á", "status": "ambiguous", "candidates": {both}},
    \{"line": 6, "from": 4, "text": "à", "status": "not_found", "near_misses": {both}}]
    """)
}

fn outcome_of(link: json.Node) -> linked_model.Outcome {
  status = link.at("status").text()
  found: List<json.Node> = match status[..] {
    "resolved" => [link.at("target")]
    "ambiguous" => link.at("candidates").items().list()
    else => link.at("near_misses").items().list()
  }

  linked_model.Outcome {
    line: link.at("line").int(),
    from: link.at("from").int(),
    text: link.at("text").text(),
    status,
    basis: link.at("basis").opt_text(),
    headwords: found.map(headword => headword.at("line").int()),
  }
}

fn files_of(invented: linked_model.Invented, decisions: Text? = none) -> Files {
  Files {
    words: invented.lines.join("\n"),
    profile: linked_model.profile_text,
    spelling: linked_model.table_text,
    decisions,
  }
}

// Returns the references in the output for an invented dictionary, once they match the model's.
fn expect_modeled_references(edit rng: random.Rng) -> List<linked_model.Outcome> {
  invented = linked_model.Invented(edit rng)
  doc = files_of(invented).json()
  outcomes = doc.at("references").items().map(link => outcome_of(link))
  expect outcomes == invented.outcomes()
  outcomes
}

test "each reference in an invented dictionary leads where the model says" (seed: u32) {
  var rng = random.new(seed)
  _ = expect_modeled_references(edit rng)
}

test "the invented dictionaries have every kind of outcome" {
  var rng = random.new(1), kinds = Set<Text>()
  for _ in 0..30 {
    for outcome in expect_modeled_references(edit rng) {
      kinds.add(outcome.basis else outcome.status)
    }
  }

  expect kinds.keys().sorted()
    == ["ambiguous", "back_reference", "homonym_number", "not_found", "spelling"]
}

fn link_text(from: Str, from_with: Str, to: Str, to_with: Str) -> Text {
  "link\n  from: {from}\n  with: {from_with}\n  to: {to}\n  with: {to_with}\n"
}

fn targets_in(doc: json.Doc) -> List<Text> {
  doc.at("references").items().map(link => {
    outcome = outcome_of(link)
    "{outcome.headwords} {outcome.basis else outcome.status}"
  })
}

test "a link overrules a homograph that refers back" {
  files = Files {
    words: lines(`\lx mbʉ́|\ge dog|\lx mbʉ́|\ge pit|\cf ŋò|\lx ŋò|\ge stone|\nt small|\cf mbʉ́`),
    decisions: link_text("ŋò", "stone", "mbʉ́", "dog")
      + lines("prefer field note|reading| headword: ke| sense|  meaning: go"),
  }

  doc = files.json()
  expect targets_in(doc) == ["[6] spelling", "[1] decision"]
  expect verdicts(doc) == ["doubtful", "doubtful", "doubtful decided"]
  outcome = files.run()
  expect outcome.stdout.ends_with("\"leftovers\": [],\n  \"unused_decisions\": [\n    7\n  ]\n}\n")
  expect outcome.stderr.ends_with("; 2 of 2 references resolved; 1 decision unused\n")
}

const bags = lines(`\lx bá|\ge bag|\gn sac|\lx bá|\ge sack|\gn sac|\lx bà|\ge father`)
  + lines(`\lx ko|\ge carry|\cf ke; bá|\lx ko|\ge fill|\cf bá|\lx ke|\ge go|\cf bá`)

test "a link is unused if it fits two headwords, or one with another tone" {
  decisions = link_text("ko", "carry", "bá", "sack")
    + link_text("ko", "fill", "bá", "sac")
    + link_text("ke", "go", "bá", "father")
  outcome = Files { words: bags, profile: french_profile, decisions }.run("--review")
  expect outcome.stderr.ends_with("; 2 of 4 references resolved; 2 decisions unused\n")
  expect outcome.stdout == """
    Unresolved references
      line 14: bá could be bá (line 1) or bá (line 4)
      line 17: bá could be bá (line 1) or bá (line 4)

    Unused decisions
      line 6: link
      line 11: link

    """
}

test "two links for one reference have to agree" {
  first = link_text("ko", "carry", "bá", "sack")
  agreeing = first + link_text("ko", "ke; bá", "ba\u{301}", "sack")
  expect Files { words: bags, decisions: agreeing }.json().at("unused_decisions").json() == "[]"
  Files { words: bags, decisions: first + link_text("ko", "ke; bá", "bá", "bag") }.expect_refused(
    "-o out",
    "decisions:6: this link and the one on line 1 disagree about bá, on line 11 of the dictionary",
  )
}

test "a link only sees the fields of the reading that's finally chosen" {
  words = lines(`\lx bá|\pl a|\pl b|\ge bag|\lx bá|\ge sack|\lx ko|\ge carry|\cf bá`)
  link = link_text("ko", "carry", "bá", "b")
  expect targets_in(Files { words, decisions: link }.json()) == ["[1, 5] ambiguous"]
  second_plural = lines("reading| headword: bá| plural: b| sense|  meaning: bag")
  expect targets_in(Files { words, decisions: link + second_plural }.json()) == ["[1] decision"]
}

// Tries some links on an invented dictionary, and returns what the model says became of each.
fn expect_modeled_links(edit rng: random.Rng) -> List<Text> {
  invented = linked_model.Invented(edit rng)
  var decided = "", outcomes = invented.outcomes(), unused = List<Int>(), fates = List<Text>()
  for _ in 0..12 {
    decision = invented.random_decision(edit rng) else continue
    line = decided.count("\n") + 1
    decided.add(link_text(decision.from, decision.from_with, decision.to, decision.to_with))
    (at, target) = invented.settled_by(decision) else {
      unused.push(line)
      fates.push("unused")
      continue
    }

    if outcomes[at].basis == "decision" and outcomes[at].headwords != [target] {
      outcome = files_of(invented, decided).run()
      expect outcome.exit_code == 2 and outcome.stdout == ""
      expect outcome.stderr.starts_with(
        "fieldnest: decisions:{line}: this link and the one on line"
      )
      return ["refused"]
    }

    fates.push("replaced {outcomes[at].basis else outcomes[at].status}")
    outcomes[at] = linked_model.Outcome {
      ..outcomes[at],
      status: "resolved",
      basis: "decision",
      headwords: [target],
    }
  }

  doc = files_of(invented, decided).json()
  expect doc.at("references").items().map(link => outcome_of(link)) == outcomes
  expect doc.at("unused_decisions").items().map(line => line.int()) == unused
  fates
}

test "each link settles what the model says, and nothing else" (seed: u32) {
  set_time_limit(120s)
  var rng = random.new(seed)
  _ = expect_modeled_links(edit rng)
}

test "the invented links meet every fate" {
  set_time_limit(120s)
  var rng = random.new(1), fates = Set<Text>()
  for _ in 0..60 { fates.extend(expect_modeled_links(edit rng)) }

  replaced = ["ambiguous", "back_reference", "decision", "homonym_number", "spelling"]
  expect fates.keys().sorted()
    == ["refused"] + replaced.map(basis => "replaced {basis}") + ["unused"]
}
