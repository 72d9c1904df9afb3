// These tests run the real main on a simulated machine.
import json
import random
import server/scenarios { CommandResult, check_all_or_nothing, read_file, run_command, write_file }
import ./linked_model
import ./end_to_end/command { verdicts }
import ./fixtures { french_profile }

// Runs a test's commands on a machine that has these lines in "words", and the sample profile.
fn with_words(lines: [Str], scene: fn()) {
  scenarios.run(main, autostart: false, files: [("profile", fixtures.plain_profile)], () => {
    write_file("words", lines.map(line => "{line}\n").join(""))
    scene()
  })
}

fn run_json(arguments: Str) -> json.Doc {
  outcome = run_command(arguments)
  expect outcome.exit_code == 0
  json.parse(outcome.stdout)
}

test "references are written with their target, their candidates or their near misses"
    with scenarios {
  with_words([`\lx á`, `\hm 1`, `\lx á`, `\lx o`, `\ge g`, `\cf á 1, á, à`], () => {
    write_file("profile", fixtures.linked_profile)
    first = `{"line": 1, "headword": "á", "homonym": "1"}`
    both = "[{first}, " + `{"line": 3, "headword": "á"}]`
    expect json.equals(run_json("words -p profile").at("references").json(), """
      [\{"line": 6, "from": 4, "text": "á 1", "status": "resolved", "basis": "homonym_number",
        "target": {first}},
      \{"line": 6, "from": 4, "text": "á", "status": "ambiguous", "candidates": {both}},
      \{"line": 6, "from": 4, "text": "à", "status": "not_found", "near_misses": {both}}]
      """)
  })
}

fn outcome_of(link: json.Node) -> linked_model.Outcome {
  status = link.at("status").text()
  found: List<json.Node> = match status[..] {
    "resolved" => [link.at("target")]
    "ambiguous" => link.at("candidates").items().list()
    else => link.at("near_misses").items().list()
  }

  linked_model.Outcome {
    line: link.at("line").int(),
    from: link.at("from").int(),
    text: link.at("text").text(),
    status,
    basis: link.at("basis").opt_text(),
    headwords: found.map(headword => headword.at("line").int()),
  }
}

// Returns the references in the output for an invented dictionary, once they match the model's.
fn expect_modeled_references(edit rng: random.Rng) -> List<linked_model.Outcome> {
  invented = linked_model.Invented(edit rng)
  write_file("words", invented.lines.join("\n"))
  write_file("profile", linked_model.profile_text)
  write_file("table", linked_model.table_text)
  doc = run_json("words -p profile -s table")
  outcomes = doc.at("references").items().map(link => outcome_of(link))
  expect outcomes == invented.outcomes()
  outcomes
}

test "each reference in an invented dictionary leads where the model says" (seed: u32)
    with scenarios {
  var rng = random.new(seed)
  with_words([], () => { _ = expect_modeled_references(edit rng) })
}

test "the invented dictionaries have every kind of outcome" with scenarios {
  var rng = random.new(1), kinds = Set<Text>()
  with_words([], () => {
    for _ in 0..30 {
      for outcome in expect_modeled_references(edit rng) {
        kinds.add(outcome.basis else outcome.status)
      }
    }
  })

  expect kinds.keys().sorted()
    == ["ambiguous", "back_reference", "homonym_number", "not_found", "spelling"]
}

fn refusal(message: Str) -> CommandResult {
  CommandResult { exit_code: 2, stderr: "fieldnest: {message}\n" }
}

const sample_profile: [u8] = embed "../sample/words.profile"

// Runs a test's commands on sample/words.profile, and fields that are listed as in "lx a, ge b".
fn with_sample_entries(fields: Str, scene: fn()) {
  lines = fields.split(',').map(field => `\` + field.trim())
  with_words(lines.map(line => line[..]), () => {
    write_file("profile", sample_profile)
    scene()
  })
}

// Lines that are listed as in "reading| headword: a".
fn lines_in(listed: Str) -> Text { listed.replace("|", "\n") + "\n" }

fn run_deciding(decided: Str, options: Str = "--review") -> CommandResult {
  write_file("decisions", decided)
  run_command("words -p profile -d decisions {options}")
}

fn json_deciding(decided: Str, options: Str = "") -> json.Doc {
  write_file("decisions", decided)
  run_json("words -p profile -d decisions {options}")
}

fn link_text(from: Str, from_with: Str, to: Str, to_with: Str) -> Text {
  "link\n  from: {from}\n  with: {from_with}\n  to: {to}\n  with: {to_with}\n"
}

fn targets_in(doc: json.Doc) -> List<Text> {
  doc.at("references").items().map(link => {
    outcome = outcome_of(link)
    "{outcome.headwords} {outcome.basis else outcome.status}"
  })
}

test "a link overrules a homograph that refers back" with scenarios {
  fields = "lx mbʉ́, ge dog, lx mbʉ́, ge pit, cf ŋò, lx ŋò, ge stone, nt small, cf mbʉ́"
  with_sample_entries(fields, () => {
    decided = link_text("ŋò", "stone", "mbʉ́", "dog")
      + lines_in("prefer field note|reading| headword: ke| sense|  meaning: go")
    doc = json_deciding(decided)
    expect targets_in(doc) == ["[6] spelling", "[1] decision"]
    expect verdicts(doc) == ["doubtful", "doubtful", "doubtful decided"]
    outcome = run_deciding(decided, "")
    expect outcome.stdout.ends_with(
      "\"leftovers\": [],\n  \"unused_decisions\": [\n    7\n  ]\n}\n"
    )
    expect outcome.stderr.ends_with("; 2 of 2 references resolved; 1 decision unused\n")
  })
}

const bags = "lx bá, ge bag, gn sac, lx bá, ge sack, gn sac, lx bà, ge father, "
  + "lx ko, ge carry, cf ke; bá, lx ko, ge fill, cf bá, lx ke, ge go, cf bá"

test "a link is unused if it fits two headwords, or one with another tone" with scenarios {
  with_sample_entries(bags, () => {
    write_file("profile", french_profile)
    outcome = run_deciding(
      link_text("ko", "carry", "bá", "sack")
        + link_text("ko", "fill", "bá", "sac")
        + link_text("ke", "go", "bá", "father")
    )
    expect outcome.stderr.ends_with("; 2 of 4 references resolved; 2 decisions unused\n")
    expect outcome.stdout == """
      Unresolved references
        line 14: bá could be bá (line 1) or bá (line 4)
        line 17: bá could be bá (line 1) or bá (line 4)

      Unused decisions
        line 6: link
        line 11: link

      """
  })
}

test "two links for one reference have to agree" with scenarios {
  with_sample_entries(bags, () => {
    first = link_text("ko", "carry", "bá", "sack")
    expect json_deciding(first + link_text("ko", "ke; bá", "ba\u{301}", "sack"))
        .at("unused_decisions")
        .json()
      == "[]"
    expect run_deciding(first + link_text("ko", "ke; bá", "bá", "bag"), "-o out") == refusal(
      "decisions:6: this link and the one on line 1 disagree about bá, on line 11 of the dictionary"
    )
    expect read_file("out") is none
  })
}

test "a link only sees the fields of the reading that's finally chosen" with scenarios {
  with_sample_entries("lx bá, pl a, pl b, ge bag, lx bá, ge sack, lx ko, ge carry, cf bá", () => {
    link = link_text("ko", "carry", "bá", "b")
    expect targets_in(json_deciding(link)) == ["[1, 5] ambiguous"]
    second_plural = lines_in("reading| headword: bá| plural: b| sense|  meaning: bag")
    expect targets_in(json_deciding(link + second_plural)) == ["[1] decision"]
  })
}

// Tries some links on an invented dictionary, and returns what the model says became of each.
fn expect_modeled_links(edit rng: random.Rng) -> List<Text> {
  invented = linked_model.Invented(edit rng)
  write_file("words", invented.lines.join("\n"))
  write_file("profile", linked_model.profile_text)
  write_file("table", linked_model.table_text)
  var decided = "", outcomes = invented.outcomes(), unused = List<Int>(), fates = List<Text>()
  for _ in 0..12 {
    decision = invented.random_decision(edit rng) else continue
    line = decided.count("\n") + 1
    decided.add(link_text(decision.from, decision.from_with, decision.to, decision.to_with))
    (at, target) = invented.settled_by(decision) else {
      unused.push(line)
      fates.push("unused")
      continue
    }

    if outcomes[at].basis == "decision" and outcomes[at].headwords != [target] {
      outcome = run_deciding(decided, "-s table")
      expect outcome.exit_code == 2 and outcome.stdout == ""
      expect outcome.stderr.starts_with(
        "fieldnest: decisions:{line}: this link and the one on line"
      )
      return ["refused"]
    }

    fates.push("replaced {outcomes[at].basis else outcomes[at].status}")
    outcomes[at] = linked_model.Outcome {
      ..outcomes[at],
      status: "resolved",
      basis: "decision",
      headwords: [target],
    }
  }

  doc = json_deciding(decided, "-s table")
  expect doc.at("references").items().map(link => outcome_of(link)) == outcomes
  expect doc.at("unused_decisions").items().map(line => line.int()) == unused
  fates
}

test "each link settles what the model says, and nothing else" (seed: u32) with scenarios {
  set_time_limit(120s)
  var rng = random.new(seed)
  with_words([], () => { _ = expect_modeled_links(edit rng) })
}

test "the invented links meet every fate" with scenarios {
  set_time_limit(120s)
  var rng = random.new(1), fates = Set<Text>()
  with_words([], () => {
    for _ in 0..60 { fates.extend(expect_modeled_links(edit rng)) }
  })

  replaced = ["ambiguous", "back_reference", "decision", "homonym_number", "spelling"]
  expect fates.keys().sorted()
    == ["refused"] + replaced.map(basis => "replaced {basis}") + ["unused"]
}
