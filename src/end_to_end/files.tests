// Input files that are refused or only look odd, and where the output may be written.
import random
import server/scenarios { check_all_or_nothing, read_file, run_command, write_file }
import ../fixtures { lines, plain_profile }
import ./command { Files, refusal }

with scenarios

test "a marker without its backslash is refused at its line of the profile" {
  expect Files { words: lines(`\lx fò`), profile: lines(`headword \lx|sense+|  meaning ge`) }.run()
    == refusal("profile:3: ge isn't a marker")
}

test "output that can't be written has its own exit code, and a message" {
  outcome = Files { words: lines(`\lx fò|\ge chief`) }.run("-o absent/words.json")
  expect outcome.exit_code == 3 and outcome.stdout == ""
  expect outcome.stderr.starts_with("fieldnest: couldn't write the output: ")
}

test "bad input is refused, with its file and line" {
  files = Files { words: lines(`\lx a`), profile: plain_profile }
  expect Files { ..files, profile: "word \\lx\nmeaning ge" }.run()
    == refusal("profile:2: ge isn't a marker")
  expect Files { ..files, spelling: "á -> a" }.run()
    == refusal("spelling:1: this changes a tone, so it could merge different words")
  files.on_machine(() => {
    expect run_command("absent -p profile") == refusal(`"absent": no such file or folder`)
    write_file("latin", concat(["\\lx a\r\n\\ge caf", [0xe9]]))
    expect run_command("latin -p profile")
      == refusal("latin:2: this isn't UTF-8, so convert the file first")
  })
}

test "an input is never overwritten" {
  files = Files { words: lines(`\lx a`), profile: plain_profile, spelling: "e -> ə" }
  files.on_machine(() => {
    expect run_command(files.arguments("-o {each("words", "./profile", "spelling")}"))
      == refusal("--out names one of the input files")
    expect read_file("words") == "\\lx a\n" and read_file("profile") == plain_profile
    expect read_file("spelling") == "e -> ə"
  })
}

test "the decisions are never overwritten" {
  files = Files { words: lines(`\lx fò|\ge chief|\nt a title`), decisions: "prefer field note\n" }
  files.on_machine(() => {
    expect run_command(files.arguments("-o {each("decisions", "./decisions")}"))
      == refusal("--out names one of the input files")
    expect read_file("decisions") == "prefer field note\n"
  })
}

test "whatever fails, the output file is the old one or the new one" {
  files = Files { words: lines(`\lx a`), profile: plain_profile }
  files.on_machine(() => {
    write_file("out", "old")
    check_all_or_nothing(files.arguments("-o out"))
  })
}

// Puts up to two characters that can't be seen at the start of each line, or after its indent.
fn with_invisibles(edit rng: random.Rng, file: Str) -> Text {
  invisibles = ["\u{feff}", "\u{200b}", "\u{200e}", "\u{202a}", "\u{2060}", "\u{ad}", "\u{1a}"]
  var text = ""
  for line in file.lines() {
    rest = line.trim_start()
    for part in [line.trim_suffix(rest), rest] {
      if rng.below(2) == 0 { text.add(invisibles[rng.below(invisibles.size)]) }
      text.add(part)
    }

    text.add("\n")
  }

  text
}

// The JSON's text, apart from the lines that quote the dictionary as it was typed.
fn without_sources(written: Str) -> List<Text> {
  var kept = List<Text>(), is_source = false
  for line in written.lines() {
    if line.trim().starts_with(`"source": [`) { is_source = true }
    if not is_source { kept.push(line) }
    if line.trim().starts_with("]") { is_source = false }
  }

  kept
}

test "files that look the same give the same entries" (seed: u32) {
  var rng = random.new(seed)
  sample = Files.sample()
  disguised = Files {
    words: with_invisibles(edit rng, sample.words),
    profile: with_invisibles(edit rng, sample.profile),
    spelling: with_invisibles(edit rng, command.sample_spelling),
  }

  (plain, outcome) = (sample.run(), disguised.run())
  expect outcome.stderr == plain.stderr
  expect without_sources(outcome.stdout) == without_sources(plain.stdout)
}
