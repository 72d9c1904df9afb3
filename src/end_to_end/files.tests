// Input files that are refused or only look odd, and where the output may be written.
import server/scenarios
import ../fixtures { lines }
import ./command { Files, refusal }

with scenarios

test "a marker without its backslash is refused at its line of the profile" {
  expect Files { words: lines(`\lx fò`), profile: lines(`headword \lx|sense+|  meaning ge`) }.run()
    == refusal("profile:3: ge isn't a marker")
}

test "output that can't be written has its own exit code, and a message" {
  outcome = Files { words: lines(`\lx fò|\ge chief`) }.run("-o absent/words.json")
  expect outcome.exit_code == 3 and outcome.stdout == ""
  expect outcome.stderr.starts_with("fieldnest: couldn't write the output: ")
}
