// Runs the real main on a simulated machine, for the other tests in this folder.
import json
import server/scenarios { CommandResult, read_file, run_command }
import ../main

const sample_words: Str = embed "../../sample/words.txt"
pub const sample_spelling: Str = embed "../../sample/words.spelling"
pub const sample_profile: Str = embed "../../sample/words.profile"

// A command's input files. On the machine, each has the name of its field.
pub data Files {
  words: Text,
  profile: Text = sample_profile,
  spelling: Text? = none,
  decisions: Text? = none,
}

// The files in sample/, apart from the decisions.
pub fn Files.sample() -> Files { Files { words: sample_words, spelling: sample_spelling } }

// For a test that looks at the machine's files, or names the inputs itself.
pub fn Files.on_machine(self, scene: fn()) {
  var files: List<(Str, [u8])> = [("words", @words), ("profile", @profile)]
  if @spelling is some(text) { files.push(("spelling", text)) }
  if @decisions is some(text) { files.push(("decisions", text)) }
  scenarios.run(main.main, autostart: false, files: files, scene)
}

// A command line that names each of the files.
pub fn Files.arguments(self, options: Str) -> Text {
  var arguments = "words -p profile"
  if @spelling is not none { arguments.add(" -s spelling") }
  if @decisions is not none { arguments.add(" -d decisions") }
  "{arguments} {options}"
}

pub fn Files.run(self, options: Str = "") -> CommandResult {
  var outcome = CommandResult {}
  @on_machine(() => { outcome = run_command(@arguments(options)) })
  outcome
}

// The output of a run that has to succeed.
fn Files.output(self, options: Str) -> Text {
  outcome = @run(options)
  expect outcome.exit_code == 0
  outcome.stdout
}

pub fn Files.json(self, options: Str = "") -> json.Doc { json.parse(@output(options)) }

pub fn Files.review(self, options: Str = "") -> Text { @output("--review {options}") }

pub fn refusal(message: Str) -> CommandResult {
  CommandResult { exit_code: 2, stderr: "fieldnest: {message}\n" }
}

// The run is refused, and doesn't write the file "out", which `options` may name.
pub fn Files.expect_refused(self, options: Str, message: Str) {
  @on_machine(() => {
    expect run_command(@arguments(options)) == refusal(message)
    expect read_file("out") is none
  })
}

// The names of each entry's members after `repairs`.
pub fn verdicts(doc: json.Doc) -> List<Text> {
  doc.at("entries").items().map(entry => {
    members = entry.as_object() else panic("an entry is an object")
    members.map(member => "{member.name}")[3..].join(" ")
  })
}
