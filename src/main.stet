// fieldnest DICTIONARY --profile FILE [--spelling FILE] [--decisions FILE]
//
// Turns a flat word list, whose lines start with markers, into nested entries.
import cli
import io
import system
import ./decisions { Decisions }
import ./dictionary
import ./headwords
import ./output
import ./profile
import ./recorded_links
import ./references
import ./review
import ./settings_file { Mistake }
import ./source
import ./spelling/respellings { Respellings }
import ./spelling/spelling_table { Table }

// The output is the only file that's written, and only `run` writes it.
claim never uses files except [files.read, io.save_or_print]
claim never uses io.save_or_print except [run]

// Recovers nested entries from a dictionary that was typed as flat, marked lines.
data Options {
  dictionary: cli.File,  // the word list, in UTF-8
  profile: cli.File,     // how this dictionary's fields nest
  spelling: cli.File?,   // how its spelling maps to the shared one
  decisions: cli.File?,  // your answers to the review's doubts
  out: cli.File?,        // write here, and not to standard output
  review: Bool,          // write a report of what needs attention, and not JSON
  rivals: u16 = 3,       // show at most N rival readings of an entry
}

Options is cli.Cli {
  dictionary as "DICTIONARY",
  profile as "-p --profile FILE",
  spelling as "-s --spelling FILE",
  decisions as "-d --decisions FILE",
  out as "-o --out FILE",
  rivals as "--rivals N"
}

// The ways that a run can fail. Each one holds the message for the user.
type Failure = bad_input(Text) | write_failed(Text)

fn located(file: cli.File, mistake: Mistake) -> Failure {
  :bad_input("{file.path()}:{mistake.line}: {mistake.message}")
}

fn disagreement(options: Options, mistake: Mistake) -> Failure {
  located(options.decisions else panic("only decisions can disagree"), mistake)
}

// Guessing at an old encoding could change letters and tone marks, so only UTF-8 is read.
fn read_text(file: cli.File) -> Text {
  bytes = io.reader(file.path()).read_all() catch e { fail Failure.bad_input("{e}") }
  bytes.utf8() else {
    line = source.first_line_not_utf8(bytes)
    fail located(file, Mistake { line, message: "this isn't UTF-8, so convert the file first" })
  }
}

fn read_profile(file: cli.File) -> profile.Profile {
  text = read_text(file)
  profile.parse(text) catch e { fail located(file, e) }
}

fn read_spelling(named: cli.File?) -> Table {
  file = named else return Table.empty()
  text = read_text(file)
  spelling_table.parse(text) catch e { fail located(file, e) }
}

fn read_decisions(named: cli.File?, layout: profile.Profile) -> Decisions {
  file = named else return Decisions.without_file()
  text = read_text(file)
  decisions.parse(layout, text) catch e { fail located(file, e) }
}

fn overwrites_an_input(options: Options) -> Bool {
  out = options.out else return false
  io.is_same_file(out.path(), options.dictionary.path())
    or io.is_same_file(out.path(), options.profile.path())
    or (options.spelling is some(file) and io.is_same_file(out.path(), file.path()))
    or (options.decisions is some(file) and io.is_same_file(out.path(), file.path()))
}

fn run(options: Options) {
  // Nothing is written until the output is known not to be one of the inputs.
  claim before io.save_or_print(_, _) { overwrites_an_input(options) returned false }
  claim before io.save_or_print(written, _) {
    if written is some(path) {
      io.is_same_file(path, options.dictionary.path()) returned false
        and io.is_same_file(path, options.profile.path()) returned false
        and if options.spelling is some(file) { io.is_same_file(path, file.path()) returned false }
        and if options.decisions is some(file) { io.is_same_file(path, file.path()) returned false }
    }
  }

  is_unsafe = overwrites_an_input(options) catch e { fail Failure.bad_input("{e}") }
  if is_unsafe { fail Failure.bad_input("--out names one of the input files") }

  layout = read_profile(options.profile)
  spelling = read_spelling(options.spelling)
  var decided = read_decisions(options.decisions, layout)
  lines = source.numbered_lines(read_text(options.dictionary))
  nested = dictionary.nest(layout, lines, options.rivals, decided) catch e {
    fail disagreement(options, e)
  }

  respellings = Respellings(nested, spelling) catch e { fail located(options.dictionary, e) }
  index = headwords.Index(nested, spelling)
  undecided = references.resolve(nested, index)
  (links, linked_at) = recorded_links.apply(decided.links, nested, index, undecided) catch e {
    fail disagreement(options, e)
  }

  decided.mark_applied(nested.entries.flat_map(entry => entry.recorded_at) + linked_at)
  io.save_or_print(options.out?.path(), add => {
    if options.review {
      add(review.report(nested, index, links, decided.unused))
    } else {
      output.write_json(nested, respellings, index, links, decided, add)
    }
  }) catch e {
    fail Failure.write_failed("couldn't write the output: {e}")
  }

  io.print_error(review.summary(nested, links, decided))
}

// Prints the message on standard error, with any control characters escaped, and returns the code.
fn report_error(exit_code: u8, message: Str) -> u8 {
  io.report(exit_code, "fieldnest: {system.unquoted_line(message)}")
}

fn main() -> u8 {
  options = cli.read<Options>("fieldnest") catch e { return cli.report(e) }
  run(options) catch failure {
    return match failure {
      :bad_input(message) => report_error(2, message)
      :write_failed(message) => report_error(3, message)
    }
  }

  0
}
