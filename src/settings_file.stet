// What profiles, spelling tables and decisions have in common: lines of words, with comments.
import unicode
import ./source

pub data Statement { line: Size, indent: Text, words: List<Text> } where words.size > 0

pub data Mistake { line: Size, message: Text }

// Leaves out blank lines, and those that begin with #.
pub fn statements(text: Str) -> List<Statement> {
  source.numbered_lines(text).filter_map(line => {
    words: List<Text> = unicode.words(line.content()).map(word => "{word}")
    if (try words.first()).starts_with("#") { return none }
    Statement { line: line.number, indent: line.indent(), words }
  })
}

// Each statement that isn't indented under another, with all of those that are under it.
pub fn sections(text: Str) -> List<(Statement, List<Statement>)> {
  var found = List<(Statement, List<Statement>)>()
  for statement in statements(text) {
    if edit found.last() is some(open) and statement.is_under(open.0) {
      open.1.push(statement)
    } else {
      found.push((statement, []))
    }
  }

  found
}

fn Statement.is_under(self, other: Statement) -> Bool {
  @indent != other.indent and @indent.starts_with(other.indent)
}

pub fn Statement.mistake(self, message: Str) -> Mistake { Mistake { line: @line, message } }
