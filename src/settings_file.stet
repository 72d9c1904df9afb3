// What profiles, spelling tables and decisions have in common: lines of words, with comments.
import unicode
import ./source

pub data Statement { line: Size, indent: Text, words: List<Text> } where words.size > 0

pub data Mistake { line: Size, message: Text }

// Leaves out blank lines, and those that begin with #.
pub fn statements(text: Str) -> List<Statement> {
  source.numbered_lines(text).filter_map(line => {
    words: List<Text> = unicode.words(line.content()).map(word => "{word}")
    if (try words.first()).starts_with("#") { return none }
    Statement { line: line.number, indent: line.indent(), words }
  })
}

// Each statement that isn't indented under another, with all of those that are under it.
pub fn sections(text: Str) -> List<(Statement, List<Statement>)> {
  var found = List<(Statement, List<Statement>)>()
  for statement in statements(text) {
    if edit found.last() is some(open) and statement.is_under(open.0) {
      open.1.push(statement)
    } else {
      found.push((statement, []))
    }
  }

  found
}

fn Statement.is_under(self, other: Statement) -> Bool {
  @indent != other.indent and @indent.starts_with(other.indent)
}

pub fn Statement.mistake(self, message: Str) -> Mistake { Mistake { line: @line, message } }

// The indents of the latest statement and of those that it's under, from the outermost inward.
pub type Indents { open: List<Text> = [] }

pub fn Indents.new() -> Indents { Indents {} }

// How many statements the next one is under.
pub fn Indents.depth_of(edit self, statement: Statement) -> Size {
  if @open.find(statement.indent) is some(depth) {
    @open.truncate(depth + 1)
    return depth
  }

  if @open.last() is some(latest) and not statement.indent.starts_with(latest) {
    fail statement.mistake("this isn't indented like any line above it")
  }

  @open.push(statement.indent)
  @open.size - 1
}
