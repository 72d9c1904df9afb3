// What profiles and spelling tables have in common: lines of words, with comments.
import unicode
import ./source

pub data Statement { line: Size, indent: Text, words: List<Text> } where words.size > 0

pub data Mistake { line: Size, message: Text }

// Leaves out blank lines, and those that begin with #.
pub fn statements(text: Str) -> List<Statement> {
  source.numbered_lines(text).filter_map(line => {
    words: List<Text> = unicode.words(line.content()).map(word => "{word}")
    if (try words.first()).starts_with("#") { return none }
    Statement { line: line.number, indent: line.indent(), words }
  })
}

pub fn Statement.mistake(self, message: Str) -> Mistake { Mistake { line: @line, message } }
