// Divides a dictionary's text into blocks of lines, before anything is known about its nesting.
import unicode

pub data Line { number: Size, text: Text }

// A line that starts with a marker, along with the unmarked lines that it wraps onto. Any other
// line, such as a blank one, is a block by itself and has no marker.
pub data Block { marker: Text?, lines: List<Line> } where lines.size > 0

// Lines may end as they do on Unix, on Windows or on an old Mac.
pub fn numbered_lines(text: Str) -> List<Line> {
  var lines = List<Line>()
  for index, line in text.replace("\r\n", "\n").replace("\r", "\n").lines() {
    lines.push(Line { number: index + 1, text: line })
  }

  lines
}

pub fn first_line_not_utf8(bytes: [u8]) -> Size {
  require bytes.utf8() is none

  lines = bytes.replace("\r\n", "\n").replace("\r", "\n")
  lines.split('\n').list().find_where(line => line.utf8() is none).map(index => index + 1)
    else panic("invalid bytes are on some line")
}

// Joined files may have a byte order mark or DOS's Ctrl-Z at the start of any line, and pasted text
// may have a direction mark.
fn is_invisible(c: Char) -> Bool { unicode.is_default_ignorable(c) or c == '\u{1a}' }

// What comes before the first character that can be seen, and the rest.
fn Line.split_margin(self) -> (Str, Str) {
  unicode.split_prefix_where(@text, c => c.is_space() or is_invisible(c))
}

pub fn Line.indent(self) -> Text {
  unicode.split_where(@split_margin().0, is_invisible).join("")
}

pub fn Line.content(self) -> Str { unicode.trim(@split_margin().1) }

pub fn Line.is_blank(self) -> Bool { @content().is_empty() }

fn Line.marker(self) -> Text? {
  word = try unicode.words(@content()).first()
  if word.starts_with(`\`) { word } else { none }
}

// The first of `markers` that ends one of its words, other than by being its first word.
pub fn Line.inner_marker(self, markers: [Text]) -> Text? {
  content = @content()
  rest = content.strip_prefix(`\`) else content
  if not rest.contains(`\`) { return none }

  for word in unicode.words(rest) {
    longest = markers.filter(marker => word.ends_with(marker)).max_by(marker => marker.size)
    if longest is some(marker) { return marker }
  }

  none
}

pub fn blocks(lines: [Line]) -> List<Block> {
  // No line is lost, repeated, changed or reordered.
  claim result.flat_map(block => block.lines) == lines

  var found = List<Block>()
  for at, line in lines {
    invariant found.flat_map(block => block.lines) == lines[..at]

    marker = line.marker()
    is_plain_text = marker is none and not line.is_blank()
    if is_plain_text and edit found.last() is some(open) and open.marker is not none {
      open.lines.push(line)
    } else {
      found.push(Block { marker, lines: [line] })
    }
  }

  found
}

pub fn Block.line_number(self) -> Size { @lines[0].number }

// The text after the marker, with a space in place of each line break.
pub fn Block.value(self) -> Text {
  joined = @lines.map(line => line.content()).join(" ")
  unicode.trim(if @marker is some(marker) { joined.trim_prefix(marker) } else { joined })
}
