// Types out entries with the habits that have no bearing on whether they fit: indents, tabs,
// wrapped lines, blank lines, empty fields and any kind of line ending.
import random
import ./generated { pick }

// What the output has to say of a field.
pub data Field { line: Int, value: Text, source: List<Text> }

pub type Manuscript {
  pub readonly fields: List<Field> = [],
  pub readonly blank_lines: List<Int> = [],
  lines: List<Text> = [],
}

pub fn Manuscript.new() -> Manuscript { Manuscript {} }

// Some have the same accent in different encodings, which has to be kept.
const words: List<Str> = [
  "b\u{e1}",
  "ba\u{301}",
  "ba\u{341}",
  "mbʉ̀",
  "ꜜŋ́",
  "nga1",
  "a˥˩",
  "Ba,",
  `"a\b"`,
  "#",
  "\u{1}",
]

fn phrase(edit rng: random.Rng) -> Text {
  List.filled_by(1 + rng.below(3), _ => pick(edit rng, words)).join(pick(edit rng, [" ", "  "]))
}

fn padded(edit rng: random.Rng, text: Str) -> Text {
  pick(edit rng, ["", "", "  ", "\t"]) + text + pick(edit rng, ["", "", " "])
}

pub fn Manuscript.add_field(edit self, edit rng: random.Rng, marker: Str) {
  var phrases = List<Text>(), first = "{marker}"
  if rng.below(8) > 0 {
    phrases.push(phrase(edit rng))
    first.add(pick(edit rng, [" ", "\t", "  "]) + phrases[0])
  }

  var source: List<Text> = [padded(edit rng, first)]
  while rng.below(5) == 0 {
    wrapped = phrase(edit rng)
    source.push(padded(edit rng, wrapped))
    phrases.push(wrapped)
  }

  @fields.push(Field { line: @lines.size + 1, value: phrases.join(" "), source })
  @lines.append(source)
  while rng.below(5) == 0 {
    @lines.push(padded(edit rng, ""))
    @blank_lines.push(@lines.size)
  }
}

pub fn Manuscript.text(self, edit rng: random.Rng) -> Text {
  ending = pick(edit rng, ["\n", "\r\n", "\r"])
  is_ended = @lines.last() == "" or rng.below(2) == 0
  pick(edit rng, ["", "\u{feff}"]) + @lines.join(ending) + if is_ended { ending } else { "" }
}
