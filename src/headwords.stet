// The words that a dictionary defines, in its entries and subentries.
import ./dictionary { Dictionary, Entry }
import ./profile { Role }
import ./reading { Node }
import ./source { Block }
import ./spelling_table { Table, Word }

// Its line is what identifies it.
pub data Headword { line: Size, typed: Text, word: Word, homonym: Text? }

pub type Index {
  pub readonly spelling: Table,
  pub readonly has_digits_in_headwords: Bool = false,
  homonym_labels: Set<Text> = Set(),
  by_toneless: Map<Text, List<Headword>> = Map(),
}

// The fields directly in a group of the entry's best reading that have this role.
pub fn fields_with_role(nested: Dictionary, entry: Entry, group: Node, role: Role) -> List<Block> {
  group.children.filter_map(id => {
    node = entry.best.nodes[id]
    if nested.layout.slots[node.slot].role == role { entry.fields[node.first] } else { none }
  })
}

pub fn Index.new(nested: Dictionary, spelling: Table) -> Index {
  var index = Index { spelling }
  for entry in nested.entries {
    for group in entry.best.nodes {
      homonym = fields_with_role(nested, entry, group, :homonym).first().map(field => field.value())
      for field in fields_with_role(nested, entry, group, :headword) {
        typed = field.value()
        index.add(Headword {
          line: field.line_number(),
          typed,
          word: spelling.word(typed),
          homonym,
        })
      }
    }
  }

  index
}

fn Index.add(edit self, take headword: Headword) {
  if headword.word.standard.bytes.any(byte => byte.is_digit()) { @has_digits_in_headwords = true }
  if headword.homonym is some(label) { @homonym_labels.add(label) }

  @by_toneless.get_or_insert(headword.word.toneless(), []).push(headword)
}

// The headwords that have this word's letters, whatever their tones.
pub fn Index.alike(self, word: Word) -> [Headword] {
  @by_toneless.get(word.toneless()) else return []
}

pub fn Index.defines(self, word: Word) -> Bool {
  @alike(word).any(headword => headword.word.is_same(word))
}

// A number, or whatever else this dictionary tells its homographs apart by, such as II.
pub fn Index.is_homonym_label(self, text: Str) -> Bool {
  text.parse_digits(10) is not none or @homonym_labels.has(text)
}
