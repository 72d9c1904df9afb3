// The words that a dictionary defines, in its entries and subentries.
import ./dictionary { Dictionary, Entry }
import ./profile { Role }
import ./reading { Node }
import ./settings_file { Mistake }
import ./source { Block }
import ./spelling_table { Table, Word }
import ./tone

// Its line is what identifies it.
pub data Headword { line: Size, typed: Text, word: Word, homonym: Text? }

pub type Index { pub readonly spelling: Table, by_toneless: Map<Text, List<Headword>> }

// The fields directly in a group of the entry's best reading that have this role.
pub fn fields_with_role(nested: Dictionary, entry: Entry, group: Node, role: Role) -> List<Block> {
  group.children.filter_map(id => {
    node = entry.best.nodes[id]
    if nested.layout.slots[node.slot].role == role { entry.fields[node.first] } else { none }
  })
}

// Fails if the table would give one spelling to two headwords that differ only in tone, as a rule
// that shortens a long vowel can.
pub fn Index.new(nested: Dictionary, spelling: Table) -> Index {
  var index = Index { spelling, by_toneless: Map() }
  for entry in nested.entries {
    for group in entry.best.nodes {
      homonym = fields_with_role(nested, entry, group, :homonym).first().map(field => field.value())
      for field in fields_with_role(nested, entry, group, :headword) {
        typed = field.value()
        index.add(Headword {
          line: field.line_number(),
          typed,
          word: spelling.word(typed),
          homonym,
        })
      }
    }
  }

  index
}

fn Index.add(edit self, take headword: Headword) {
  edit alike = @by_toneless.get_or_insert(headword.word.toneless(), [])
  for other in alike {
    is_spelled_alike = other.word.standard == headword.word.standard
    if is_spelled_alike and tone.is_only_difference(other.word.marked, headword.word.marked) {
      message = "{headword.typed} differs only in tone from {other.typed} on line {other.line}, "
        + "but the spelling table makes both {other.word.standard}"
      fail Mistake { line: headword.line, message }
    }
  }

  alike.push(headword)
}

// The headwords that have this word's letters, whatever their tones.
pub fn Index.alike(self, word: Word) -> [Headword] {
  @by_toneless.get(word.toneless()) else return []
}
