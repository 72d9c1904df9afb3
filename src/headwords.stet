// The words that a dictionary defines, in its entries and subentries.
import ./dictionary { Dictionary, Entry }
import ./profile { Role }
import ./reading { Node }
import ./source { Block }
import ./spelling/merging
import ./spelling/shared_spelling { Word }
import ./spelling/spelling_table { Table }

// Its line is what identifies it. `owner` identifies its entry or subentry, which may have several.
pub data Headword { line: Size, owner: Size, typed: Text, word: Word, homonym: Text? }

pub type Index {
  pub readonly spelling: Table,
  pub readonly all: List<Headword> = [],
  pub readonly has_digits_in_headwords: Bool = false,
  homonym_labels: Set<Text> = Set(),
  by_toneless: Map<Text, List<Headword>> = Map(),
}
  claim every letters: Text {
    (@by_toneless.get(letters) else [])
      == @all.filter(headword => headword.word.toneless() == letters)
  }

  // A field that was left blank defines no word, and no homonym number.
  claim every headword in @all { headword.typed != "" and headword.homonym != "" }

// The fields directly in a group of the entry's best reading that have this role.
pub fn fields_with_role(nested: Dictionary, entry: Entry, group: Node, role: Role) -> List<Block> {
  group.children.filter_map(id => {
    node = entry.best.nodes[id]
    if nested.layout.slots[node.slot].role == role { entry.fields[node.first] } else { none }
  })
}

// An entry or a subentry goes by the line of its first headword.
pub fn owner_of(nested: Dictionary, entry: Entry, group: Node) -> Size? {
  fields_with_role(nested, entry, group, :headword).first()?.line_number()
}

pub fn Index.new(nested: Dictionary, spelling: Table) -> Index {
  var index = Index { spelling }
  for entry in nested.entries {
    for group in entry.best.nodes {
      owner = owner_of(nested, entry, group) else continue
      homonym = fields_with_role(nested, entry, group, :homonym)
        .map(field => field.value())
        .first_where(label => label != "")
      for field in fields_with_role(nested, entry, group, :headword) {
        typed = field.value()
        if typed == "" { continue }
        index.add(Headword {
          line: field.line_number(),
          owner,
          typed,
          word: Word(spelling, typed),
          homonym,
        })
      }
    }
  }

  index
}

fn Index.add(edit self, take headword: Headword) {
  proved require headword.typed != "" and headword.homonym != ""
  claim @all == old @all + [old headword]

  if headword.word.standard.chars.any(c => @spelling.is_plain_digit(c)) {
    @has_digits_in_headwords = true
  }

  if headword.homonym is some(label) { @homonym_labels.add(label) }

  @by_toneless.get_or_insert(headword.word.toneless(), []).push(headword)
  @all.push(headword)
}

// The headwords that have this word's letters, whatever their tones.
pub fn Index.alike(self, word: Word) -> [Headword] {
  claim result == @all.filter(headword => headword.word.toneless() == word.toneless())

  @by_toneless.get(word.toneless()) else return []
}

// The headwords that are this very word.
pub fn Index.homographs(self, word: Word) -> List<Headword> {
  // Looking a word up finds all that reading through the whole dictionary would.
  claim result == @all.filter(headword => merging.are_same(@spelling, headword.word, word))

  proof filter_twice(
    @all,
    h => h.word.toneless() == word.toneless(),
    h => merging.are_same(@spelling, h.word, word),
    h => merging.are_same(@spelling, h.word, word),
  )
  @alike(word).filter(headword => merging.are_same(@spelling, headword.word, word))
}

pub proof fn filter_twice(
  words: [Headword],
  first: fn(Headword) -> Bool,
  second: fn(Headword) -> Bool,
  both: fn(Headword) -> Bool,
) {
  require every word in words { both(word) == (first(word) and second(word)) }
  claim words.filter(first).filter(second) == words.filter(both)

  if not words.is_empty() { filter_twice(words[..words.size - 1], first, second, both) }
}

pub fn Index.defines(self, word: Word) -> Bool { not @homographs(word).is_empty() }

// A number, or whatever else this dictionary tells its homographs apart by, such as II.
pub fn Index.is_homonym_label(self, text: Str) -> Bool {
  text.parse_digits(10) is not none or @homonym_labels.has(text)
}
