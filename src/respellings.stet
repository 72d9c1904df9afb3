// The shared spellings that a dictionary's words get. The output takes them only from here, so it
// can't show one that merges two words.
import unicode
import ./dictionary { Dictionary, Entry }
import ./settings_file { Mistake }
import ./source { Block }
import ./spelling_table { Table, Word }
import ./tone

data Occurrence { line: Size, typed: Text }

// A word's shared spelling, and the letters that were typed for it. Only tones can tell apart two
// words that have the same key.
data Key { standard: Text, letters: List<Char> }

pub type Respellings {
  spelling: Table,
  words: Map<Text, Word> = Map(),  // by what was typed
  first_by_key: Map<Key, Occurrence> = Map(),
}
  // Words that differ only in tone never have the same spelling.
  claim every _, a in @words {
    every _, b in @words { not are_merged(a, b) }
  }
  claim every typed, word in @words { word == @spelling.word(typed) }

  // So a new word only has to be compared with the first that had its key.
  claim every key, first in @first_by_key {
    @words.get(first.typed) is some(word) and key_of(word) == key
  }
  claim every _, word in @words {
    @first_by_key.get(key_of(word)) is some(first)
      and @words.get(first.typed)?.marked == word.marked
  }

fn key_of(word: Word) -> Key {
  Key { standard: word.standard, letters: tone.without_marks(word.marked) }
}

spec fn are_merged(a: Word, b: Word) -> Bool {
  a.standard == b.standard and tone.is_only_difference(a.marked, b.marked)
}

// Fails if the table would give one spelling to two fields, or to two words in them, that differ
// only in tone, as a rule that shortens a long vowel can.
pub fn Respellings.new(nested: Dictionary, spelling: Table) -> Respellings {
  breaks = word_breaks(spelling)
  var respellings = Respellings { spelling }
  for entry in nested.entries {
    for field in respelled_fields(nested, entry) {
      line = field.line_number()
      value = field.value()
      respellings.add(Occurrence { line, typed: value })
      for typed in unicode.split_where(value, c => c.is_space() or breaks.has(c)) {
        respellings.add(Occurrence { line, typed })
      }
    }
  }

  respellings
}

// A field that the chosen reading sets aside, or puts in a plain slot, may be respelled in a rival.
fn respelled_fields(nested: Dictionary, entry: Entry) -> List<Block> {
  var positions = entry.readings()
    .flat_map(found => found.nodes)
    .filter(node => nested.layout.slots[node.slot].role.is_respelled)
    .map(node => node.first)
  positions.sort()
  positions.dedup()
  positions.map(at => entry.fields[at])
}

// The apostrophe, the colon and the hyphen aren't here, since they're often part of a word.
const punctuation = `,;.!?…/()[]"“”«»`

// The punctuation that the table doesn't turn into a letter or a tone, as in `? -> ʔ`.
fn word_breaks(spelling: Table) -> List<Char> {
  signs = punctuation.char_list()
  signs.filter(sign => spelling.word("{sign}").standard.char_list().all(c => signs.has(c)))
}

fn Respellings.add(edit self, occurrence: Occurrence) {
  // A word is refused exactly when it would be merged with an earlier one.
  claim fails
    == any _, earlier in old @words { are_merged(earlier, @spelling.word(occurrence.typed)) }
  claim if succeeds { @words.has(occurrence.typed) }
  claim every typed, _ in old @words { @words.has(typed) }

  if @words.has(occurrence.typed) { return }

  word = @spelling.word(occurrence.typed)
  key = key_of(word)
  if @first_by_key.get(key) is some(first) {
    if @words[first.typed].marked != word.marked {
      message = "{occurrence.typed} differs only in tone from {first.typed} on line {first.line}, "
        + "but the spelling table makes both {word.standard}"
      fail Mistake { line: occurrence.line, message }
    }
  } else {
    @first_by_key[key] = occurrence
  }

  @words[occurrence.typed] = word
}

// The shared spelling of a respelled field's value.
pub fn Respellings.standard(self, typed: Text) -> Text {
  claim @words.has(typed) and result == @words[typed].standard

  @words.get(typed)?.standard else panic("every field that's respelled has been checked")
}
