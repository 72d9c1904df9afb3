// The shared spellings that a dictionary's words get. The output takes them only from here, so it
// can't show one that merges two words.
import ../dictionary { Dictionary, Entry }
import ../settings_file { Mistake }
import ../source { Block }
import ./merging
import ./shared_spelling { Word }
import ./spelling_table { Table }
import ./word_ends

data Occurrence { line: Size, typed: Text }

pub type Respellings {
  spelling: Table,
  words: Map<Text, Word> = Map(),  // by what was typed
  by_standard: Map<Text, List<Occurrence>> = Map(),
}
  // No difference in tone between two words is lost.
  claim every _, a in @words {
    every _, b in @words { not merging.merges(@spelling, a, b) }
  }
  claim every typed, word in @words { word == Word(@spelling, typed) }

  // So a new word only has to be compared with those that have its shared spelling.
  claim every _, occurrences in @by_standard {
    every occurrence in occurrences { @words.has(occurrence.typed) }
  }
  claim every typed, word in @words {
    @by_standard.get(word.standard) is some(occurrences)
      and occurrences.any(occurrence => occurrence.typed == typed)
  }

// Fails if the table would give one spelling to two fields, or to two words in them, that differ
// only in tone, as a rule that shortens a long vowel can.
pub fn Respellings.new(nested: Dictionary, spelling: Table) -> Respellings {
  var respellings = Respellings { spelling }
  for entry in nested.entries {
    for field in respelled_fields(nested, entry) {
      line = field.line_number()
      value = field.value()
      respellings.add(Occurrence { line, typed: value })
      for typed in word_ends.words_in(spelling, value) {
        respellings.add(Occurrence { line, typed })
      }
    }
  }

  respellings
}

// A field that the chosen reading sets aside, or puts in a plain slot, may be respelled in a rival.
fn respelled_fields(nested: Dictionary, entry: Entry) -> List<Block> {
  var positions = entry.readings()
    .flat_map(found => found.nodes)
    .filter(node => nested.layout.slots[node.slot].role.is_respelled)
    .map(node => node.first)
  positions.sort()
  positions.dedup()
  positions.map(at => entry.fields[at])
}

fn Respellings.add(edit self, occurrence: Occurrence) {
  // A word is refused exactly when it would be merged with an earlier one.
  claim fails == any _, earlier in old @words {
    merging.merges(@spelling, earlier, Word(@spelling, occurrence.typed))
  }

  claim if succeeds { @words.has(occurrence.typed) }
  claim every typed, _ in old @words { @words.has(typed) }

  if @words.has(occurrence.typed) { return }

  word = Word(@spelling, occurrence.typed)
  for other in @by_standard.get(word.standard) else [] {
    if merging.merges(@spelling, @words[other.typed], word) {
      message = "{occurrence.typed} differs only in tone from {other.typed} on line {other.line}, "
        + "but the spelling table makes both {word.standard}"
      fail Mistake { line: occurrence.line, message }
    }
  }

  @by_standard.get_or_insert(word.standard, []).push(occurrence)
  @words[occurrence.typed] = word
}

// The shared spelling of a respelled field's value.
pub fn Respellings.standard(self, typed: Text) -> Text {
  claim @words.has(typed) and result == @words[typed].standard

  @words.get(typed)?.standard else panic("every field that's respelled has been checked")
}
