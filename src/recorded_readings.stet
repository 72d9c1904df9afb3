// The readings that a person has recorded, and which entries they apply to.
import ./outline { Outline }
import ./profile { Profile }
import ./quoting { Quote }
import ./reading { Reading }
import ./search/search { Ties }
import ./settings_file { Mistake }
import ./source { Block }

data Recorded { line: Size, outline: Outline }

// Each is filed under its headword and then under one of its values, so that an entry only has to
// try a few, however many homographs it has.
pub type RecordedReadings { by_headword: Map<Quote, Map<Quote, List<Recorded>>> = Map() }

// An entry's reading, and the lines of the decisions file where it's recorded.
pub data Settled { reading: Reading, lines: List<Size> }

pub fn RecordedReadings.new() -> RecordedReadings { RecordedReadings {} }

pub fn RecordedReadings.is_empty(self) -> Bool { @by_headword.is_empty() }

pub fn RecordedReadings.add(edit self, line: Size, take outline: Outline) {
  values = outline.rows.filter_map(row => row.value)
  headword = values.first() else return  // No entry can have this outline.
  edit by_value = @by_headword.get_or_insert(headword, Map())
  least_used = values.min_by(value => by_value.get(value)?.size else 0) else panic("it has a value")
  by_value.get_or_insert(least_used, []).push(Recorded { line, outline })
}

// The one of an entry's equal readings that was recorded. Fails if two different ones were.
pub fn RecordedReadings.settle(self, layout: Profile, fields: [Block], ties: Ties) -> Settled? {
  if @is_empty() { return none }
  headwords = quoting.quotes_of(fields[0].value()).filter(quote => @by_headword.has(quote))
  if headwords.is_empty() { return none }

  quotes = fields.map(field => quoting.quotes_of(field.value()))
  var settled: Settled? = none
  for Recorded { line, outline } in @made_from(headwords, Set.of(quotes.flat_map(each => each))) {
    found = ties.first_with(layout, outline, quotes) else continue
    edit earlier = settled else {
      settled = Settled { reading: found, lines: [line] }
      continue
    }

    if found != earlier.reading {
      message = "this reading and the one on line {earlier.lines[0]} disagree about "
        + "{fields[0].value()}, on line {fields[0].line_number()} of the dictionary"
      fail Mistake { line, message }
    }

    earlier.lines.push(line)
  }

  settled
}

// Those that have one of these headwords and no values but these, in the file's order.
fn RecordedReadings.made_from(self, headwords: [Quote], values: Set<Quote>) -> List<Recorded> {
  var found = List<Recorded>()
  for headword in headwords {
    for value in values {
      filed = @by_headword[headword].get(value) else continue
      found.append(filed.filter(recorded => {
        recorded.outline.rows.all(row => row.value is not some(needed) or values.has(needed))
      }))
    }
  }

  found.sort_by(recorded => recorded.line)
  found
}
