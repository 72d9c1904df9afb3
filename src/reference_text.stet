// Divides the text of a reference field into single references, and each of those into a word and
// its homonym number. Both depend on which headwords the dictionary has.
import unicode
import ./headwords { Index }
import ./spelling/shared_spelling { Word }
import ./spelling/spelling_table { Table }
import ./spelling/word_ends

// A field may list several words, unless all of it is one headword, such as a proverb.
pub fn items(index: Index, field: Text) -> List<Text> {
  if field.is_empty() { return [] }
  if is_headword(index, field) { return [field] }

  list_items(index, field).filter_map(part => {
    item: Text = unicode.trim(part)
    if item.is_empty() { none } else { item }
  })
}

fn is_headword(index: Index, typed: Str) -> Bool {
  index.defines(split_homonym(index, unicode.trim(typed)).0)
}

// Splits at semicolons, and then at the commas in each part that isn't a headword.
fn list_items(index: Index, list: Str) -> List<Str> {
  var found = List<Str>(), pieces = List<Str>(), part_start = 0, piece_start = 0
  for end in separators(index.spelling, list) + [list.size] {
    pieces.push(list[piece_start..end])
    piece_start = end + 1
    if list.get(end) == ',' { continue }

    part = list[part_start..end]
    if pieces.size > 1 and is_headword(index, part) {
      found.push(part)
    } else {
      found.extend(pieces)
    }

    pieces.clear()
    part_start = end + 1
  }

  found
}

// Where a comma or a semicolon ends a word, unless the table makes it a tone or a letter.
fn separators(spelling: Table, list: Str) -> List<Size> {
  var found = List<Size>()
  for (at, c) in unicode.char_indices(list) {
    if c is not ',' | ';' { continue }
    if list[at + 1..].chars.first() is some(next) and not next.is_space() { continue }

    (_, word) = unicode.split_suffix_where(list[..at + 1], before => not before.is_space())
    if word_ends.ends_in_punctuation(spelling, word) { found.push(at) }
  }

  found
}

// Separates "bá 2" or "bá2" into a word and its homonym number, unless that's itself a headword.
pub fn split_homonym(index: Index, typed: Str) -> (Word, Text?) {
  whole = Word(index.spelling, typed)
  if index.defines(whole) { return (whole, none) }

  (before_label, label) = unicode.split_suffix_where(typed, c => not c.is_space())
  if not before_label.is_empty() and index.is_homonym_label(label) {
    return (Word(index.spelling, before_label), label)
  }

  // Digits that the table gives a meaning don't count. If headwords have others too, they may be
  // tones that it doesn't mention.
  (_, digits) = unicode.split_suffix_where(whole.standard, c => index.spelling.is_plain_digit(c))
  if digits.is_empty() or index.has_digits_in_headwords { return (whole, none) }
  before = typed.strip_suffix(digits) else return (whole, none)
  (Word(index.spelling, before), digits)
}
