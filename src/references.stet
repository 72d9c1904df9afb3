// Works out which headword each cross-reference means.
import unicode
import ./dictionary { Dictionary, Entry }
import ./headwords { Headword, Index }
import ./reading { NodeId }
import ./spelling_table { Word }
import ./tone

// What narrowed a reference down to its targets.
pub type Basis = spelling | homonym_number | back_reference

pub type Status = resolved | ambiguous | not_found

// `owner` is the line of the headword that makes the reference.
pub data Mention { line: Size, owner: Size, typed: Text }

pub type Link {
  pub readonly mention: Mention,
  pub readonly word: Word,  // without any homonym number
  pub readonly basis: Basis,
  pub readonly targets: List<Headword>,
}
  // A reference never leads to a word with other tones, or back to the word that makes it.
  claim every target in @targets {
    tone.melody(target.word.marked) == tone.melody(@word.marked)
      and not tone.is_only_difference(target.word.marked, @word.marked)
      and target.line != @mention.owner
  }

pub fn Link.status(self) -> Status {
  match @targets.size {
    0 => :not_found
    1 => :resolved
    else => :ambiguous
  }
}

// For a reference that wasn't found, the other headwords with its letters. They're only hints.
pub fn Link.near_misses(self, index: Index) -> List<Headword> {
  if @status() is not :not_found { return [] }
  index.alike(@word).filter(headword => headword.line != @mention.owner)
}

// In source order.
pub fn resolve(nested: Dictionary, index: Index) -> List<Link> {
  var mentions = List<Mention>()
  for entry in nested.entries {
    collect_mentions(nested, entry, reading.root, entry.line_number(), edit mentions)
  }

  mentions.sort_by(mention => mention.line)
  var links = mentions.flat_map(mention => items(index, mention)).map(item => link_for(index, item))

  // Only references that are clear by themselves count as evidence for the others.
  certain = Set.of(links.filter_map(link => {
    if link.targets is [target] { (link.mention.owner, target.line) } else { none }
  }))

  for edit link in links { link.prefer_back_reference(certain) }
  links
}

fn collect_mentions(
  nested: Dictionary,
  entry: Entry,
  id: NodeId,
  outer_owner: Size,
  edit mentions: List<Mention>,
) {
  group = entry.best.nodes[id]
  own_headwords = headwords.fields_with_role(nested, entry, group, :headword)
  owner = own_headwords.first().map(field => field.line_number()) else outer_owner
  for field in headwords.fields_with_role(nested, entry, group, :reference) {
    mentions.push(Mention { line: field.line_number(), owner, typed: field.value() })
  }

  for child in group.children { collect_mentions(nested, entry, child, owner, edit mentions) }
}

// A field may list several words, unless all of it is one headword, such as a proverb.
fn items(index: Index, mention: Mention) -> List<Mention> {
  if mention.typed.is_empty() { return [] }
  if index.defines(split_homonym(index, mention.typed).0) { return [mention] }

  "{mention.typed} ".replace("; ", ", ").split_text(", ").filter_map(part => {
    typed = unicode.trim(part)
    if typed.is_empty() { none } else { Mention { ..mention, typed } }
  })
}

// Separates "bá 2" or "bá2" into a word and its homonym number, unless that's itself a headword.
fn split_homonym(index: Index, typed: Str) -> (Word, Text?) {
  whole = index.spelling.word(typed)
  if index.defines(whole) { return (whole, none) }

  (before_label, label) = unicode.split_suffix_where(typed, c => not c.is_space())
  if not before_label.is_empty() and index.is_homonym_label(label) {
    return (index.spelling.word(before_label), label)
  }

  // Digits that the table gives a meaning are gone from the standard spelling. If headwords have
  // digits too, they may be tones that it doesn't mention.
  (_, digits) = unicode.split_suffix_where(whole.standard, c => c is '0'..='9')
  if digits.is_empty() or index.has_digits_in_headwords { return (whole, none) }
  before = typed.strip_suffix(digits) else return (whole, none)
  (index.spelling.word(before), digits)
}

fn link_for(index: Index, mention: Mention) -> Link {
  (word, homonym) = split_homonym(index, mention.typed)
  targets = index.alike(word).filter(headword => {
    headword.word.is_same(word)
      and headword.line != mention.owner
      and (homonym is none or headword.homonym == homonym)
  })

  Link { mention, word, basis: if homonym is none { :spelling } else { :homonym_number }, targets }
}

// Of several homographs, a reference means the only one that refers back to its owner.
fn Link.prefer_back_reference(edit self, certain: Set<(Size, Size)>) {
  if @status() is not :ambiguous { return }
  mutual = @targets.filter(target => certain.has((target.line, @mention.owner)))
  if mutual.size == 1 {
    @targets = mutual
    @basis = :back_reference
  }
}
