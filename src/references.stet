// Works out which headword each cross-reference means.
import ./dictionary { Dictionary, Entry }
import ./headwords { Headword, Index }
import ./reading { NodeId }
import ./reference_text
import ./spelling/merging
import ./spelling/shared_spelling { Word }
import ./spelling/tone

// What narrowed a reference down to its targets.
pub type Basis = spelling | homonym_number | back_reference | decision

pub type Status = resolved | ambiguous | not_found

// `owner` identifies the entry or subentry that makes the reference.
pub data Mention { line: Size, owner: Size, typed: Text }

pub type Link {
  pub readonly mention: Mention,
  pub readonly word: Word,  // without any homonym number
  pub readonly homonym: Text?,
  pub readonly basis: Basis,
  pub readonly targets: List<Headword>,
}
  // A reference never leads to a word with other tones, or back to the entry that makes it.
  claim every target in @targets {
    tone.melody(target.word.before_moves) == tone.melody(@word.before_moves)
      and not tone.is_only_difference(target.word.before_moves, @word.before_moves)
      and target.owner != @mention.owner
  }

  // Nor does it overrule a homonym number that the compiler gave.
  claim every target in @targets { @homonym is none or target.homonym == @homonym }

// Whether a reference could mean a headword, going by its own text.
spec fn could_mean(index: Index, link: Link, headword: Headword) -> Bool {
  merging.are_same(index.spelling, headword.word, link.word)
    and headword.owner != link.mention.owner
    and (link.homonym is none or headword.homonym == link.homonym)
}

spec fn candidates(index: Index, link: Link) -> [Headword] {
  index.all.filter(headword => could_mean(index, link, headword))
}

spec fn all_belong_to(words: [Headword], owner: Size) -> Bool {
  not words.is_empty() and every word in words { word.owner == owner }
}

// Whether one entry or subentry has a reference that can only mean another.
spec fn clearly_refers(index: Index, links: [Link], from: Size, to: Size) -> Bool {
  any link in links {
    link.mention.owner == from and all_belong_to(candidates(index, link), to)
  }
}

// A link leads to all of its candidates, unless there are several and just one of them refers back.
spec fn has_right_targets(index: Index, links: [Link], link: Link) -> Bool {
  all = candidates(index, link)
  mutual = all.filter(target => clearly_refers(index, links, target.owner, link.mention.owner))
  if all.size > 1 and mutual.size == 1 {
    link.targets == mutual and link.basis is :back_reference
  } else {
    link.targets == all
      and link.basis == if link.homonym is none { :spelling } else { :homonym_number }
  }
}

pub fn Link.status(self) -> Status {
  claim (result is :resolved) == (@targets.size == 1)
  claim (result is :not_found) == @targets.is_empty()

  match @targets.size {
    0 => :not_found
    1 => :resolved
    else => :ambiguous
  }
}

// For a reference that wasn't found, the other headwords with its letters. They're only hints.
pub fn Link.near_misses(self, index: Index) -> List<Headword> {
  if @status() is not :not_found { return [] }
  index.alike(@word).filter(headword => headword.owner != @mention.owner)
}

// In source order.
pub fn resolve(nested: Dictionary, index: Index) -> List<Link> {
  claim every link in result { has_right_targets(index, result, link) }

  var fields = List<Mention>()  // each with its whole text
  for entry in nested.entries {
    collect_mentions(nested, entry, reading.root, entry.line_number(), edit fields)
  }

  fields.sort_by(field => field.line)
  mentions = fields.flat_map(field => {
    reference_text.items(index, field.typed)
      .map(typed => Mention { line: field.line, owner: field.owner, typed })
  })

  link_all(index, mentions)
}

fn link_all(index: Index, mentions: [Mention]) -> List<Link> {
  claim result.size == mentions.size
  claim every at, link in result { link.mention == mentions[at] }
  claim every link in result { has_right_targets(index, result, link) }

  // Text that's a headword as it stands is never taken for another word and a number.
  claim every link in result {
    typed = Word(index.spelling, link.mention.typed)
    if index.all.any(headword => merging.are_same(index.spelling, headword.word, typed)) {
      link.word == typed and link.homonym is none
    }
  }

  direct = mentions.map(mention => link_for(index, mention))
  certain = certain_pairs(direct)
  links = direct.map(link => link.preferring_back_reference(certain))
  prove every link in direct { link.targets == candidates(index, link) }
  prove every at, link in links {
    candidates(index, link) == direct[at].targets and link.mention == direct[at].mention
  }

  prove every from: Size, to: Size {
    certain.has((from, to)) == clearly_refers(index, links, from, to)
  }

  links
}

// Only references that are clear by themselves count as evidence for the others.
fn certain_pairs(links: [Link]) -> Set<(Size, Size)> {
  claim every from: Size, to: Size {
    result.has((from, to)) == any link in links {
      link.mention.owner == from and all_belong_to(link.targets, to)
    }
  }

  var pairs = Set<(Size, Size)>()
  for link in links {
    if link.targets is [first, ..] and link.targets.all(target => target.owner == first.owner) {
      pairs.add((link.mention.owner, first.owner))
    }
  }

  pairs
}

fn collect_mentions(
  nested: Dictionary,
  entry: Entry,
  id: NodeId,
  outer_owner: Size,
  edit mentions: List<Mention>,
) {
  group = entry.best.nodes[id]
  owner = headwords.owner_of(nested, entry, group) else outer_owner
  for field in headwords.fields_with_role(nested, entry, group, :reference) {
    mentions.push(Mention { line: field.line_number(), owner, typed: field.value() })
  }

  for child in group.children { collect_mentions(nested, entry, child, owner, edit mentions) }
}

fn link_for(index: Index, mention: Mention) -> Link {
  claim result.mention == mention and result.targets == candidates(index, result)
  claim result.basis == if result.homonym is none { :spelling } else { :homonym_number }

  (word, homonym) = reference_text.split_homonym(index, mention.typed)
  basis: Basis = if homonym is none { :spelling } else { :homonym_number }
  link = Link { mention, word, homonym, basis, targets: [] }
  Link { ..link, targets: link.possible_targets(index) }
}

// The headwords that its text could mean, whatever it has been narrowed down to.
fn Link.possible_targets(self, index: Index) -> List<Headword> {
  claim result == candidates(index, self)

  proof headwords.filter_twice(
    index.all,
    h => merging.are_same(index.spelling, h.word, @word),
    h => h.owner != @mention.owner and (@homonym is none or h.homonym == @homonym),
    h => could_mean(index, self, h),
  )
  index.homographs(@word).filter(headword => {
    headword.owner != @mention.owner and (@homonym is none or headword.homonym == @homonym)
  })
}

// Of several homographs, a reference means the only one that refers back to its owner.
fn Link.preferring_back_reference(self, certain: Set<(Size, Size)>) -> Link {
  if @status() is not :ambiguous { return self }
  mutual = @targets.filter(target => certain.has((target.owner, @mention.owner)))
  if mutual.size == 1 { Link { ..self, targets: mutual, basis: :back_reference } } else { self }
}

// Whether a link is another one, resolved by a decision to a headword that its text could mean.
pub spec fn is_decision_on(index: Index, before: Link, after: Link) -> Bool {
  after.mention == before.mention
    and after.word == before.word
    and after.homonym == before.homonym
    and after.basis is :decision
    and after.targets.size == 1
    and candidates(index, before).has(after.targets[0])
}

// Resolves it as a person has decided, if that picks out just one of the headwords it could mean.
pub fn Link.decided(self, index: Index, is_meant: fn(Headword) -> Bool) -> Link? {
  claim (result is none) == (candidates(index, self).filter(is_meant).size != 1)
  claim if result is some(link) {
    is_decision_on(index, self, link) and is_meant(link.targets[0])
  }

  targets = @possible_targets(index).filter(is_meant)
  if targets.size == 1 { Link { ..self, targets, basis: :decision } } else { none }
}
