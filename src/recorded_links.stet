// The links that a person has recorded, and which references they settle.
import ./dictionary { Dictionary, Entry }
import ./headwords { Index }
import ./quoting { Quote }
import ./reading { NodeId }
import ./references { Link }
import ./settings_file { Mistake }

// A reference's text, and a headword and some field of the entry or subentry that makes it.
pub data Origin { headword: Quote, field: Quote, text: Quote }

// `target_field` is some field of the entry or subentry that the reference means.
pub data RecordedLink { line: Size, origin: Origin, target_field: Quote }

// Of the values that recorded links quote, those that are inside each entry or subentry.
type Contents = Map<Size, Set<Quote>>

// Returns the links, and the lines of the recorded ones that were applied. Fails if two disagree.
pub fn apply(
  recorded: [RecordedLink],
  nested: Dictionary,
  index: Index,
  take links: List<Link>,
) -> (List<Link>, List<Size>) {
  // A link is left as it was, or leads to one of the headwords that its text could already mean.
  claim if succeeds {
    result.0.size == (old links).size and every at, link in result.0 {
      link == (old links)[at] or references.is_decision_on(index, (old links)[at], link)
    }
  }

  claim if recorded.is_empty() { succeeds and result.0 == old links }

  if recorded.is_empty() { return (links, []) }

  contents = quoted_contents(recorded, nested)
  positions = references_by_origin(recorded, index, links, contents)
  var decided = copy links, applied = List<Size>(), first_lines = Map<Size, Size>()
  for RecordedLink { line, origin, target_field } in recorded {
    [at] = positions[origin].keys() else continue
    link =
      links[at].decided(index, target => contents[target.owner].has(target_field)) else continue
    first_line = first_lines.get_or_insert(at, line)
    if first_line != line and decided[at] != link {
      message = "this link and the one on line {first_line} disagree about "
        + "{link.mention.typed}, on line {link.mention.line} of the dictionary"
      fail Mistake { line, message }
    }

    decided[at] = link
    applied.push(line)
  }

  (decided, applied)
}

fn quoted_contents(recorded: [RecordedLink], nested: Dictionary) -> Contents {
  quoted = Set.of(recorded.flat_map(link => [link.origin.field, link.target_field]))
  var contents: Contents = Map()
  for entry in nested.entries {
    _ = collect(nested, entry, reading.root, quoted, edit contents)
  }

  contents
}

// Returns the quoted values in a node, at any depth, and notes those of each entry or subentry.
fn collect(
  nested: Dictionary,
  entry: Entry,
  id: NodeId,
  quoted: Set<Quote>,
  edit contents: Contents,
) -> List<Quote> {
  node = entry.best.nodes[id]
  if not nested.layout.slots[node.slot].is_group() {
    return quoting.quotes_of(entry.fields[node.first].value()).filter(quote => quoted.has(quote))
  }

  inside = node.children.flat_map(child => collect(nested, entry, child, quoted, edit contents))
  if headwords.owner_of(nested, entry, node) is some(owner) { contents[owner] = Set.of(inside) }
  inside
}

// The positions of all the references that each recorded origin describes.
fn references_by_origin(
  recorded: [RecordedLink],
  index: Index,
  links: [Link],
  contents: Contents,
) -> Map<Origin, Set<Size>> {
  var positions = Map.of(recorded, link => (link.origin, Set<Size>()))
  headwords_by_owner = index.all.group_by(headword => headword.owner)
  for at, link in links {
    owner = link.mention.owner
    own_headwords = headwords_by_owner.get(owner) else continue
    for headword in own_headwords.flat_map(own => quoting.quotes_of(own.typed)) {
      for text in quoting.quotes_of(link.mention.typed) {
        for field in contents[owner] {
          if edit positions.get(Origin { headword, field, text }) is some(found) { found.add(at) }
        }
      }
    }
  }

  positions
}
