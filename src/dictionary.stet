// A whole dictionary: its entries with their readings, and the lines that belong to none of them.
import ./audit
import ./decisions { Decisions }
import ./profile { Profile }
import ./reading { NodeId, Reading }
import ./search/finder { Finder }
import ./search/search { Ties }
import ./source { Block, Line }

pub data Entry {
  fields: List<Block>,  // in source order, so the headword is first
  best: Reading,
  rivals: List<Reading>,
  has_more_rivals: Bool,
  is_decided: Bool,              // whether decisions ruled out any of its equal readings
  recorded_at: List<Size> = [],  // the lines of the decisions file that give its reading
}

pub type Dictionary {
  pub readonly layout: Profile,
  pub readonly entries: List<Entry>,
  pub readonly inner_markers: List<InnerMarker>,
  unattached: List<Block>,
}

// A marker that's taken for text, since it doesn't start its line. A line break may have been lost.
pub data InnerMarker { line: Size, marker: Text }

pub table Reason     | explanation: Str {
  blank              | "it's blank"
  no_marker          | "it has no marker"
  before_first_entry | "it comes before the first headword"
  unknown_marker     | "the profile doesn't have its marker"
  no_room            | "there's no room for it where it stands"
}

// `entry_line` is the headword's line, if the block was set aside from an entry.
pub data Leftover { block: Block, reason: Reason, entry_line: Size? = none }

// Keeps at most `max_rivals` rival readings of each entry. Fails if two recorded readings disagree.
pub fn nest(
  layout: Profile,
  lines: [Line],
  max_rivals: u16,
  decided: Decisions = Decisions.without_file(),
) -> Dictionary {
  // Every line is in exactly one field or in the leftovers, as it was typed.
  claim if succeeds { result.held_lines() == lines }

  // So is each line of a rival, and an entry is repaired only if it doesn't fit its profile.
  claim if succeeds { result.entries.all(entry => entry.passes_audit(layout)) }

  // Only recorded readings can make it fail.
  claim if decided.readings.is_empty() { succeeds }

  var records = List<List<Block>>(), unattached = List<Block>()
  for block in source.blocks(lines) {
    if block.marker is some(marker) and layout.starts_entry(marker) { records.push([]) }
    if block.marker is not none and edit records.last() is some(record) {
      record.push(block)
    } else {
      unattached.push(block)
    }
  }

  var finder = Finder(layout)
  entries = records.map(fields => Entry(edit finder, fields, max_rivals, decided))
  if not entries.all(entry => entry.passes_audit(layout)) { panic("an entry was nested wrongly") }

  markers = layout.markers()
  inner_markers = lines.filter_map(line => InnerMarker {
    line: line.number,
    marker: try line.inner_marker(markers),
  })

  nested = Dictionary { layout, entries, inner_markers, unattached }
  if nested.held_lines() != lines { panic("a line was lost or repeated") }
  nested
}

fn markers_of(fields: [Block]) -> List<Text> {
  fields.map(field => field.marker else panic("a field has a marker"))
}

fn Entry.new(edit finder: Finder, fields: [Block], max_rivals: Size, decided: Decisions) -> Entry {
  claim if decided.readings.is_empty() { succeeds }

  var ties = Ties(edit finder, markers_of(fields[1..])), is_decided = false
  if decided.readings.settle(finder.layout(), fields, ties) is some(settled) {
    return Entry {
      fields,
      best: settled.reading,
      rivals: [],
      has_more_rivals: false,
      is_decided: ties.first_readings(finder.layout(), 2).size > 1,
      recorded_at: settled.lines,
    }
  }

  for preference in decided.preferences {
    if ties.prefer(preference) { is_decided = true }
  }

  // One more than the best and its rivals shows whether any are left out.
  readings = ties.first_readings(finder.layout(), max_rivals + 2)
  Entry {
    fields,
    best: readings[0],
    rivals: readings[1..].first_items(max_rivals),
    has_more_rivals: readings.size > max_rivals + 1,
    is_decided,
  }
}

// The chosen reading, and then its rivals.
pub fn Entry.readings(self) -> List<Reading> { [@best] + @rivals }

fn Entry.passes_audit(self, layout: Profile) -> Bool {
  markers = markers_of(@fields)
  is_fitting = audit.fits(layout, markers)
  @readings().all(found => {
    audit.holds_every_field(layout, markers, found) and found.repairs.is_empty() == is_fitting
  })
}

pub fn Entry.line_number(self) -> Size { @fields[0].line_number() }

pub fn Entry.is_doubtful(self) -> Bool { not @rivals.is_empty() or @has_more_rivals }

pub fn Dictionary.reason_set_aside(self, field: Block) -> Reason {
  is_known = field.marker is some(marker) and @layout.knows(marker)
  if is_known { :no_room } else { :unknown_marker }
}

// In source order.
pub fn Dictionary.leftovers(self) -> List<Leftover> {
  var found = @unattached.map(block => Leftover { block, reason: reason_unattached(block) })
  for entry in @entries {
    for repair in entry.best.repairs {
      if repair.change is not :set_aside { continue }
      block = entry.fields[repair.at]
      found.push(Leftover {
        block,
        reason: @reason_set_aside(block),
        entry_line: entry.line_number(),
      })
    }
  }

  found.sort_by(leftover => leftover.block.line_number())
  found
}

fn reason_unattached(block: Block) -> Reason {
  if block.marker is not none { return :before_first_entry }
  if block.lines[0].is_blank() { :blank } else { :no_marker }
}

// The lines that can be found by walking down the entries' trees and through the leftovers.
fn Dictionary.held_lines(self) -> List<Line> {
  var lines = @leftovers().flat_map(leftover => leftover.block.lines)
  for entry in @entries {
    var unvisited: List<NodeId> = [reading.root]
    while unvisited.pop() is some(id) {
      node = entry.best.nodes[id]
      unvisited.extend(node.children)
      if not @layout.slots[node.slot].is_group() { lines.extend(entry.fields[node.first].lines) }
    }
  }

  lines.sort_by(line => line.number)
  lines
}
