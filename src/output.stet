// Writes a nested dictionary as JSON, with the profile's names as keys.
import json { Encoder, Json }
import ./dictionary { Dictionary, Entry, Leftover }
import ./reading { NodeId, Reading, Repair }
import ./source { Block }

data FieldJson is Json { value: Text, line: Size, source: List<Text> }

data RepairJson is Json { kind: Text, slot: Text? = none, line: Size }

data LeftoverJson is Json { reason: Text, entry: Size?, line: Size, source: List<Text> }

pub fn to_json(nested: Dictionary) -> Text {
  var out = Encoder.new()
  out.open_object()
  out.add_name("entries")
  out.open_list()
  for entry in nested.entries { write_entry(edit out, nested, entry) }
  out.close_list()
  write_member(edit out, "leftovers", nested.leftovers().map(left => leftover_json(left)))
  out.close_object()
  json.pretty(out.finish()) + "\n"
}

fn write_value<T: Json>(edit out: Encoder, value: T) {
  out.add_value(value, (written, text) => json.encode_to(written, edit text))
}

fn write_member<T: Json>(edit out: Encoder, name: Str, value: T) {
  out.add_name(name)
  write_value(edit out, value)
}

fn write_entry(edit out: Encoder, nested: Dictionary, entry: Entry) {
  out.open_object()
  write_member(edit out, "line", entry.line_number())
  write_reading(edit out, nested, entry, entry.best)
  write_member(edit out, "doubtful", entry.is_doubtful())
  if entry.is_doubtful() {
    out.add_name("rivals")
    out.open_list()
    for rival in entry.rivals {
      out.open_object()
      write_reading(edit out, nested, entry, rival)
      out.close_object()
    }

    out.close_list()
    write_member(edit out, "more_rivals", entry.has_more_rivals)
  }

  out.close_object()
}

fn write_reading(edit out: Encoder, nested: Dictionary, entry: Entry, found: Reading) {
  out.add_name("fields")
  write_node(edit out, nested, entry, found, reading.root)
  write_member(edit out, "repairs", found.repairs.map(repair => repair_json(nested, entry, repair)))
}

// A group's members are in the profile's order, and a slot that may repeat is always a list.
fn write_node(edit out: Encoder, nested: Dictionary, entry: Entry, found: Reading, id: NodeId) {
  node = found.nodes[id]
  slots = nested.layout.slots
  if not slots[node.slot].is_group() {
    return write_value(edit out, field_json(entry.fields[node.first]))
  }

  out.open_object()
  for slot in slots[node.slot].children {
    members = node.children.filter(child => found.nodes[child].slot == slot)
    if members.is_empty() { continue }

    out.add_name(slots[slot].name)
    if slots[slot].count.repeats { out.open_list() }
    for member in members { write_node(edit out, nested, entry, found, member) }
    if slots[slot].count.repeats { out.close_list() }
  }

  out.close_object()
}

fn source_of(block: Block) -> List<Text> { block.lines.map(line => line.text) }

fn field_json(field: Block) -> FieldJson {
  FieldJson { value: field.value(), line: field.line_number(), source: source_of(field) }
}

fn repair_json(nested: Dictionary, entry: Entry, repair: Repair) -> RepairJson {
  line = entry.fields[repair.at].line_number()
  match repair.change {
    :missing(slot) => RepairJson { kind: "missing", slot: nested.layout.full_name(slot), line }
    :moved(slot) => RepairJson { kind: "moved", slot: nested.layout.full_name(slot), line }
    :set_aside => RepairJson { kind: "set_aside", line }
  }
}

fn leftover_json(left: Leftover) -> LeftoverJson {
  LeftoverJson {
    reason: left.reason.name,
    entry: left.entry_line,
    line: left.block.line_number(),
    source: source_of(left.block),
  }
}
