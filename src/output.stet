// Writes a nested dictionary as JSON, with the profile's names as keys.
import json { Encoder, Json }
import ./decisions { Decisions }
import ./dictionary { Dictionary, Entry, Leftover }
import ./headwords { Headword, Index }
import ./profile { Slot }
import ./reading { NodeId, Reading, Repair }
import ./references { Link }
import ./source { Block }
import ./spelling/respellings { Respellings }

data FieldJson is Json { value: Text, standard: Text?, line: Size, source: List<Text> }

data RepairJson is Json { kind: Text, slot: Text? = none, line: Size }

data LeftoverJson is Json { reason: Text, entry: Size?, line: Size, source: List<Text> }

data TargetJson is Json { line: Size, headword: Text, homonym: Text? }

data LinkJson is Json {
  line: Size,
  from: Size,
  text: Text,
  status: Text,
  basis: Text?,
  target: TargetJson?,
  candidates: List<TargetJson>?,
  near_misses: List<TargetJson>?,
}

// What's needed to write any part of an entry.
data Context { nested: read Dictionary, respellings: read Respellings, entry: read Entry }

// Passes the JSON to `add` an item at a time, since it's many times the size of the dictionary.
pub fn write_json<E>(
  nested: Dictionary,
  respellings: Respellings,
  index: Index,
  links: [Link],
  decided: Decisions,
  add: fn([u8]) fails E,
) {
  add("\{\n")
  write_list("entries", nested.entries, add, entry => {
    var out = Encoder.new()
    write_entry(edit out, Context { nested, respellings, entry })
    out.finish()
  })

  add(",\n")
  write_list("references", links, add, link => json.encode(link_json(index, link)))
  add(",\n")
  write_list("leftovers", nested.leftovers(), add, left => json.encode(leftover_json(left)))
  if decided.has_file {
    add(",\n")
    write_list("unused_decisions", decided.unused, add, heading => json.encode(heading.line))
  }

  add("\n}\n")
}

fn write_list<T, E>(name: Str, items: [T], add: fn([u8]) fails E, encode: fn(T) -> Text) {
  add("  {json.quote(name)}: [")
  for at, item in items {
    if at > 0 { add(",") }
    add("\n{json.pretty(encode(item))}".replace("\n", "\n    "))
  }

  add(if items.is_empty() { "]" } else { "\n  ]" })
}

fn write_value<T: Json>(edit out: Encoder, value: T) {
  out.add_value(value, (written, text) => json.encode_to(written, edit text))
}

fn write_member<T: Json>(edit out: Encoder, name: Str, value: T) {
  out.add_name(name)
  write_value(edit out, value)
}

fn write_entry(edit out: Encoder, context: Context) {
  entry = context.entry
  out.open_object()
  write_member(edit out, "line", entry.line_number())
  write_reading(edit out, context, entry.best)
  write_member(edit out, "doubtful", entry.is_doubtful())
  if entry.is_decided { write_member(edit out, "decided", true) }
  if entry.is_doubtful() {
    out.add_name("rivals")
    out.open_list()
    for rival in entry.rivals {
      out.open_object()
      write_reading(edit out, context, rival)
      out.close_object()
    }

    out.close_list()
    write_member(edit out, "more_rivals", entry.has_more_rivals)
  }

  out.close_object()
}

fn write_reading(edit out: Encoder, context: Context, found: Reading) {
  out.add_name("fields")
  write_node(edit out, context, found, reading.root)
  write_member(edit out, "repairs", found.repairs.map(repair => repair_json(context, repair)))
}

// A group's members are in the profile's order, and a slot that may repeat is always a list.
fn write_node(edit out: Encoder, context: Context, found: Reading, id: NodeId) {
  node = found.nodes[id]
  slots = context.nested.layout.slots
  if not slots[node.slot].is_group() {
    return write_value(edit out, field_json(context, slots[node.slot], node.first))
  }

  out.open_object()
  for slot in slots[node.slot].children {
    members = node.children.filter(child => found.nodes[child].slot == slot)
    if members.is_empty() { continue }

    out.add_name(slots[slot].name)
    if slots[slot].count.repeats { out.open_list() }
    for member in members { write_node(edit out, context, found, member) }
    if slots[slot].count.repeats { out.close_list() }
  }

  out.close_object()
}

fn source_of(block: Block) -> List<Text> { block.lines.map(line => line.text) }

fn field_json(context: Context, slot: Slot, at: Size) -> FieldJson {
  field = context.entry.fields[at]
  value = field.value()
  standard = if slot.role.is_respelled { context.respellings.standard(value) } else { none }
  FieldJson { value, standard, line: field.line_number(), source: source_of(field) }
}

fn repair_json(context: Context, repair: Repair) -> RepairJson {
  layout = context.nested.layout
  line = context.entry.fields[repair.at].line_number()
  match repair.change {
    :missing(slot) => RepairJson { kind: "missing", slot: layout.full_name(slot), line }
    :moved(slot) => RepairJson { kind: "moved", slot: layout.full_name(slot), line }
    :set_aside => RepairJson { kind: "set_aside", line }
  }
}

fn target_json(target: Headword) -> TargetJson {
  TargetJson { line: target.line, headword: target.typed, homonym: target.homonym }
}

fn link_json(index: Index, link: Link) -> LinkJson {
  status = link.status()
  targets = link.targets.map(target => target_json(target))
  near_misses = link.near_misses(index).map(near => target_json(near))
  LinkJson {
    line: link.mention.line,
    from: link.mention.owner,
    text: link.mention.typed,
    status: status.name,
    basis: if status is :resolved { link.basis.name } else { none },
    target: if status is :resolved { targets[0] } else { none },
    candidates: if status is :ambiguous { targets } else { none },
    near_misses: if status is :not_found { near_misses } else { none },
  }
}

fn leftover_json(left: Leftover) -> LeftoverJson {
  LeftoverJson {
    reason: left.reason.name,
    entry: left.entry_line,
    line: left.block.line_number(),
    source: source_of(left.block),
  }
}
