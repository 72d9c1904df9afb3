// Reads the file in which a person has answered the review's doubts.
import ./profile { Profile }
import ./quoting { Quote }
import ./search { Preference }
import ./settings_file { Statement }

pub type Decisions {
  pub readonly preferences: List<Preference> = [],  // in the file's order
}

pub fn Decisions.empty() -> Decisions { Decisions {} }

pub fn parse(layout: Profile, text: Str) -> Decisions {
  var decisions = Decisions {}
  for (heading, body) in settings_file.sections(text) {
    if heading.words[0] != "prefer" { fail heading.mistake("expected prefer") }

    // Once a preference has applied, those that are left all suit it equally.
    decisions.preferences.push_unique(parse_preference(layout, heading))
    if body.first() is some(first) { fail first.mistake("nothing goes under a preference") }
  }

  decisions
}

fn parse_preference(layout: Profile, statement: Statement) -> Preference {
  match statement.words[1..] {
    ["repair", "moved"] => :moved
    ["repair", "missing"] => :missing
    ["field", name] => :field(field_named(layout, statement, name))
    else => fail statement.mistake(
      "expected prefer field NAME, prefer repair moved or prefer repair missing"
    )
  }
}

fn field_named(layout: Profile, statement: Statement, name: Str) -> profile.SlotId {
  for id, slot in layout.slots {
    if not slot.is_group() and Quote(name).means(layout.full_name(id)) { return id }
  }

  fail statement.mistake("the profile has no field whose full name is {name}")
}
