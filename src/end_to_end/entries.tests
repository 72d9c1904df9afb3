// Entries, their repairs and their rivals, and the leftovers, as they're written in the JSON.
import json
import server/scenarios
import ../fixtures { lines }
import ./command { Files }

with scenarios

const plural_profile = lines(`headword \lx|plural? \pl vernacular|sense+| meaning+ \ge`)

test "each kind of leftover is written with its reason, and counted unless it's blank" {
  words = lines(`\_sh list|\lx fò|\pl bəfò|\ge chief,|  elder|\dt 1998|\pl fòfò||loose`)
  files = Files { words: words.replace("\n", "\r\n"), profile: plural_profile }
  expect files.run().stderr.contains("; 4 lines left over;")
  expect json.equals(files.json().json(), """
    \{"entries": [\{
      "line": 2,
      "fields": \{
        "headword": \{"value": "fò", "standard": "fò", "line": 2, "source": ["\\\\lx fò"]},
        "plural": \{"value": "bəfò", "standard": "bəfò", "line": 3, "source": ["\\\\pl bəfò"]},
        "sense": [\{"meaning": [
          \{"value": "chief, elder", "line": 4, "source": ["\\\\ge chief,", "  elder"]}]}]},
      "repairs": [\{"kind": "set_aside", "line": 6}, \{"kind": "set_aside", "line": 7}],
      "doubtful": false}],
    "references": [],
    "leftovers": [
      \{"reason": "before_first_entry", "line": 1, "source": ["\\\\_sh list"]},
      \{"reason": "unknown_marker", "entry": 2, "line": 6, "source": ["\\\\dt 1998"]},
      \{"reason": "no_room", "entry": 2, "line": 7, "source": ["\\\\pl fòfò"]},
      \{"reason": "blank", "line": 8, "source": [""]},
      \{"reason": "no_marker", "line": 9, "source": ["loose"]}]}
    """)
}

test "a rival has its own fields and repairs, and the leftovers are the chosen reading's" {
  words = lines(`\lx fò|\pl bəfò|\pl məfò|\pl fòfò|\ge chief`)
  headword = `{"value": "fò", "standard": "fò", "line": 1, "source": ["\\lx fò"]}`
  sense = `[{"meaning": [{"value": "chief", "line": 5, "source": ["\\ge chief"]}]}]`
  expect json.equals(Files { words, profile: plural_profile }.json("--rivals 1").json(), """
    \{"entries": [\{
      "line": 1,
      "fields": \{
        "headword": {headword},
        "plural": \{"value": "bəfò", "standard": "bəfò", "line": 2, "source": ["\\\\pl bəfò"]},
        "sense": {sense}},
      "repairs": [\{"kind": "set_aside", "line": 3}, \{"kind": "set_aside", "line": 4}],
      "doubtful": true,
      "rivals": [\{
        "fields": \{
          "headword": {headword},
          "plural": \{"value": "məfò", "standard": "məfò", "line": 3, "source": ["\\\\pl məfò"]},
          "sense": {sense}},
        "repairs": [\{"kind": "set_aside", "line": 2}, \{"kind": "set_aside", "line": 4}]}],
      "more_rivals": true}],
    "references": [],
    "leftovers": [
      \{"reason": "no_room", "entry": 1, "line": 3, "source": ["\\\\pl məfò"]},
      \{"reason": "no_room", "entry": 1, "line": 4, "source": ["\\\\pl fòfò"]}]}
    """)
}
