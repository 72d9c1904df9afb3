// References and their targets, as they're written in the JSON.
import json
import server/scenarios
import ../fixtures { lines }
import ./command { Files }

with scenarios

test "a resolved reference is written with its basis, and may lead to a subentry" {
  files = Files {
    words: lines(`\lx bá|\hm 1|\lx bá|\hm 2|\cf ko|\se bá ndá|\lx ko|\cf bá`)
      + lines(`\lx ke|\cf bá, bá1, bà, bá ndá`),
    profile: lines(`headword \lx|homonym? \hm homonym|see* \cf reference`)
      + lines(`subentry*| headword \se headword`),
  }

  first = `{"line": 1, "headword": "bá", "homonym": "1"}`
  second = `{"line": 3, "headword": "bá", "homonym": "2"}`
  expect json.equals(files.json().at("references").json(), """
    [\{"line": 5, "from": 3, "text": "ko", "status": "resolved", "basis": "spelling",
      "target": \{"line": 7, "headword": "ko"}},
    \{"line": 8, "from": 7, "text": "bá", "status": "resolved", "basis": "back_reference",
      "target": {second}},
    \{"line": 10, "from": 9, "text": "bá", "status": "ambiguous",
      "candidates": [{first}, {second}]},
    \{"line": 10, "from": 9, "text": "bá1", "status": "resolved", "basis": "homonym_number",
      "target": {first}},
    \{"line": 10, "from": 9, "text": "bà", "status": "not_found",
      "near_misses": [{first}, {second}]},
    \{"line": 10, "from": 9, "text": "bá ndá", "status": "resolved", "basis": "spelling",
      "target": \{"line": 6, "headword": "bá ndá"}}]
    """)
}
