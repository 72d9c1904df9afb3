#!/usr/bin/env python3
"""Runs the built program on long entries that repeat one habit, on a profile that nests deeply."""
import harness

BODY = [
    r"variant*", r" form \va", r"part+", r" pos \ps", r" noun?", r"  class \nc", r"  plural? \pl",
    r" sense+", r"  number? \sn", r"  english+ \ge", r"  french* \gn", r"  example*",
    r"   source? \rf", r"   text \xv", r"   english \xe", r"   french \xn", r"  see*",
    r"   word \cf", r"   gloss? \ce", r"  note* \nt", r"etymology?", r" etymon \et",
    r" gloss? \eg", r"note* \nt",
]
PROFILE = [r"headword \lx"] + BODY + ["subentry*", r" headword \se"] + [" " + slot for slot in BODY]
TIDY = "va ps nc pl sn ge gn rf xv xe xn cf nt et"


def nest(name, bodies):
    """The first body is the entry's own, and each of the others is a subentry's."""
    markers = ("lx " + " se ".join(bodies)).split()
    words = [f"\\{marker} x" for marker in markers]
    [entry] = harness.nest(name, words, time_limit=20, profile=PROFILE)["entries"]
    return entry


def repairs(reading):
    return [(each["kind"], each["slot"], each["line"]) for each in reading["repairs"]]


def sense(number):
    return "subentry.part.sense" if number else "part.sense"


for size in [12, 200]:
    entry = nest(f"{size} subentries with no French", [TIDY.replace(" xn", "")] * (size + 1))
    assert not entry["doubtful"]
    assert repairs(entry) == [
        ("missing", sense(at) + ".example.french", 9 + 14 * at) for at in range(size + 1)
    ]

for size in [6, 200]:
    body = "va ps nc pl sn gn ge rf xv xn xe cf nt et"
    entry = nest(f"{size} subentries with French first", [body] * (size + 1))

    def with_senses_split(split):
        return [
            repair for at in range(size + 1) for repair in [
                ("missing", sense(at) + ".english", 6 + 15 * at) if at in split
                else ("moved", sense(at) + ".english", 8 + 15 * at),
                ("moved", sense(at) + ".example.english", 12 + 15 * at),
            ]
        ]

    splits = [[], [size], [size - 1], [size - 1, size]]
    assert list(map(repairs, [entry] + entry["rivals"])) == list(map(with_senses_split, splits))
    assert entry["more_rivals"]

for size in [30, 300]:
    body = "va ps nc pl sn ge gn rf xv xe xn cf nt sn ge " + "xv " * size + "xe " * size
    entry = nest(f"{size} texts, and then their translations", [body + "xn " * size + "et", TIDY])
    assert not entry["doubtful"]
    assert repairs(entry) == [
        ("moved", "part.sense.example." + language, first + at)
        for language, first in [("english", 17 + size), ("french", 17 + 2 * size)]
        for at in range(size - 1)
    ]
    examples = entry["fields"]["part"][0]["sense"][1]["example"]
    assert [[field["line"] for field in each.values()] for each in examples] == [
        [17 + at, 17 + size + at, 17 + 2 * size + at] for at in range(size)
    ]

runs = "ps ge " + "xv " * 30 + "xe " * 30 + "xn " * 30
entry = nest("12 subentries with 30 texts each, and then their translations", [runs] * 13)
assert not entry["doubtful"]
assert [kind for kind, _, _ in repairs(entry)] == ["moved"] * 58 * 13
