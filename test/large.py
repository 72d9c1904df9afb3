#!/usr/bin/env python3
"""Runs the built program on large, untidy dictionaries, and checks that it keeps every line."""
import random

import harness


def sense(indent):
    slots = [
        r"sense+", r" number? \sn", r" part? \ps", r" english+ \ge", r" french* \gn",
        r" definition? \de", r" french_definition? \dn", r" example*", r"  text \xv vernacular",
        r"  english \xe", r"  french? \xn", r"  note? \nt", r" usage? \ue", r" species? \sc",
        r" domain? \sd", r" see* \cf reference", r" note? \nt",
    ]
    return [indent + slot for slot in slots]


def forms(indent):
    slots = [r"homonym? \hm homonym", r"sound? \ph", r"plural? \pl vernacular", r"class? \nc"]
    return [indent + slot for slot in slots]


# Subentries share most of their markers with entries, as in MDF, which is the search's hard case.
PROFILE = (
    [r"headword \lx"] + forms("") + sense("")
    + ["subentry*", r" headword \se headword"] + forms(" ") + sense(" ")
    + [r"note? \nt", r"date? \dt"]
)

rng = random.Random(1)


def word():
    return "".join(
        rng.choice(["mb", "ng", "k", "f", "l", "ts"]) + rng.choice("aeiouəʉɔ")
        + rng.choice(["", "\u0301", "\u0300"])
        for _ in range(rng.randint(1, 3))
    )


def some(markers):
    return [marker for marker in markers.split() if rng.random() < 0.5]


def body(senses):
    markers = some("hm ph pl nc")
    for _ in range(senses):
        markers += some("sn ps") + ["ge"] + some("gn de dn")
        for _ in range(rng.randint(0, 2)):
            markers += ["xv", "xe"] + some("xn")
        markers += some("ue sc sd cf nt")
    return markers


def entry(subentries, mistake_rate):
    markers = body(rng.randint(1, 3))
    for _ in range(subentries):
        markers += ["se"] + body(1)
    markers += some("dt")
    for _ in range(sum(rng.random() < mistake_rate for _ in markers)):
        if markers:
            marker = markers.pop(rng.randrange(len(markers)))
            if rng.random() < 0.7:
                markers.insert(rng.randint(0, len(markers)), marker)
    return [f"\\{marker} {word()}" for marker in ["lx"] + markers] + [""]


def with_unknown_markers(lines):
    return [each for line in lines[:-1] for each in (line, "\\zz a")] + [""]


def source_lines(node):
    if isinstance(node, list):
        return [line for item in node for line in source_lines(item)]
    if "source" in node:
        return list(enumerate(node["source"], node["line"]))
    return source_lines(list(node.values()))


def lines_of_reading(reading, lines):
    aside = [repair["line"] for repair in reading["repairs"] if repair["kind"] == "set_aside"]
    return sorted(source_lines(reading["fields"]) + [(line, lines[line - 1]) for line in aside])


def check(name, entries, time_limit=None):
    lines = [line for each in entries for line in each]
    nested = harness.nest(name, lines, time_limit, profile=PROFILE)
    kept = source_lines([each["fields"] for each in nested["entries"]] + nested["leftovers"])
    assert sorted(kept) == list(enumerate(lines, 1)), name
    for each in nested["entries"]:
        for rival in each.get("rivals", []):
            assert lines_of_reading(rival, lines) == lines_of_reading(each, lines), name
    return nested["entries"]


tidy = check("tidy", [entry(rng.randint(0, 1), 0) for _ in range(2000)])
assert not any(each["repairs"] for each in tidy)
check("untidy", [entry(rng.randint(0, 1), 0.05) for _ in range(2000)], time_limit=30)
check("scrambled", [entry(1, 1) for _ in range(5)], time_limit=30)
check("one long entry", [entry(20, 0.05)], time_limit=30)

# This takes about a second, like the tidy one, since there's only one thing to do with those lines.
check("unknown markers", [with_unknown_markers(entry(1, 0)) for _ in range(4000)], time_limit=30)

# These take a fraction of a second, though any of the examples could be a subentry's.
for markers in [("xv", "xe"), ("xe", "xv")]:
    late = [f"\\{marker} {number}" for marker in markers for number in range(30)]
    lines = [r"\lx a", r"\ge b"] + late
    [nested] = check(f"30 of {markers[0]} and then 30 of {markers[1]}", [lines], time_limit=10)
    [only_sense] = nested["fields"]["sense"]
    pairs = [(each["text"]["value"], each["english"]["value"]) for each in only_sense["example"]]
    assert pairs == [(str(number), str(number)) for number in range(30)]
    assert not nested["doubtful"]
    assert {repair["kind"] for repair in nested["repairs"]} == {"moved"}
    assert len(nested["repairs"]) == (29 if markers[0] == "xv" else 30)
