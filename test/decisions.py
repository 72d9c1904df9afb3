#!/usr/bin/env python3
"""Runs the built program with many decisions, and on entries that have a million equal readings."""
import harness

PROFILE = [
    r"headword \lx", r"sense+", r" meaning+ \ge", r" example*", r"  text \xv vernacular",
    r"  translation \xe", r"  note? \nt", r" note? \nt", r"note? \nt", r"see* \cf reference",
]


def run(name, words, decisions, profile=PROFILE):
    return harness.nest(name, words, time_limit=30, profile=profile, decisions=decisions)


def only_entry(nested):
    [entry] = nested["entries"]
    assert entry["decided"] and not entry["doubtful"] and not entry["repairs"]
    return entry["fields"]


def entry(headword, number):
    return [f"\\lx {headword}", r"\ge thing", f"\\ge meaning {number}", r"\nt a note"]


def reading(headword, number):
    return [
        "reading", f" headword: {headword}", " sense", "  meaning: thing",
        f"  meaning: meaning {number}", " note: a note",
    ]


# Each word has three entries, which all refer to the next word.
words, decisions = [], ["prefer repair moved", "prefer field sense.note"]
for number in range(30000):
    word, other = f"bá{number // 3}", f"bá{(number // 3 + 1) % 10000}"
    words += entry(word, number) + [f"\\cf {other}"]
    if number % 20 == 0:
        decisions += reading(word, number) + [f" see: {other}"]
        decisions += ["link", f" from: {word}", f" with: meaning {number}"]
        decisions += [f" to: {other}", f" with: meaning {number + 3}"]
nested = run("30,000 entries and 3,000 decisions", words, decisions)
assert nested["unused_decisions"] == []
for number, (each, link) in enumerate(zip(nested["entries"], nested["references"])):
    assert each["decided"] and not each["doubtful"]
    assert ("note" in each["fields"]) == (link["status"] == "resolved") == (number % 20 == 0)
    if number % 20 == 0:
        assert link["target"]["line"] == nested["entries"][number + 3]["line"]

words = [line for number in range(30000) for line in entry("bá", number)]
decisions = [line for number in range(0, 30000, 10) for line in reading("bá", number)]
nested = run("30,000 homographs and 3,000 readings", words, decisions)
assert [each["doubtful"] for each in nested["entries"]] == [n % 10 != 0 for n in range(30000)]

# Each note may be the example's or the sense's, and no value tells them apart.
words = [r"\lx a"] + [r"\ge a", r"\xv a", r"\xe a", r"\nt a"] * 20
senses = only_entry(run("a preference", words, ["prefer field sense.note"]))["sense"]
assert ["note" in sense for sense in senses] == [True] * 20

decisions = ["reading", " headword: a"]
for number in range(20):
    decisions += [" sense", "  meaning: a", "  example", "   text: a", "   translation: a"]
    decisions += ["  note: a" if number % 3 else "   note: a"]
senses = only_entry(run("a reading", words, decisions))["sense"]
assert ["note" in sense for sense in senses] == [number % 3 != 0 for number in range(20)]

# Here not even a group tells them apart. There are 1.2 million ways to share out the lines.
profile = [r"headword \lx"] + [f"{name}* \\nt" for name in "abcdef"]
names = sorted("abcdef" * 6 + "cdef")
decisions = ["reading", " headword: a"] + [f" {name}: a" for name in names]
fields = only_entry(run("six lists", [r"\lx a"] + [r"\nt a"] * 40, decisions, profile))
assert [len(fields[name]) for name in "abcdef"] == [6, 6, 7, 7, 7, 7]
