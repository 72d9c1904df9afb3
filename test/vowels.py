#!/usr/bin/env python3
"""Runs the built program on large dictionaries whose tones were typed after each syllable."""
import random
import unicodedata

import harness

PROFILE = [r"headword \lx", r"text \xv vernacular", r"see \cf reference"]
SPELLING = ["vowels a E o u", "tone 1 -> ◌́", "tone 2 -> ◌̀", "E -> ə", "ng -> ŋ"]
MARKS = {"1": "\u0301", "2": "\u0300"}

rng = random.Random(1)


def syllable(onset, vowel, coda, tones):
    """As it's typed, and in the shared spelling."""
    marks = "".join(MARKS[tone] for tone in tones)
    standard = onset + vowel.replace("E", "ə") + marks + coda.replace("ng", "ŋ")
    return onset + vowel + coda + tones, standard


def joined(parts, separator=""):
    return tuple(separator.join(side) for side in zip(*parts))


def word():
    choices = ["bkflt", ["a", "aa", "E", "õ", "u"], ["", "n", "ng", "p", "'"], ["1", "2", "12"]]
    return joined([syllable(*map(rng.choice, choices)) for _ in range(rng.randint(1, 3))])


def sentence(size):
    return joined([word() for _ in range(size)], " ")


def check(name, entries):
    """Each entry has a sentence, and refers to the one before it with ŋ for its ng."""
    lines = []
    for at, (headword, text) in enumerate(entries):
        reference = entries[at - 1][0][0].replace("ng", "ŋ")
        lines += ["\\lx " + headword[0], "\\xv " + text[0], "\\cf " + reference]
    nested = harness.nest(name, lines, time_limit=60, profile=PROFILE, spelling=SPELLING)
    assert len(nested["entries"]) == len(nested["references"]) == len(entries), name
    for written, entry in zip(nested["entries"], entries):
        for key, (typed, standard) in zip(["headword", "text"], entry):
            field = written["fields"][key]
            assert field["value"] == typed, name
            assert field["standard"] == unicodedata.normalize("NFC", standard), name
    for at, reference in enumerate(nested["references"]):
        assert reference["target"]["headword"] == entries[at - 1][0][0], name


headwords = dict(word() for _ in range(30000))
check(f"{len(headwords)} entries", [(headword, sentence(6)) for headword in headwords.items()])

long_syllable = syllable("b", "a", "t" * 200000, "12" * 1000)
check("long fields", [(word(), sentence(100000)), (word(), long_syllable)])
