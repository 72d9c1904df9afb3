# Reviews

## 2027-01-09, of e126abb
One bug was found. The program wasn't changed.

### Bug: with a `vowels` line, words that differ only in a tone digit's place are merged
Use sample/words.profile, and this table. The compiler's 3 is a mid tone, which the shared spelling
doesn't mark. `3 ->` and `tone 3 ->` are both refused, so it has been left undeclared.

    tone 1 -> ◌́
    tone 2 -> ◌̀
    vowels a o

The dictionary has a high-mid word, and a reference to a mid-high one:

    \lx ban13
    \ge roof
    \lx ko2
    \ge pot
    \cf ban31

- **Right answer:** `ban31` doesn't lead to `ban13`, and the two don't get one spelling, or else the
  run is refused. SPEC.md says that words differing only in tone are never merged. README.md says that
  a digit may be a tone that hasn't been declared, and leaves only *other* undeclared signs to the
  table's author. Without the `vowels` line, the reference is `not_found`, with a near miss.
- **What it did:** it resolved `ban31` to `ban13` with the basis `spelling`, and exited with 0. The
  review said "Nothing needs attention."
- The headwords `ba13` and `ba31` both get `bá3`, with no refusal. In a sentence, `ka3m1` and `ka1m3`
  both get `ká3m`, and `ba^1` and `ba1^` both get `bá^`.

NOTES.md does say that a sign is a letter until a `tone` rule declares it. I count this all the same,
since it does the harm for which `1 ->` is refused.

### For the owner to decide
Each of these was seen, and follows from a ticket or from a gap that README.md or NOTES.md names. The
tables have `tone 1 -> ◌́` and `tone 2 -> ◌̀`. None of 1 to 6 gets a warning.

1. **A vowel that's left off the `vowels` line sends its tone to the syllable before.** With
   `vowels a o` and `O -> ɔ`, `bakOn1` gives `bákɔn`, and `\cf bakOn1` resolves to `ba1kOn`. Capitals
   are easy to forget too: a sentence that starts with `An1` gets `Ań`. Should the review list the
   moves that pass a letter that the table turns into a vowel?
2. **Adding a `vowels` line stops the rules for a vowel that's typed as two characters,** wherever it
   has a tone and the second isn't a listed vowel. With `aw -> ɔ`, `o/ -> ø` and `a~ -> ã`, the words
   `baw1 bo/1 ba~1` give `báw bó/ bá~`, where they gave `bɔ́ bǿ bã́`. Each needs one more rule for each
   tone. A rule such as `N1 -> ŋ́` stops applying after a vowel too, so `baN1` gives `báN`.
3. **That extra rule then applies to other words.** With `an -> ã` and README.md's `an1 -> ã́`, both
   `ba1na2` and `ban1a2` give `bã́à`. Without the `vowels` line and that rule, the first is `bánà`.
4. **A tone on a syllabic nasal is lost after a toneless vowel.** `\cf bam1` resolves to `ba1m`. This
   is the open question in NOTES.md.
5. **A rule can still drop an undeclared tone digit if it changes a letter too.** `E3 -> ə` and
   `E4 -> ə` are accepted, and `\cf bE4` then resolves to `bE3`.
6. **A number in a sentence is read as tones.** In its `standard` spelling, `1982` becomes `98`, with
   an accent before it and one on the 8. The `value` and `source` are kept.
7. **Entries whose headword marker isn't the profile's can take minutes and gigabytes,** as when two
   files are joined, since they're all read as one entry. On test/large.py's profile, I put `\lx a` and
   `\ge b` before tidy entries from its `entry(0, 0)`, with `\w` for their `\lx`. 20 of those took 8 s and
   0.5 GB, 50 took 41 s and 2.3 GB, and 100 (2,206 lines) took 134 s and 6 GB. With `\lx` they take
   0.1 s. Should such an entry stop the run, with its line?
8. **Some ambiguous references can't be settled by any link.** The link is reported as unused.
   - A subentry that has its entry's headword, as in `\lx ba`, `\ge hoe`, `\se ba`, `\ge to hoe`, can't
     be the target, since each of its fields is inside the entry too.
   - If a variant has the `headword` role and its headword's shared spelling, as in `\lx nga`,
     `\va ŋa` under `ng -> ŋ`, a reference to it is ambiguous between two lines of one entry. Referring
     back doesn't settle it either.

### What else was tried, with no bug found
- About 180,000 untidy entries on 7,000 random profiles. None panicked, no rival was repeated, and
  `--rivals 1` gave the start of the longer list. Random preferences kept just what counting in the
  listed readings would, and each recorded reading was applied. I didn't write a second search, so
  "fewest repairs" still rests on the project's own model.
- 8,000 random tables with a `vowels` line, on text with odd accents, signs and spaces. Each run gave
  output or a refusal. By hand: 19 odd `vowels` lines, hyphens, apostrophes, clitic signs, long vowels,
  homonym numbers beside tone digits, and back references.
- An output that's an input by a symbolic link, a hard link, /dev/stdin or /dev/stdout. Each was
  refused. `>> words.txt` in the shell isn't noticed, and adds the JSON to the dictionary.
- An empty dictionary, invisible and control characters, an entry of 5,000 tidy lines, 1,000 rivals,
  and 30 texts followed by their translations in two languages.
