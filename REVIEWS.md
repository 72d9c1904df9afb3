# Reviews

## 2027-01-09, of e126abb
One bug was found. The program wasn't changed.

### Bug: with a `vowels` line, words that differ only in a tone digit's place are merged
Use sample/words.profile, and this table. The compiler's 3 is a mid tone, which the shared spelling
doesn't mark. `3 ->` and `tone 3 ->` are both refused, so it has been left undeclared.

    tone 1 -> ◌́
    tone 2 -> ◌̀
    vowels a o

The dictionary has a high-mid word, and a reference to a mid-high one:

    \lx ban13
    \ge roof
    \lx ko2
    \ge pot
    \cf ban31

- **Right answer:** `ban31` doesn't lead to `ban13`, and the two don't get one spelling, or else the
  run is refused. SPEC.md says that words differing only in tone are never merged. README.md says that
  a digit may be a tone that hasn't been declared, and leaves only *other* undeclared signs to the
  table's author. Without the `vowels` line, the reference is `not_found`, with a near miss.
- **What it did:** it resolved `ban31` to `ban13` with the basis `spelling`, and exited with 0. The
  review said "Nothing needs attention."
- The headwords `ba13` and `ba31` both get `bá3`, with no refusal. In a sentence, `ka3m1` and `ka1m3`
  both get `ká3m`, and `ba^1` and `ba1^` both get `bá^`.

NOTES.md does say that a sign is a letter until a `tone` rule declares it. I count this all the same,
since it does the harm for which `1 ->` is refused.

### For the owner to decide
Each of these was seen, and follows from a ticket or from a gap that README.md or NOTES.md names. The
tables have `tone 1 -> ◌́` and `tone 2 -> ◌̀`. None of 1 to 6 gets a warning.

1. **A vowel that's left off the `vowels` line sends its tone to the syllable before.** With
   `vowels a o` and `O -> ɔ`, `bakOn1` gives `bákɔn`, and `\cf bakOn1` resolves to `ba1kOn`. Capitals
   are easy to forget too: a sentence that starts with `An1` gets `Ań`. Should the review list the
   moves that pass a letter that the table turns into a vowel?
2. **Adding a `vowels` line stops the rules for a vowel that's typed as two characters,** wherever it
   has a tone and the second isn't a listed vowel. With `aw -> ɔ`, `o/ -> ø` and `a~ -> ã`, the words
   `baw1 bo/1 ba~1` give `báw bó/ bá~`, where they gave `bɔ́ bǿ bã́`. Each needs one more rule for each
   tone. A rule such as `N1 -> ŋ́` stops applying after a vowel too, so `baN1` gives `báN`.
3. **That extra rule then applies to other words.** With `an -> ã` and README.md's `an1 -> ã́`, both
   `ba1na2` and `ban1a2` give `bã́à`. Without the `vowels` line and that rule, the first is `bánà`.
4. **A tone on a syllabic nasal is lost after a toneless vowel.** `\cf bam1` resolves to `ba1m`. This
   is the open question in NOTES.md.
5. **A rule can still drop an undeclared tone digit if it changes a letter too.** `E3 -> ə` and
   `E4 -> ə` are accepted, and `\cf bE4` then resolves to `bE3`.
6. **A number in a sentence is read as tones.** In its `standard` spelling, `1982` becomes `98`, with
   an accent before it and one on the 8. The `value` and `source` are kept.
7. **Entries whose headword marker isn't the profile's can take minutes and gigabytes,** as when two
   files are joined, since they're all read as one entry. On test/large.py's profile, I put `\lx a` and
   `\ge b` before tidy entries from its `entry(0, 0)`, with `\w` for their `\lx`. 20 of those took 8 s and
   0.5 GB, 50 took 41 s and 2.3 GB, and 100 (2,206 lines) took 134 s and 6 GB. With `\lx` they take
   0.1 s. Should such an entry stop the run, with its line?
8. **Some ambiguous references can't be settled by any link.** The link is reported as unused.
   - A subentry that has its entry's headword, as in `\lx ba`, `\ge hoe`, `\se ba`, `\ge to hoe`, can't
     be the target, since each of its fields is inside the entry too.
   - If a variant has the `headword` role and its headword's shared spelling, as in `\lx nga`,
     `\va ŋa` under `ng -> ŋ`, a reference to it is ambiguous between two lines of one entry. Referring
     back doesn't settle it either.

### What else was tried, with no bug found
- About 180,000 untidy entries on 7,000 random profiles. None panicked, no rival was repeated, and
  `--rivals 1` gave the start of the longer list. Random preferences kept just what counting in the
  listed readings would, and each recorded reading was applied. I didn't write a second search, so
  "fewest repairs" still rests on the project's own model.
- 8,000 random tables with a `vowels` line, on text with odd accents, signs and spaces. Each run gave
  output or a refusal. By hand: 19 odd `vowels` lines, hyphens, apostrophes, clitic signs, long vowels,
  homonym numbers beside tone digits, and back references.
- An output that's an input by a symbolic link, a hard link, /dev/stdin or /dev/stdout. Each was
  refused. `>> words.txt` in the shell isn't noticed, and adds the JSON to the dictionary.
- An empty dictionary, invisible and control characters, an entry of 5,000 tidy lines, 1,000 rivals,
  and 30 texts followed by their translations in two languages.

## 2027-01-09, of 0372bda
A second review, of what the first left out. One more bug was found. The program wasn't changed, so
the bug above is still there.

### Bug: one ordinary entry can take minutes and 4 GB on a fuller profile
The profile has 51 lines. It's `headword \lx`, the lines below, and then `subentry*`, with
`headword \se` and the same lines again indented under it.

    variant*
      form \va
    part+
      pos \ps
      noun?
        class \nc
        plural? \pl
      sense+
        number? \sn
        english+ \ge
        french* \gn
        example*
          source? \rf
          text \xv
          english \xe
          french \xn
        see*
          word \cf
          gloss? \ce
        note* \nt
    etymology?
      etymon \et
      gloss? \eg
    note* \nt

Each dictionary is a single entry, with any text after each marker. In the first, every line is in
order, but the examples haven't been translated into French yet:

    body = "va ps nc pl sn ge gn rf xv xe cf nt et".split()
    for marker in ["lx"] + body + (["se"] + body) * 12: print(f"\\{marker} x")

| The entry | Lines | Repairs | Time | Memory |
|-|-|-|-|-|
| That one, with 12 subentries | 182 | 13 | 60 s | 3.8 GB |
| The same with 6 subentries | 98 | 7 | 2 s | 0.2 GB |
| 6 subentries, with French typed first: the body is `va ps nc pl sn gn ge rf xv xn xe cf nt et` | 105 | 14 | 68 s | 4.5 GB |
| `lx va ps nc pl sn ge gn rf xv xe xn cf nt sn ge`, 30 `xv`, 30 `xe`, 30 `xn`, and then `et se va ps nc pl sn ge gn rf xv xe xn cf nt et` | 122 | 58 | 225 s | 4.1 GB |

- **Right answer:** the same output, in seconds. Missing and misplaced fields are what the program is
  for, and a common word may well have a dozen subentries. With its `\xn` lines, the first entry takes
  under 0.1 s. For a profile of this length, README.md gives 17 s and 2 GB for an untidy entry of 1,000
  lines, and half a minute as the worst case found. The ticket on late translations asked for "seconds
  at most" for 30 texts and 30 translations, though in one language.
- **What it did:** it gave the expected repairs, after the times above, each run by itself. It printed
  nothing meanwhile, so in a whole dictionary there's no telling which entry is at fault.

README.md does say that the search slows down with more repairs and deeper nesting. I count this all
the same, since these entries are short and their mistakes are plain. Unlike in 7 above, every marker
is the profile's.

### For the owner to decide
Each of these was seen, on sample/words.profile or a variation of it. 9 to 12 follow from a ticket or
from a rule in README.md or NOTES.md. The numbers go on from the list above.

9. **A text can still get another text's translation, in an entry that isn't doubtful.** The wrong
   pairs need the fewest repairs. So the review lists just those repairs, and no decision can choose
   the right pairs. Each of these follows `\lx a`, `\ge g`:
   - Translations typed first, as in `\xe 1`, `\xv 1`, `\xe 2`, `\xv 2`, `\xe 3`, `\xv 3`. Text 1 gets
     translation 2, and text 2 gets 3. With only two examples, the chosen pairs are right.
   - `\xv 1`, `\xv 2`, `\xe 1`, `\xe 2`, once the profile says `translation?`. Text 2 gets translation 1,
     as it did before the ticket on late translations.
   - `\xv 1`, `\sn 2`, `\ge h`, `\xv 2`, `\xe 2a`, `\xe 2b`. The first sense's text gets `2a`.
10. **A marker in the middle of a line is taken for text, so a whole entry can vanish into another.**
    If two files are joined and the first has no final line break, `\ge dog\lx ko`, `\ge pot` gives the
    entry above a meaning that ends in `\lx ko`, and the meaning `pot`. The review says "Nothing needs
    attention." It says the same for `\ge dog \xv ba ko \xe the dog`. Should it list the values that
    have one of the profile's markers in them?
11. **Single quotes or a colon hide a word from the check on tones.** With `aá -> á`, `áa -> á` and the
    headword `baá`, a sentence with `“báa”` is refused. One with `‘báa’` or `báa:` is accepted, with no
    warning, and both words are spelled `bá`.
12. **A rule can turn one undeclared tone sign into another.** `2 -> 1` is accepted, and `\cf ba2` then
    resolves to `ba1`, with no warning. The same goes for `` ` -> ´ ``. This is akin to 5.
13. **Some settings are dropped with no warning.** A table's `# -> ɨ` is a comment, though README.md
    only mentions comments for the other two files. If `-s` or `-d` is given twice, just the last is
    read. A `homonym` field in a group that has no headword numbers nothing, so `\cf ba 2` isn't found.

### What else was tried, with no bug found
- A second search, written from README.md and NOTES.md after reading the project's model. It builds
  every whole tree and then counts its repairs. It agreed on the fewest repairs, and on the whole set of
  equal readings, for 12,846 entries of up to 10 fields on about 1,700 random profiles. Some were
  shuffled, and some had lines typed late or lost. Another 3,475 had too many trees for it.
- 2,000 entries on test/large.py's profile, with one habit throughout, such as no translations or all
  examples last. Each took under 10 s, apart from fields sorted by kind (15 s) or by the alphabet (37 s).
- `-o` through a missing folder, a linked folder, a dangling link and a trailing slash, onto a private
  file, and past a limit on file size. Also `-` for a file, and a full or closed standard output. No
  input was changed, and a write that failed left the old output whole.
- The sample dictionary twice in one file with its decisions, a second file's header inside an entry,
  homonym numbers beside tone digits, stacked accents in either order, punctuation as a tone, and
  10,000 entries with a table of 500 rules (4 s).
