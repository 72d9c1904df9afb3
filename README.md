# fieldnest

Many field dictionaries were typed as flat lists, in which each line starts with a marker, such as
`\lx` for a headword or `\ge` for a meaning. A shared database needs nested entries, and every
compiler of such a list had different habits. fieldnest is a command that turns a list into nested
entries, as JSON. Where fields are missing or out of order, it finds the structure that needs the
fewest repairs, and shows any rivals that are as good. It also resolves cross-references, and gives
words in the spelling that the database shares.

## A first example
This dictionary is sample/short.txt. Its plural was typed after its meaning.

    \lx fò
    \ge chief
    \pl bəfò

A *profile* says how the entries were meant to be laid out. This one is sample/short.profile. It
says that a headword may have a plural, and then has one or more senses.

    headword  \lx
    plural?   \pl
    sense+
      meaning  \ge

Build the program with `stet release -o out/fieldnest`, and run it from the project's top folder:

    out/fieldnest sample/short.txt -p sample/short.profile

It writes the entry with its plural in the right place, and notes that repair:

    {
      "entries": [
        {
          "line": 1,
          "fields": {
            "headword": {
              "value": "fò",
              "standard": "fò",
              "line": 1,
              "source": [
                "\\lx fò"
              ]
            },
            "plural": {
              "value": "bəfò",
              "line": 3,
              "source": [
                "\\pl bəfò"
              ]
            },
            "sense": [
              {
                "meaning": {
                  "value": "chief",
                  "line": 2,
                  "source": [
                    "\\ge chief"
                  ]
                }
              }
            ]
          },
          "repairs": [
            {
              "kind": "moved",
              "slot": "plural",
              "line": 3
            }
          ],
          "doubtful": false
        }
      ],
      "references": [],
      "leftovers": []
    }

You can also ask for a *review*, which lists just what needs a person's attention:

    out/fieldnest sample/short.txt -p sample/short.profile --review

It prints this in place of the JSON:

    Repaired entries
      fò (line 1)
        line 3: plural is out of order

## Converting a dictionary
1. Write a [profile](#the-profile) for it. If its spelling isn't the shared one, write a
   [spelling table](#the-spelling-table) too.
2. Read the review. Correct the dictionary where it's wrong, and answer the other doubts in a
   [decisions file](#the-decisions-file).
3. Write the [JSON](#the-json).

sample/ has a longer dictionary, with one of each of those files. These commands take it through the
last two steps:

    out/fieldnest sample/words.txt -p sample/words.profile -s sample/words.spelling --review
    out/fieldnest sample/words.txt -p sample/words.profile -s sample/words.spelling \
      -d sample/words.decisions -o out/words.json

| Option | What it does |
|-|-|
| `-p`, `--profile FILE` | It names the profile, which is required. |
| `-s`, `--spelling FILE` | It names the spelling table. |
| `-d`, `--decisions FILE` | It names your answers to the review. |
| `-o`, `--out FILE` | It writes to that file, and not to standard output. |
| `--review` | It writes the review, and not the JSON. |
| `--rivals N` | It shows up to N rivals of an entry, and not 3. |

All files are UTF-8. A summary goes to standard error. The exit code is 0 even if entries were
repaired, 2 for a bad option or input, and 3 if the output couldn't be written.

It's proved that two words with the same letters and different tone marks are never taken for one.
Every run checks that it has kept each line, and that it hasn't repaired an entry that fits. That the
repairs are the fewest is only tested. [How sure it is](#how-sure-it-is) has the whole account, and
the [known limits](#known-limits) say what can still go wrong.

## The profile
Each line is a field, with its markers and perhaps a role, or a group with its members indented
under it. They're listed in the order that the compiler meant to type them. The first is the
headword, whose marker starts each entry. Lines that begin with `#` are comments.

    headword  \lx
    homonym?  \hm  homonym
    plural?   \pl  vernacular
    class?    \nc \cl
    sense+
      meaning+  \ge
      example*
        text         \xv  vernacular
        translation  \xe
    see*      \cf  reference

A name alone means exactly one, `?` at most one, `*` any number and `+` at least one.

| Role | What it means |
|-|-|
| `vernacular` | The field is also given in the shared spelling. |
| `headword` | The field is given in the shared spelling and can be referred to, as a subentry's can. |
| `homonym` | The field is the number of the headword in the same group. |
| `reference` | The field names one or more headwords, as in `mbʉ́ 2, ŋò`. |

## The spelling table
The table is optional, and says how the compiler's spelling maps to the shared one. A *letter rule*
replaces letters, and a *tone rule* says which tone mark a sign stands for. Write an accent on `◌`, or
a side that's just one character as `U+0301`. Blank lines and comments are as in a profile.

    ng -> ŋ
    E -> ə
    tone 1 -> ◌́
    tone 2 -> U+0300

A table is refused if a rule would add, drop or change a tone mark, or if it would give one spelling
to two of the dictionary's words that differ only in tone.

If the compiler typed each tone after the whole syllable, list the vowels on one line, anywhere in
the table:

    vowels a e i o u E

An accent that comes from a tone rule then moves back to the nearest vowel before it, and the letter
rules apply afterwards. So with the table above, `kEng2` gives `kə̀ŋ`, `kun1tam2` gives `kúntàm` and
`baan1` gives `baán`. The [finer points](#finer-points) say when an accent stays where it is.

## Repairs and rivals
A *reading* is one way to nest an entry. Each of these is one repair: a required field or group is
`missing`, a field or group is `moved` into order, or a field is `set_aside` in the leftovers. Of
the readings with the fewest repairs, the best set the fewest fields aside, and then split the
fewest groups needlessly. If several are still equal, the entry is doubtful: one is chosen and the
others are its rivals.

A field can also be moved back into a group of its own entry that has ended, at any depth. So
`\xv 1`, `\xv 2`, `\xe 1`, `\xe 2` gives two examples, and `\xe 1` is `moved`. That's one repair, and
the field is then no longer missing.

## The decisions file
Answer the review's doubts in a file, and name it with `-d` from then on. It has no line numbers, so
you can go on editing the dictionary. Blank lines and comments are as in a profile.
sample/words.decisions is an example.

**1. Start with the compiler's habits.** If many entries have the same doubt, such as whose note it
is, one line answers them all.

    prefer field sense.note
    prefer repair moved

`prefer field` takes a field's full name, and keeps those of an entry's equally good readings that
have the most fields there. `prefer repair` takes `moved` or `missing`, and keeps those with the most
such repairs. Each applies to what the one before it left, whatever `--rivals` is.

**2. Run the review again, and paste the right reading** of each entry that's still doubtful. If it
shows

        Rival 1
          headword: fo2
          sense
            meaning: chief
          note: a title

then write `reading`, and under it the lines below that title, indented by any amount. Any `!` lines
are ignored.

    reading
          headword: fo2
          sense
            meaning: chief
          note: a title

Each entry that has an equally good reading with just that outline gets it, whatever the preferences
say, and is no longer doubtful.

**3. Link the references that could mean several words.** For a line such as
`line 23: mbU1 could be mbU1 1 (line 3) or mbU1 2 (line 10)`, look those lines up and write

    link
      from: ngo2
      with: stone
      to: mbU1
      with: pit

`from` is a headword of the entry or subentry that makes the reference, and `to` is that one
reference's text. Each `with` is the value of any field inside an entry or subentry, at any depth:
first the referring one, then the target. That has to pick out just one reference, and just one of
the headwords that it could mean. It's then resolved with the basis `decision`, even if another
homograph refers back. Other references come out as they would without it.

**4. Look at `Unused decisions`,** at the end of the review. It lists each reading or link that wasn't
applied anywhere, perhaps because you've edited its entry. The summary counts them, and the exit code
is still 0.

## The JSON
Entries and headwords are identified by their line numbers.
- `entries` each have `line`, `fields`, `repairs` and `doubtful`, and if so `rivals` and
  `more_rivals`. The keys in `fields` are the profile's names, and one that may repeat holds a list.
  A field has its `value`, its `line`, its `source` lines as typed, and perhaps a `standard`
  spelling. An entry that lost any readings to preferences or a recorded reading has
  `"decided": true` after `doubtful`.
- `references` each have `line`, `from`, `text` and `status`. A `resolved` one has a `target` and
  its `basis`, an `ambiguous` one has `candidates`, and one that's `not_found` has `near_misses`.
- `leftovers` each have `line`, `source`, a `reason`, and the `entry` that they were set aside from.
- With `-d`, `unused_decisions` has the line where each unused reading or link begins.

## How sure it is
### Proved
Stet, the language that the program is written in, proves these for every input.

**Tones and spelling**
- A table's letter rules never add, drop, change or reorder a word's tone marks.
- Two fields or words that were typed with the same letters, and with different tones or with their
  tones in different places, are never one word and never get one shared spelling. That holds with or
  without a `vowels` line. The run is only refused for that if two that were typed differently would
  get the same one. Dividing a sentence into words is only tested.
- With a `vowels` line, an accent only moves back to the nearest vowel of its own word, and only if
  that has no tone mark. It passes no hyphen or other tone mark. Every accent that can move does, and
  nothing else is moved, lost or repeated. The proof covers choosing each character's new place.
  Recognizing vowels, hyphens, undeclared signs, ends of words and movable accents, and then putting
  the characters in those places, are only tested. So is where a letter rule writes such an accent.

**References**
- A reference never leads to a headword with other tone marks, or with the same marks in another
  order. If the two have the same letters, the marks were typed in the same places too.
- It never leads to a headword of the entry or subentry that makes it, or to one without the homonym
  number that it gives. A blank field is never a target.
- Before any recorded links apply, it finds every other headword that has its spelling, its tones and
  any number that it gives. If there's one, it's resolved. If there are several, they're all
  candidates, unless just one clearly refers back, and then it's resolved to that one.
- A recorded link can only resolve a reference to a headword that its text could already mean, and
  the basis is then `decision`.

The steps around those are only tested: collecting each entry's headwords and references, dividing a
field into words and numbers, finding what a recorded link describes, and writing the result.

**Lines and files**
- Grouping lines under their markers loses, repeats and changes none of them.
- The output is the only file written. With `-o`, it's only written once the system has said that it
  isn't the dictionary, the profile, the spelling table or the decisions. A file that the shell sends
  the output to, with `>` or `>>`, isn't checked.

**Where the proofs about tones stop**
- They take a tone sign that no `tone` rule declares for a letter, even a digit. So `ban13` and `ban31`
  are proved to stay apart, since the 1 is in different places, but `ban3` and `ban4` are only as
  different as the letter rules leave them.
- Which characters are tone marks, applying the `tone` rules, telling numbers from words, and Unicode
  normalization are only tested.
- So is noticing that two words with different letters, such as `ngbaá` and `ŋbáa`, or `kEng2` and
  `kE2ŋ`, have a tone in different places. Once that's noticed, it's proved that they aren't matched,
  and can't both be given one spelling.

### Checked on every run
If one of these fails, the run stops before it writes anything. The checks themselves are only
tested.
- Every line is in exactly one field of a chosen reading or in the leftovers, unchanged. Splitting
  the file into lines, and writing them all in the JSON, are only tested.
- Each rival that's shown has every field of its entry once, in its tree or set aside. In every
  reading, a field is only in a slot that has its marker and room for it.
- An entry is repaired if, and only if, it doesn't fit its profile, as judged by a small matcher that
  shares no code with the search.
- A reading lists as many repairs as the search counted, so a decision never adds one.

### Only tested
- The chosen reading and its rivals are exactly the best ones, and each repair has the right kind, slot
  and line. They're compared with a model that tries every tree, with unknown markers among the fields,
  and with fields moved back. That covers every entry of up to four fields on one profile, random ones
  of up to seven on random profiles, entries of 9 to 16 fields with up to four mistakes, and entries of
  5 to 12 with up to four required lines typed late, unless they have too many trees for the model.
  Which of several equal readings is chosen is only tested on examples.
- The forecast that speeds up untidy entries never exceeds a reading's repairs, and changes neither
  the readings nor their order. That's tried on random profiles and entries.
- Preferences keep the readings that counting in each of them would, in the same order, and an
  outline finds the first reading that has it, or none. That's tried on random doubtful entries, whose
  values may repeat. A reading that's pasted from the review is applied, with odd text and names, and
  after the lines have shifted.
- Each recorded link settles the reference that a model says, or is unused or refused, and no other
  reference changes. That's tried on the invented dictionaries below.
- Texts that are followed by as many translations each get their own, in random entries with runs of
  up to five, and in one with 30.
- Every reference in a file is written with the right status and targets. They're compared with a
  model, on invented dictionaries with homographs, subentries, variants, lists and varied spellings.
  A part between semicolons leads where it would by itself, on random lists of phrases.
- An entry that fits is accepted, and written in its order with its exact text and no repairs. That's
  tried from the typed file to the output, on random profiles, with wrapped and blank lines, any line
  ending and accents in several encodings.
- Words that differ only in tone stay apart however their other letters were typed, on random tables,
  with a `vowels` line or without, and whichever punctuation sign stands for the tone.
- Accents move to their vowels as a model says, and stay where they were typed without a `vowels`
  line. That's tried on every three of 21 letters and signs before a tone sign, and on random
  sentences of them.
- A `vowels` line changes no letter of a word whose tones follow its syllables, on random tables whose
  rules start at a vowel. Numbers keep their digits, in random sentences.
- Each line that has swallowed a field is listed, and no other, in random files that have lost any of
  their line breaks.
- A rule is refused if it only drops digits or signs that may be tones. That's tried on each such
  sign, and on every rule of up to three characters a side, from a set of four.
- Reading a profile, a spelling table or a decisions file, and the review's wording, are tested on
  examples. So are unused readings, and readings that disagree.

## Known limits
Most of these bring no warning. The examples with a `vowels` line assume `tone 1 -> ◌́` and
`tone 2 -> ◌̀`.
- **A vowel that's left off the `vowels` line sends its tone to the syllable before.** With
  `vowels a o` and `O -> ɔ`, `bakOn1` gives `bákɔn`. Capitals are easy to forget too, and then `An1`
  gives `Ań`.
- **With a `vowels` line, a rule that spells out a tone can miss its words, or catch others.**
  `N1 -> ŋ́` doesn't apply after a vowel, so `baN1` gives `báN`. `an1 -> ã́` also applies to `ba1na2`,
  which gives `bã́à`.
- **A rule can merge words whose tones aren't declared.** `2 -> 1` is accepted, and makes `ba1` and
  `ba2` one word. `E3 -> ə` with `E4 -> ə` does the same to `bE3` and `bE4`. So declare every tone sign
  in a tone rule.
- **Single quotes or a colon hide a word from the check on tones,** since they count as part of it.
  With `aá -> á`, `áa -> á` and the headword `baá`, a sentence that has `“báa”` is refused. One that has
  `‘báa’` or `báa:` is accepted, and both words are spelled `bá`.
- **The fewest repairs can pair a text with the wrong translation, in an entry that isn't doubtful.**
  The review then lists just those repairs, and no decision can choose the right pairs, so you have to
  correct the dictionary. On sample/words.profile, it happens in these cases:
  - Three or more examples each have their translation first. The first text then gets the second
    translation.
  - One sense's text has no translation, and the next sense's has two. The first text then gets one
    of those.
  - Two texts come before their translations, and the profile has been changed to say `translation?`.
    The second text then gets the first translation.
- **Some ambiguous references can't be settled by any link,** and one that tries is reported as unused.
  - A subentry that has its entry's headword can't be the target, since each of its fields is inside
    the entry too.
  - A variant may have the `headword` role and its headword's shared spelling, as in `\lx nga` and
    `\va ŋa` under `ng -> ŋ`. A reference to it is then ambiguous between two lines of one entry, even
    if that entry refers back.
- **Some settings are dropped with no warning.**
  - A table's `# -> ɨ` is a comment. Write `U+0023 -> ɨ`.
  - If `-s` or `-d` is given twice, just the last is read.
  - A `homonym` field in a group that has no headword numbers nothing, so `\cf ba 2` isn't found.

## Speed
With a profile of about 50 lines and one line in twenty misplaced or lost, 2,000 entries take about
a second, and 50,000 (1.3 million lines) take 25 seconds and 2 GB.

An entry that repeats a habit is quick, however many repairs that takes. On the profile of
test/habits.py, which nests five deep, 200 subentries that lack their French or have it first take
half a second. So do 300 texts that are followed by their translations in two languages.

The search is exact, so these remain slow, and more so as the profile nests deeper:
- One long entry with many unrelated mistakes, not counting unknown markers. With one line in twenty
  misplaced or lost, 1,000 lines take 4 to 15 seconds and up to 0.5 GB. On that deeper profile, 300
  lines took 8 seconds, and 1,000 took over a minute and 3 GB.
- Entries whose headword marker isn't the profile's, since they're all read as one. 100 of them take
  half a minute and 1.6 GB.
- Many long runs of late translations in one entry. 20 subentries with 30 each take 3 seconds, and the
  time grows faster than the entry does.
- A shuffled entry of 40 lines, which can take seconds if many required fields share its markers.
- Many optional groups that share a marker. With 13 of them, an entry that has them all backwards takes
  half a minute, and each further group multiplies that.

Decisions add little to that. With 3,000 of them, 30,000 entries of five lines take under 2 seconds,
and 30,000 untidy ones on the first of those profiles take about 15, as they do without. An entry's
readings are never listed to choose among them, so one that has a million takes a tenth of a second or
less.

A `vowels` line makes respelling slower. 50,000 entries of ten long words each take 5 seconds with
one, and 3 without.

## Finer points
You won't need these for most dictionaries. NOTES.md has the remaining rules.

### Markers inside lines
A marker only starts a field as a line's first word. If one of the profile's markers comes later in a
line, before white space or the line's end, it's taken for text. A line break may have been lost there,
as when two files are joined. So the review lists those lines under `Markers inside lines`, each with
its first such marker, and the summary counts them if there are any.

### Moving a field back
Moving a field back into a group that has ended has these limits:
- The profile requires the field there, with no suffix or with `+`, and the group has none. Optional
  fields and whole groups are never moved back.
- The lines of that field stay in typed order: no later group holds one that was typed before it.
- It doesn't reopen that group, and doesn't end or interrupt the group in which it was typed.

### Digits and undeclared tones
A digit from 0 to 9, or one of the signs `` ´ ` ^ ¯ ``, may be a tone that hasn't been declared. So
whatever the dictionary holds, a table is also refused if a rule does nothing but leave some of
those out, as `1 ->` and `a1 -> a` do. `3 -> ɛ`, `o2 -> ɔ` and `- ->` are accepted. Any other
undeclared sign is the responsibility of the table's author.

A word with no letters keeps its digits, unless a letter rule applies to it. So `1982` and `12:45`
stay, but with `3 -> ɛ`, `31` gives `ɛ́`, and with `- ->`, the digits of `1-2` are tones. The limit is
that a tone digit that stands alone, as in `ba 1`, is taken for a number.

### Moving accents to their vowels
Each vowel on the `vowels` line is one character as the compiler typed it, without accents, and may be
written like `U+0259`. It covers that letter with any accents, and case matters. A second `vowels` line
is refused, as is an empty one, and an item that isn't one unaccented character or that is a tone sign
or mark.
- An accent that moves follows any accents that the vowel has. Several in a row move together, in
  order.
- An accent stays if its vowel has a tone already, or if it would have to pass the start of its
  word, a hyphen or another tone. So `m1ba2` gives `ḿbà`, and `ba2n1` gives `bàń`. It does pass an
  apostrophe, or a `?` that the table turns into `ʔ`.
- It also stays if it would have to pass a digit, or one of `` ´ ` ^ ¯ ``, that no rule mentions, since
  that may be a tone. So `ban13` gives `bán3`, and `ban31` gives `ban3́`.
- An accent that was typed as an accent never moves. Nor does a mark that stands alone, such as `↓` or
  `⁵`, even if it comes from a `tone` rule.
- Accents move wherever the shared spelling is used, in sentences and references too.
- Tones are compared where they were typed. So `ba1n` and `bán` are one word, and `ban1` is another,
  which is only a near miss for a reference to them. If moving the tones gives two such words one
  spelling, as `am1ba` and `a1mba` both get `ámba`, the run is refused. To cure that, retype one with
  its accent, as in `aḿba`.
- An accent that moves in between a rule's first two letters doesn't stop that rule. It goes on the
  first letter that the rule writes, after that letter's own accents. So `an -> ã` and `ah -> aʔ` turn
  `ban1 bah1` into `bã́ báʔ`. A rule that spells out the tone, such as `on1 -> ɔ́n`, wins over `on -> õ`.
- An accent does stop a rule if it was typed between the rule's letters, or lands between later ones.
  So `an -> ã` doesn't apply to `ta1n`, nor `aan -> ãː` to `baan1`. Those need rules that spell out the
  tone, such as `aan1 -> ã́ː`.

### References and decisions
In a list of references, a phrase that has a comma needs semicolons around it, as in
`ke; ma, to; fò`.

The values in a decisions file are compared as they were typed, and not in the shared spelling. How
accents are encoded, and the amount of white space, don't matter. A file is refused if it's
malformed, prefers a field that the profile lacks, or has two readings or links that settle the same
thing differently.

## Working on the code
A change has to pass `stet prove --thorough`, and then `stet test --thorough --scripts`.
- src/main.stet is the command, and its function `run` calls each stage in turn.
- src/search/ finds an entry's readings. The top of search.stet says how its modules fit together.
- src/spelling/ reads a table, respells words and keeps their tones apart. Start with
  shared_spelling.stet.
- A module's tests are beside it, and those in src/end_to_end/ run the whole command. The scripts in
  test/ run the built program, mostly on large inputs.
