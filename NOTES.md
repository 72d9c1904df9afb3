# Notes

## Rules that must always hold
1. Every line that I typed is in exactly one field or in the leftovers.
2. My spelling and tone marks come out exactly as I typed them.
3. An entry that already fits its profile is never repaired.
4. No structure that the repairs in README.md allow needs fewer than the one I'm given.
5. If another structure is just as good, I'm told, unless my decisions have ruled it out.
6. Words that differ only in tone are never treated as one word.
7. My dictionary, profile, spelling table and decisions are never overwritten.
8. A decision only chooses among answers that were already possible, and never adds a repair.
9. Each reading or link that I record is applied only to what it describes, or is reported as unused,
   however the lines have shifted.
10. An accent only moves if the table has a `vowels` line, and only back to the nearest vowel of its
    own word.

## Other rules
These are the ones that neither SPEC.md nor README.md gives.

### Lines
- Any first word that begins with a backslash is a marker.
- Case matters in markers, in words and in a decision's values.
- Invisible characters at the start of a line, such as a direction mark, are ignored in every file, so
  a rule for one has to name it, as in `U+200B ->`. They're kept in `source`, though line endings and a
  byte order mark at the start of the file aren't.
- An unmarked line continues the field just above it. A blank line is a leftover, and so is an unmarked
  line after it. Those aren't repairs, but a field with an unknown marker is one.
- A field with no text still counts as present, but defines no headword or homonym number.
- Leftovers are searched for markers inside lines too.

### Nesting
- No field ever moves to another entry.
- Every repair weighs the same. So a lone line that would need two missing fields around it is set
  aside.
- A required group that has nothing in it is missing, even if all its members are optional. Whatever is
  missing is reported at the first line of the group that lacks it.
- A group ends when another starts outside it, or a field of a group around it comes in order. A field
  can be lifted out of its middle, into a group around it. Apart from fields that are moved back, two
  groups never interleave.
- For moving back, a field is one line of the profile. So a subentry's meanings and the entry's own
  each stay in typed order, but needn't between them, even if they share a marker.
- A split is needless if the new group's first member would have been in order in the group before.
  So two meanings in a row are one sense, if a sense may have several.
- Among equal readings, the chosen one takes earlier lines at their word, starts groups as late as
  it can, and prefers the innermost group. If it moves a field back, it's to the earliest group
  that's as good.
- Readings that only differ in what they call moved count as one. It blames a field before a whole
  group, and then a later line before an earlier one. So in `\xv`, `\nt`, `\xe`, with a note that's
  the sense's, it's the translation that is moved.
- An entry that fits can still be doubtful, as when a note could be the sense's or the entry's.

### Spelling
- Tone marks are the usual tone accents, tone letters, step arrows and raised digits
  (src/spelling/tone.stet). Two tone signs can't share a mark, and a mark can't be a tone rule's sign,
  so `tone ¹ -> ◌́` is refused.
- The longest letter rule applies at each point, once, even over a shorter one that spells out the
  tone. So with `vowels o`, `on1 -> ɔ́n` and `ong -> oŋ`, `kong1` gives `kóŋ`. A rule with nothing after
  its arrow deletes its letters.
- A rule for `e` applies to `é` but not to `ë`. A rule for `ng` doesn't apply to `ńg`, which needs
  its own.
- A tone mark comes after all that its letter became, so `ə -> eu` turns `ə́` into `eú`. A rule can
  put it elsewhere, as `ə́ -> éu` does.
- A letter rule's left side is read as a word is: the tone rules apply to it, and its accents move. So
  with `tone 1 -> ◌́`, `a12 -> á` is refused for dropping the 2, and with `vowels o` too, `on1 -> ɔ́n`
  applies to `bon1` and is for the same letters as `ón -> ɔ́n`.
- A word or a number ends at a space, or at sentence punctuation that the table doesn't turn into a
  letter or a tone. That's judged before any accent moves. An apostrophe or a hyphen is part of it.
- A number has nothing that Unicode calls a letter, apart from tone marks, and no listed vowel. Its tone
  signs that aren't digits still become marks.

### Which words are one word
- Words are compared in the shared spelling, however their accents are encoded. So `ban1` and `bań`
  are different words if the 1 moves.
- The check for words that differ only in tone covers every `headword` and `vernacular` field, in a
  chosen reading or a rival that's shown, both whole and word by word.
- Words whose letters were typed differently still differ only in tone if the table merges a stretch
  of one with a stretch of the other that does. So with `ng -> ŋ`, `aá -> á` and `áa -> á`, `ngbaá`
  and `ŋbáa` are refused. But `baá` and `bá` become one word, as the table asks, and so does the
  first pair under `ngbaá -> ŋbá` and `ŋbáa -> ŋbá`.
- That's the whole test if two words would have one spelling without any accent moving, as `kon1` and
  `kɔ́n` do under `on1 -> ɔ́n`. Otherwise their tones also have to have been typed after the same sounds.
  So under `ng -> ŋ`, `kEng2` and `kEŋ2` are one word, and `kE2ŋ` and `kEn2g` are two others. A tone
  that was typed inside a rule's letters only matches one outside them if the rule writes as many
  letters as it reads.

### Accents that move
- An accent that was typed between a rule's letters stops it even if it then moves in between the first
  two. So `ang -> ãŋ` doesn't apply to `ban1ga2`.
- A rule may spell out just the first of several accents that move together, so `on1 -> ɔ́n` applies to
  `kon12`. The others follow its tone, wherever it writes that.
- If a rule writes no letter, an accent that moved into it stays on whatever comes before.
- A hyphen is `-`, U+2010 or U+2011, as typed. It stops an accent even if a letter rule drops or
  changes it, but not if it's a tone sign or a listed vowel.
- A letter rule or a tone rule mentions a sign if it has it on either side, alone or among others.
- If a tone rule's sign is itself an accent on a letter, as in `tone ◌̈ -> ◌̌`, it was typed as an accent
  and doesn't move.
- A vowel may be listed twice, and may be a part of a longer tone sign, where it isn't a vowel.
- `vowels -> x` is a letter rule.

### References
- They're resolved for the chosen reading only, and within one dictionary. So a headword that was set
  aside is never a target, and doesn't make a reference ambiguous.
- A field that isn't one headword is split at its semicolons. A part that's a headword, with any
  homonym number, is one reference, and the other parts are split at their commas. Either sign only
  splits before white space or at the field's end, and not if the table turns it into a letter or a
  tone.
- A homonym number may follow a space. It may also be attached, unless the table gives that digit a
  meaning or some headword has digits that aren't tone signs, since it could then be a tone. It only
  matches a `homonym` field, and is never guessed from the order of entries.
- Several headwords in one group, such as a word and its variants, share its references and its
  homonym number.
- A homograph only counts as referring back if its own reference can mean no other entry or subentry.
  A target that's chosen so has the basis `back_reference`, so that an import can leave it out.
- A word without tone marks is a near miss for one that has them.

### Decisions
- An outline and a link's four lines have to be indented further than their `reading` or `link`.
- `prefer field` is refused for a group's name.
- An outline that's well formed but can't be any entry's is unused, and not refused. That covers one
  with a name that the profile lacks, or with its members in another order than the review's.
- An outline doesn't have the lines that were set aside, so it still applies if those change.
- A reading is used even if its entry has no other, though that entry isn't `decided`. A link is used
  even if its reference could only mean that headword.
- Two readings or links only conflict if both apply, to the same entry or reference. If they agree,
  both are used.
- In a value, it matters whether there's any white space between two letters. The review shows a
  control character as U+FFFD, so a value matches as it was typed, and also as the review shows it.
- A link's `to` includes any homonym number, as it was typed. Its `with` may be a headword, a homonym
  number, a blank field or a field of a subentry inside, but not a line that was set aside.
- If an entry makes the same reference twice, no link can pick out just one of them.
