# Notes

## Rules that must always hold
1. Every line that I typed is in exactly one field or in the leftovers.
2. My spelling and tone marks come out exactly as I typed them.
3. An entry that already fits its profile is never repaired.
4. No structure that the repairs in README.md allow needs fewer than the one I'm given.
5. If another structure is just as good, I'm told, unless my decisions have ruled it out.
6. Words that differ only in tone are never treated as one word, with or without a `vowels` line.
7. My dictionary, profile, spelling table and decisions are never overwritten.
8. A decision only chooses among answers that were already possible. It never adds a repair, or links
   words that differ in tone.
9. Each reading or link that I record is applied only to what it describes, or is reported as unused,
   however the lines have shifted.
10. Without a `vowels` line, no accent moves to a vowel, and none of the rules for moving one has any
    bearing on an answer.
11. An accent only ever moves back to the nearest vowel of its own word.

## Other rules
Lines
- A marker is a line's first word, if that begins with a backslash. Case matters.
- Invisible characters at the start of a line, such as a byte order mark or a direction mark, are
  ignored in every file, and kept in `source`. A rule for one has to name it, as in `U+200B ->`.
- An unmarked line continues the field just above it. After a blank line it's a leftover.
- A blank line is a source line, so it's listed in the leftovers.
- Blank and unmarked leftovers aren't repairs, but a field with an unknown marker is one.
- A field with no text still counts as present, but defines no headword or homonym number.
- Leftovers are searched for markers inside lines too.
- Line endings and a byte order mark at the start of the file aren't kept.

Nesting
- Only a headword starts an entry, and no field ever moves to another entry.
- Every repair weighs the same. So a lone line that would need two missing fields around it is set
  aside.
- A required group that has nothing in it is missing, even if all its members are optional. Marking
  it `?` or `*` allows that.
- A field can be lifted out of the middle of a group, into one around it. Apart from fields that are
  moved back, two groups never interleave.
- A group ends when another starts outside it, or a field of a group around it comes in order.
- For moving back, a field is one line of the profile. So a subentry's meanings and the entry's own
  each stay in typed order, but needn't between them, even if they share a marker.
- A split is needless if the new group's first member would have been in order in the group before.
  So two meanings in a row are one sense, if a sense may have several.
- Among equal readings, the chosen one takes earlier lines at their word, starts groups as late as
  it can, and prefers the innermost group. If it moves a field back, it's to the earliest group
  that's as good.
- Readings that only differ in what they call moved count as one. It blames a field before a whole
  group, and then a later line before an earlier one. So in `\xv`, `\nt`, `\xe`, with a note that's
  the sense's, it's the translation that is moved.
- An entry that fits can still be doubtful, as when a note could be the sense's or the entry's.
- A missing field is reported at the first line of the group that lacks it.

Spelling
- Words are compared in the shared spelling. Case matters, and how an accent is encoded doesn't.
- Tone rules apply first, then their accents move to any `vowels`, and then the longest letter rule
  applies at each point, once. A rule with nothing after its arrow deletes its letters.
- A rule for `e` applies to `é` but not to `ë`. A rule for `ng` doesn't apply to `ńg`, which needs
  its own.
- A tone mark comes after all that its letter became, so `ə -> eu` turns `ə́` into `eú`. A rule can
  put it elsewhere, as `ə́ -> éu` does.
- Tone marks are the usual tone accents, tone letters, step arrows and raised digits (src/spelling/tone.stet).
  Any other sign is a letter until a `tone` rule declares it. Two signs can't share a mark.
- A table can't turn one tone mark into another, or into a letter, so `tone ¹ -> ◌́` and `è -> ɛ` are
  refused.
- A letter rule's left side is judged after the tone rules, so with `tone 1 -> ◌́`, `a12 -> á` is
  refused for dropping the 2.
- If a table would give one spelling to two words that differ only in tone, the run is refused. That
  covers every `headword` and `vernacular` field, in a chosen reading or a rival that's shown, both
  whole and word by word.
- Words whose letters were typed differently still differ only in tone if the table merges a stretch
  of one with a stretch of the other that does. So with `ng -> ŋ`, `aá -> á` and `áa -> á`, `ngbaá`
  and `ŋbáa` are refused. But `baá` and `bá` become one word, as the table asks, and so does the
  first pair under `ngbaá -> ŋbá` and `ŋbáa -> ŋbá`.
- For that, a word ends at a space, or at sentence punctuation that the table doesn't turn into a
  letter or a tone. An apostrophe, a colon or a hyphen is part of the word.
- A number ends where a word does. It has no letters if it has nothing that Unicode calls one, apart
  from tone marks, and no listed vowel. Its tone signs that aren't digits still become marks.

Vowels
- Two words that get one spelling are one word only if their tones were typed after the same sounds.
  So under `ng -> ŋ`, `kEng2` and `kEŋ2` are one word, and `kE2ŋ` and `kEn2g` are two others. A tone
  that was typed inside a rule's letters only matches one outside them if the rule writes as many
  letters as it reads.
- If two words would have one spelling without the `vowels` line too, they're judged as they would be
  then. So `kon1` and `kɔ́n` are one word under `on1 -> ɔ́n`, as the table asks.
- `ban1` and `bań` get different spellings, so they're different words.
- Accents move in a letter rule's left side too. So `on1 -> ɔ́n` still applies to `bon1`, and is for the
  same letters as `ón -> ɔ́n`.
- A rule may spell out just the first of several accents that move together, so `on1 -> ɔ́n` applies to
  `kon12`. The others follow its tone, wherever it writes that.
- An accent that was typed between a rule's letters stops it, even if it then moves in between the first
  two. So `ang -> ãŋ` doesn't apply to `ban1ga2`.
- A rule for more letters wins over one that spells out the tone. So with `on1 -> ɔ́n` and `ong -> oŋ`,
  `kong1` gives `kóŋ`.
- If a rule writes no letter, an accent that moved into it stays on whatever comes before.
- Where a word ends is judged before any accent moves.
- A hyphen is `-`, U+2010 or U+2011, as typed. It stops an accent even if a letter rule drops or
  changes it, but not if it's a tone sign or a listed vowel.
- A rule mentions a sign if it has it on either side, alone or among others. That goes for tone rules
  too.
- If a tone rule's sign is itself an accent on a letter, as in `tone ◌̈ -> ◌̌`, it was typed as an accent
  and doesn't move.
- A vowel may be listed twice, and may be a part of a longer tone sign, where it isn't a vowel.
- `vowels -> x` is a letter rule.

References
- They're resolved for the chosen reading only, and within one dictionary.
- A field that isn't one headword is split at its semicolons. A part that's a headword, with any
  homonym number, is one reference, and the other parts are split at their commas.
- A comma or a semicolon only splits a field before white space or at its end, and not if the table
  turns that sign into a letter or a tone.
- A homonym number may follow a space. It may also be attached, unless the table gives that digit a
  meaning or some headword has digits that aren't tone signs, since it could then be a tone.
- A homonym number only matches a `homonym` field, and is never guessed from the order of entries.
- Several headwords in one group, such as a word and its variants, share its references and its
  homonym number. A reference never leads to any of its own group's headwords.
- A headword that was set aside is never a target, and doesn't make a reference ambiguous.
- If just one of several homographs refers back, it's the target, with the basis `back_reference` so
  that an import can leave it out. A link that I've recorded overrules that.
- A homograph only counts as referring back if its own reference can mean no other entry or subentry.
- A word without tone marks doesn't match one that has them. It's listed as a near miss.

Decisions
- An outline and a link's four lines have to be indented further than their `reading` or `link`.
- `prefer field` is refused for a group's name.
- An outline that's well formed but can't be any entry's is unused, and not refused. That covers one
  with a name that the profile lacks, or with its members in another order than the review's.
- An outline doesn't have the lines that were set aside, so it still applies if those change.
- A reading is used even if its entry has no other, though that entry isn't `decided`. A link is used
  even if its reference could only mean that headword.
- Two readings or links only conflict if both apply, to the same entry or reference. If they agree,
  both are used.
- Case matters in a value, and so does whether there's any white space between two letters.
- The review shows a control character as U+FFFD. So a value matches as it was typed, and also as the
  review shows it.
- A link's `to` includes any homonym number, as it was typed. Its `with` may be a headword, a homonym
  number, a blank field or a field of a subentry inside, but not a line that was set aside.
- If an entry makes the same reference twice, no link can pick out just one of them.

Output
- The shared database takes JSON.
