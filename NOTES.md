# Notes

## Open questions about the spec
- **Do all repairs weigh the same?** The spec asks for the fewest, so each counts as one. A lone
  line that would need two missing fields around it is therefore set aside.
- **Is a blank line a source line?** It's taken to be one, so it's listed in the leftovers.

## Rules that must always hold
1. Every line that I typed is in exactly one field or in the leftovers.
2. My spelling and tone marks come out exactly as I typed them.
3. An entry that already fits its profile is never repaired.
4. No other structure for an entry needs fewer repairs than the one I'm given.
5. If another structure is just as good, I'm told.
6. Words that differ only in tone are never treated as one word.
7. My dictionary, profile and spelling table are never overwritten.
