# Answers to the review of words.txt.
prefer repair moved

reading
      headword: fo2
      sense
        meaning: chief
      note: also a term of address
      ! line 28: set aside, as the profile doesn't have its marker: \dt 12/Mar/1998

link
  from: ngo2
  with: stone
  to: mbU1
  with: pit
