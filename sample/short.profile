headword  \lx
plural?   \pl
sense+
  meaning  \ge
