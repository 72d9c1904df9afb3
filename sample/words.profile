# How the compiler of words.txt laid out an entry.
headword  \lx
homonym?  \hm  homonym
plural?   \pl  vernacular
class?    \nc \cl
sense+
  number?   \sn
  meaning+  \ge
  example*
    text         \xv  vernacular
    translation  \xe
  note?     \nt
note?     \nt
see*      \cf  reference
