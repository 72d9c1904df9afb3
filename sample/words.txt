\_sh v3.0 An invented word list

\lx mbU1
\hm 1
\nc 9/10
\ge dog
\xv mbU1 yE2 a1 kwe2
\xe his dog has come

\lx mbU1
\hm 2
\ge pit
\pl mE2mbU1
\cf ngo2

\lx mbU2
\ge rain
\xv mbU2 a1 lo2
\cf mbU1 1

\lx ngo2
\ge stone
\cf mbU1, ngo1

\lx fo2
\ge chief
\nt also a term of address
\dt 12/Mar/1998
