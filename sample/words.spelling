# What the compiler of words.txt typed, and what the database uses.
U -> ʉ
E -> ə
ng -> ŋ
tone 1 -> ◌́
tone 2 -> ◌̀
