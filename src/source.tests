fn summary(text: Str) -> List<Text> {
  blocks(numbered_lines(text)).map(block => {
    "{block.line_number()} {block.marker else "-"} [{block.value()}]"
  })
}

test "a marked line takes the lines that it wraps onto" {
  expect summary("\\lx mbʉ́\n\\de a dog\n  that hunts \n\\pl")
    == [`1 \lx [mbʉ́]`, `2 \de [a dog that hunts]`, `4 \pl []`]
}

test "text after a blank line or before any marker belongs to no field" {
  expect summary("Title\n\\lx a\n \nstray\nmore")
    == ["1 - [Title]", `2 \lx [a]`, "3 - []", "4 - [stray]", "5 - [more]"]
}

test "any line ending will do" {
  ending = each("\n", "\r\n", "\r")
  expect summary("\\lx a{ending}\\ge b{ending}") == [`1 \lx [a]`, `2 \ge [b]`]
}

test "a marker may follow white space or a byte order mark, which the line keeps" {
  before = each("  ", "\t", "\u{a0}", "\u{feff}")
  text = "\\lx a\n{before}\\ge\tb "
  expect summary(text) == [`1 \lx [a]`, `2 \ge [b]`]
  expect numbered_lines(text)[1].text == "{before}\\ge\tb "
}

test "a marker may follow a direction mark" {
  expect summary("\\ge a\n\u{200e}\\lx b") == [`1 \ge [a]`, `2 \lx [b]`]
}

test "the Ctrl-Z that ends a DOS file isn't part of its last field" {
  expect summary("\\ge a\r\n\u{1a}")[0] == `1 \ge [a]`
}

fn inner_marker(text: Str) -> Text? { Line { number: 1, text }.inner_marker([`\lx`, `\ge`]) }

test inner_marker {
  `\ge a\lx b \ge c`  => `\lx`
  `\ge\lx b`          => `\lx`
  `\zz a \ge`         => `\ge`
  `a\ge`              => `\ge`
  "\\ge \\lx\u{a0}b"  => `\lx`
  "\u{feff} \\lx a"   => none
  `\ge \lxx \LX \lx,` => none
}

expect summary("").is_empty()
