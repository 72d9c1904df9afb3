import ./profile
import ./samples

// Either tone on a long vowel ends up on a short one.
const shortening = "aá -> á\náa -> á"

// The message that refuses these lines, if there is one.
fn refusal(
  lines: [Str],
  table_text: Str = shortening,
  profile_text: Str = samples.linked_profile_text,
) -> Text? {
  nested = dictionary.nest(profile.parse(profile_text), source.numbered_lines(lines.join("\n")), 3)
  _ = Respellings(nested, spelling_table.parse(table_text)) catch mistake {
    return "{mistake.line}: {mistake.message}"
  }

  none
}

fn merger(first_line: Int, second_line: Int) -> Text {
  "{second_line}: báa differs only in tone from baá on line {first_line}, "
    + "but the spelling table makes both bá"
}

test "a table that would give two tones one spelling is refused" {
  expect refusal([`\lx báaa`, `\lx baáa`], "aa -> a")
    == "2: baáa differs only in tone from báaa on line 1, but the spelling table makes both báa"
}

test "any two fields that are respelled are compared" {
  first = each(`\lx`, `\se`, `\pl`) + " baá"
  second = each(`\lx`, `\se`, `\pl`) + " báa"
  expect refusal([`\lx a`, first[..], `\lx o`, second[..]]) == merger(2, 4)
}

test "so are the words of a sentence, without their punctuation" {
  sentence = `\pl ` + each("ko báa", "báa, ko", "«báa»", "ko/báa?", "ko\n  báa.")
  expect refusal([`\lx baá`, sentence[..]]) == merger(1, 2)
  expect refusal([`\lx baá báa`]) == merger(1, 1)
  expect refusal([`\lx baá`, `\pl báa.`], shortening + "\n. ->") == merger(1, 2)
}

test "a sign that's part of a word doesn't end it" {
  expect refusal([`\lx baá`, `\pl báa'o báa-ko báa:`]) is none
  expect refusal([`\lx baá`, `\pl báa?`], shortening + each("\n? -> ʔ", "\ntone ? -> ꜜ")) is none
}

test "whole fields are compared too, since a rule can reach from one word into the next" {
  expect refusal([`\lx a.á`, `\lx á.a`], "a.á -> á\ná.a -> á")
    == "2: á.a differs only in tone from a.á on line 1, but the spelling table makes both á"
}

test "a field that only a rival respells is compared" {
  expect refusal([`\lx a`, `\pl baá`, `\pl báa`]) == merger(2, 3)
  profile_text = "w \\lx\nnote? \\nt\nform? \\nt vernacular"
  expect refusal([`\lx baá`, `\nt báa`], shortening, profile_text) == merger(1, 2)
}

test "words that keep their difference, or differ in more than tone, are accepted" {
  expect refusal([`\lx baá`, `\pl báa`], "b -> p") is none
  expect refusal([`\lx baá`, `\pl bá`, `\lx baá`, "\\pl baa\u{301}"]) is none
  expect refusal([`\lx ba1`, `\pl bá`], "tone 1 -> ◌́") is none
  expect refusal([`\lx baá`, `\ge báa`, `\cf báa`]) is none
}
