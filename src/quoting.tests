test "in a quote, neither an accent's encoding nor the amount of white space matters" {
  expect Quote("b\u{e1} ko").means(each("ba\u{301} ko", "ba\u{341}\t ko", " b\u{e1}\u{a0}ko "))
}

test "in a quote, tones, case and whether there's a space all matter" {
  expect not Quote("bá ko").means(each("bà ko", "ba ko", "bá kó", "Bá ko", "báko", "bá"))
}

test "whatever the review shows means what was typed" (typed: Text) {
  expect Quote(shown(typed)).means(typed) and Quote(typed).means(typed)
}

test "a control character that was typed doesn't mean another" {
  expect Quote("a\u{fffd}b").means(each("a\u{1}b", "a\u{b}b", "a\u{200e}b"))
  expect not Quote("a\u{2}b").means(each("a\u{1}b", "a\u{fffd}b"))
}
