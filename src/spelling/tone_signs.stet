// A table's tone rules, which say what a compiler typed for each tone mark.
import ./characters

pub data ToneRule { sign: List<Char>, mark: Char }

// A tone sign in a text and its mark, or any other character, which means itself.
pub data Sign { typed: List<Char>, meaning: Char }

pub fn Sign.plain(c: Char) -> Sign { Sign { typed: [c], meaning: c } }

// Divides a text into signs. At each point, the longest tone sign is taken.
pub fn divide(rules: [ToneRule], typed: [Char]) -> List<Sign> {
  var signs = List<Sign>(), at = 0
  while at < typed.size {
    sign = tone_sign_at(rules, typed[at..]) else Sign.plain(typed[at])
    at += sign.typed.size
    signs.push(sign)
  }

  signs
}

fn tone_sign_at(rules: [ToneRule], rest: [Char]) -> Sign? {
  matching = rules.filter(rule => characters.begins_with(rest, rule.sign))
  longest = try matching.max_by(rule => rule.sign.size)
  Sign { typed: longest.sign, meaning: longest.mark }
}

pub fn as_typed(signs: [Sign]) -> List<Char> { signs.flat_map(sign => sign.typed) }

// The text with a tone mark in place of each tone sign. It has one character for each sign.
pub fn meaning_of(signs: [Sign]) -> List<Char> {
  characters.normalized(signs.map(sign => sign.meaning))
}
