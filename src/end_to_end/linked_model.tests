// Invents a dictionary whose words are known by their parts, so that what each reference means can
// be worked out without reading any text.
import random
import unicode
import ../generated { pick }

pub const profile_text = """
  headword \\lx
  homonym? \\hm homonym
  variant* \\va headword
  see*     \\cf reference
  sense*
    meaning \\ge
    see*    \\cf reference
  subentry*
    headword \\se headword
    homonym? \\hm homonym
    variant* \\sv headword
    see*     \\cf reference
    sense*
      meaning \\ge
      see*    \\cf reference
  """

pub const table_text = "ng -> ŋ\ntone ' -> ◌́\ntone ` -> ◌̀"

table Letters | spellings: List<Str> {
  nasal       | ["nga", "ŋa"]
  plain       | ["ba"]
}

table Tone | spellings: List<Str> {
  high     | ["\u{301}", "'"]
  low      | ["\u{300}", "`"]
  unmarked | [""]
}

data Word { letters: Letters, tone: Tone, number: Int? }

// `owner` is the line of the entry or subentry that it's in.
data Defined { line: Size, owner: Size, word: Word }

data Reference { line: Size, owner: Size, text: Text, word: Word }

pub type Invented {
  pub readonly lines: List<Text> = [],
  defined: List<Defined> = [],
  references: List<Reference> = [],
}

// What the output says of a reference. `headwords` has its target, candidates or near misses.
pub data Outcome {
  line: Int,
  from: Int,
  text: Text,
  status: Text,
  basis: Text? = none,
  headwords: List<Int>,
}

// Most words are high, so that there are plenty of homographs.
fn random_word(edit rng: random.Rng) -> Word {
  Word {
    letters: pick(edit rng, Letters.all),
    tone: if rng.below(3) > 0 { :high } else { pick(edit rng, Tone.all) },
    number: if rng.below(3) > 0 { none } else { 1 + rng.below(2) },
  }
}

fn Word.typed(self, edit rng: random.Rng) -> Text {
  text = "{pick(edit rng, @letters.spellings)}{pick(edit rng, @tone.spellings)}"
  if rng.below(2) == 0 { text } else { text.replace("a\u{301}", "\u{e1}") }
}

pub fn Invented.new(edit rng: random.Rng) -> Invented {
  var invented = Invented {}
  for _ in 0..=rng.below(6) {
    invented.add_entry(edit rng, `\lx`, `\va`)
    for _ in 0..rng.below(2) { invented.add_entry(edit rng, `\se`, `\sv`) }
  }

  invented
}

fn Invented.add_entry(edit self, edit rng: random.Rng, marker: Str, variant_marker: Str) {
  word = random_word(edit rng)
  @lines.push("{marker} {word.typed(edit rng)}")
  line = @lines.size
  @defined.push(Defined { line, owner: line, word })
  if word.number is some(number) { @lines.push(`\hm ` + "{number}") }
  while rng.below(4) == 0 {
    variant = Word { ..random_word(edit rng), number: word.number }
    @lines.push("{variant_marker} {variant.typed(edit rng)}")
    @defined.push(Defined { line: @lines.size, owner: line, word: variant })
  }

  if rng.below(2) == 0 { @add_references(edit rng, line) }
  for _ in 0..rng.below(3) {
    @lines.push(`\ge meaning ` + "{rng.below(9)}")
    @add_references(edit rng, line)
  }
}

fn Invented.add_references(edit self, edit rng: random.Rng, owner: Size) {
  for _ in 0..rng.below(3) {
    var texts = List<Text>()
    for _ in 0..=rng.below(2) {
      word = random_word(edit rng)
      var text = word.typed(edit rng)
      if word.number is some(number) { text.add("{pick(edit rng, ["", " "])}{number}") }
      @references.push(Reference { line: @lines.size + 1, owner, text, word })
      texts.push(text)
    }

    @lines.push(`\cf ` + texts.join(pick(edit rng, [", ", "; "])))
  }
}

fn Invented.with_letters(self, reference: Reference) -> List<Defined> {
  @defined.filter(other => {
    other.owner != reference.owner and other.word.letters == reference.word.letters
  })
}

fn Invented.meant_by(self, reference: Reference) -> List<Defined> {
  @with_letters(reference)
    .filter(other => other.word.tone == reference.word.tone)
    .filter(other => reference.word.number is none or other.word.number == reference.word.number)
}

fn Invented.refers_back(self, from: Defined, to: Size) -> Bool {
  @references.any(back => {
    back.owner == from.owner and Set.of(@meant_by(back).map(other => other.owner)) == Set.of([to])
  })
}

fn lines_of(words: [Defined]) -> List<Int> { words.map(word => Int(word.line)) }

fn Invented.outcome(self, reference: Reference) -> Outcome {
  meant = @meant_by(reference)
  mutual = meant.filter(other => @refers_back(other, reference.owner))
  resolved = Outcome {
    line: reference.line,
    from: reference.owner,
    text: reference.text,
    status: "resolved",
    basis: if reference.word.number is none { "spelling" } else { "homonym_number" },
    headwords: lines_of(meant),
  }

  if meant.size == 1 { return resolved }
  if mutual.size == 1 {
    return Outcome { ..resolved, basis: "back_reference", headwords: lines_of(mutual) }
  }

  if meant.size > 1 {
    return Outcome { ..resolved, status: "ambiguous", basis: none }
  }

  near = lines_of(@with_letters(reference))
  Outcome { ..resolved, status: "not_found", basis: none, headwords: near }
}

pub fn Invented.outcomes(self) -> List<Outcome> { @references.map(each_one => @outcome(each_one)) }

// The four values of a link in a decisions file.
pub data Decision { from: Text, from_with: Text, to: Text, to_with: Text }

fn Invented.value_at(self, line: Size) -> Text { unicode.nfc(@lines[line - 1][4..]) }

// An entry runs up to the next one, and a subentry up to the next of either.
fn Invented.values_inside(self, owner: Size) -> List<Text> {
  ends = [`\lx`, @lines[owner - 1][..3]]
  count = @lines[owner..].find_where(line => ends.has(line[..3])) else (@lines.size - owner)
  List.filled_by(count + 1, offset => @value_at(owner + offset))
}

// Most describe a real reference, and a headword that has its letters.
pub fn Invented.random_decision(self, edit rng: random.Rng) -> Decision? {
  reference = try rng.choice(@references)
  meant = @meant_by(reference)
  target = try rng.choice(
    if meant.is_empty() or rng.below(4) == 0 { @with_letters(reference) } else { meant }
  )
  from = pick(edit rng, @defined.filter(own => own.owner == reference.owner or rng.below(20) == 0))
  Decision {
    from: @value_at(from.line),
    from_with: pick(edit rng, @values_inside(reference.owner)),
    to: unicode.nfc(reference.text),
    to_with: pick(edit rng, @values_inside(target.owner)),
  }
}

// The position of the reference that it settles, and the line of its target.
pub fn Invented.settled_by(self, decision: Decision) -> (Size, Size)? {
  [at] = List.filled_by(@references.size, at => Size(at)).filter(at => {
    Reference { owner, text, .. } = @references[at]
    unicode.nfc(text) == decision.to
      and @defined.any(own => own.owner == owner and @value_at(own.line) == decision.from)
      and @values_inside(owner).has(decision.from_with)
  }) else return none

  [target] = @meant_by(@references[at])
      .filter(other => @values_inside(other.owner).has(decision.to_with))
    else return none
  (at, target.line)
}
