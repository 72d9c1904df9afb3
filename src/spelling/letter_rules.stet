// A table's letter rules, and how they divide a text into the pieces that they rewrite.
import ./characters
import ./tone

// Accents move to their vowels in a rule's left side, just as they do in a text. So `on1 -> ɔ́n` is
// for oń before the moves, and for ón after them. The two only differ if the table lists vowels.
pub data LetterRule { before_moves: List<Char>, after_moves: List<Char>, to: List<Char> }

// A stretch of a text, and what the letter rules write for it.
pub data Piece { from: List<Char>, to: List<Char> }

// Pieces that are offered beside the rules at some positions in one text, by position.
pub type LocalPieces = Map<Size, List<Piece>>

pub spec fn keep_tones(rules: [LetterRule]) -> Bool {
  every rule in rules { tone.melody(rule.after_moves) == tone.melody(rule.to) }
}

pub spec fn all_keep_tones(local: LocalPieces) -> Bool {
  every _, pieces in local {
    every piece in pieces { tone.melody(piece.from) == tone.melody(piece.to) }
  }
}

pub spec fn tones_written(pieces: [Piece]) -> [Char] {
  pieces.flat_map(piece => piece.to).filter(c => tone.is_mark(c))
}

// For a text whose tones are still where they were typed.
pub fn pieces_before_moves(rules: [LetterRule], text: [Char]) -> List<Piece> {
  divide(rules, :before_moves, text, Map())
}

// For a text whose accents are on their vowels. These pieces give the shared spelling.
pub fn pieces_after_moves(rules: [LetterRule], text: [Char], local: LocalPieces) -> List<Piece> {
  claim if keep_tones(rules) and all_keep_tones(local) {
    tones_written(result) == tone.melody(text)
  }

  divide(rules, :after_moves, text, local)
}

type Stage = before_moves | after_moves

fn LetterRule.left_side(self, stage: Stage) -> [Char] {
  if stage is :before_moves { @before_moves } else { @after_moves }
}

// Divides a text among the longest rules that match at each point, so that what one produces is
// never rewritten. A character that has no rule is a piece that stays as it is.
inline fn divide(
  rules: [LetterRule],
  stage: Stage,
  text: [Char],
  local: LocalPieces,
) -> List<Piece> {
  spec keeps_tones = stage is :after_moves and keep_tones(rules) and all_keep_tones(local)
  claim if keeps_tones { tones_written(result) == tone.melody(text) }

  var found = List<Piece>(), at = 0
  while at < text.size {
    // The tones written so far are those of the part that has been read.
    invariant if keeps_tones { tones_written(found) == tone.melody(text[..at]) }

    var piece = longest_rule(rules, stage, text[at..])
      else Piece { from: [text[at]], to: [text[at]] }
    if local.get(at) is some(offered) and longest_piece(offered, text[at..]) is some(other) {
      if other.from.size > piece.from.size { piece = other }
    }

    at += piece.from.size
    found.push(piece)
  }

  found
}

// This and `divide` are inline so that the stage isn't tested for each rule, in a large table.
inline fn longest_rule(rules: [LetterRule], stage: Stage, rest: [Char]) -> Piece? {
  claim if result is some(piece) {
    rest.first_items(piece.from.size) == piece.from
      and any rule in rules { rule.left_side(stage) == piece.from and rule.to == piece.to }
  }

  matching = rules.filter(rule => characters.begins_with(rest, rule.left_side(stage)))
  longest = try matching.max_by(rule => rule.left_side(stage).size)
  Piece { from: longest.left_side(stage), to: longest.to }
}

fn longest_piece(offered: [Piece], rest: [Char]) -> Piece? {
  claim if result is some(piece) {
    offered.has(piece) and rest.first_items(piece.from.size) == piece.from
  }

  offered.filter(piece => characters.begins_with(rest, piece.from)).max_by(piece => piece.from.size)
}

pub fn input_of(pieces: [Piece]) -> List<Char> { pieces.flat_map(piece => piece.from) }

pub fn output_of(pieces: [Piece]) -> List<Char> {
  characters.normalized(pieces.flat_map(piece => piece.to))
}

// Whether some rule applies to a text whose tones are where they were typed.
pub fn any_applies(rules: [LetterRule], text: [Char]) -> Bool {
  pieces_before_moves(rules, text).any(piece => {
    rules.any(rule => rule.before_moves == piece.from and rule.to == piece.to)
  })
}

pub fn LetterRule.mentions(self, c: Char) -> Bool { @before_moves.has(c) or @to.has(c) }
