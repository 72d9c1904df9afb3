// Judges whether two words that get one shared spelling are the same word, or differ in tone.
import ./characters { letter_count, letters_before_tones }
import ./letter_rules { Piece, input_of, output_of }
import ./shared_spelling { Word, text_before_moves }
import ./spelling_table { Table }
import ./tone

// Whether two words are one and the same in the shared spelling.
pub fn are_same(spelling: Table, a: Word, b: Word) -> Bool {
  // Words that differ in tone are never the same, whatever the table does to their letters.
  claim if tone.melody(a.before_moves) != tone.melody(b.before_moves) { not result }
  claim if tone.is_only_difference(a.before_moves, b.before_moves) or merges(spelling, a, b) {
    not result
  }

  claim if a == b { result }

  // Otherwise, the shared spelling decides.
  claim if tone.melody(a.before_moves) == tone.melody(b.before_moves)
      and not tone.is_only_difference(a.before_moves, b.before_moves)
      and not merges(spelling, a, b) {
    result == (a.standard == b.standard)
  }

  a.standard == b.standard
    and tone.melody(a.before_moves) == tone.melody(b.before_moves)
    and not merges(spelling, a, b)
}

// Whether the table gives one spelling to two words by losing a difference in tone.
pub fn merges(spelling: Table, a: Word, b: Word) -> Bool {
  claim if a.standard == b.standard and tone.is_only_difference(a.before_moves, b.before_moves) {
    result
  }

  claim if result {
    a.standard == b.standard and a.before_moves != b.before_moves
  }

  if a.standard != b.standard or a.before_moves == b.before_moves { return false }
  if tone.is_only_difference(a.before_moves, b.before_moves) { return true }

  // The answer mustn't depend on which word comes first.
  if a.before_moves < b.before_moves {
    loses_tone(spelling, a, b)
  } else {
    loses_tone(spelling, b, a)
  }
}

// Words that were typed with the same letters and different tones are never one word, wherever the
// table moves those tones. If it gives them one spelling, that's a merge.
pub proof fn typed_tones_stay_apart(spelling: Table, a: Str, b: Str) {
  claim if Word(spelling, a) returns first and Word(spelling, b) returns second {
    if tone.is_only_difference(text_before_moves(spelling, a), text_before_moves(spelling, b)) {
      not are_same(spelling, first, second)
        and if first.standard == second.standard { merges(spelling, first, second) }
    }
  }
}

// For two words that get one spelling from different letters, whether their tones differed.
fn loses_tone(spelling: Table, a: Word, b: Word) -> Bool {
  // If it's the letter rules alone that give them one spelling, moving accents has no bearing.
  a_before = letter_rules.pieces_before_moves(spelling.letter_rules, a.before_moves)
  b_before = letter_rules.pieces_before_moves(spelling.letter_rules, b.before_moves)
  if output_of(a_before) == output_of(b_before) { return hides_tone(spelling, a_before, b_before) }

  (a_after, b_after) = (a.pieces(spelling), b.pieces(spelling))
  typed_places(a, a_after) != typed_places(b, b_after) or hides_tone(spelling, a_after, b_after)
}

// A point in the shared spelling. `inside` counts typed letters that have no match of their own
// there, as the n of n1g doesn't under ng -> ŋ.
data Place { letters_before: Size, inside: Size = 0 }

// Where each of a word's tones would be in the shared spelling, if it hadn't moved to its vowel.
fn typed_places(word: Word, pieces: [Piece]) -> List<Place> {
  var places = List<Place>(), written = 0  // the place before each typed letter, and then the end
  for piece in pieces {
    (from, to) = (letter_count(piece.from), letter_count(piece.to))
    for inside in 0..from {
      places.push(
        if from == to {
          Place { letters_before: written + inside }
        } else {
          Place { letters_before: written, inside }
        }
      )
    }

    written += to
  }

  places.push(Place { letters_before: written })
  before = letters_before_tones(word.before_moves)
  after = letters_before_tones(word.after_moves())
  shown = letters_before_tones(output_of(pieces))
  List.filled_by(before.size, at => {
    if before[at] == after[at] { Place { letters_before: shown[at] } } else { places[before[at]] }
  })
}

// A point between two pieces of a word: how much of it has been read, and how much written.
data Cut { read: Size, written: Size }

// For two words that get one spelling, whether any part of it comes from a stretch of each that
// differ only in tone. So baá and báa are told apart even in ngbaá and ŋbáa.
fn hides_tone(spelling: Table, a: [Piece], b: [Piece]) -> Bool {
  a_letters = letter_by_letter(spelling, input_of(a))
  b_letters = letter_by_letter(spelling, input_of(b))
  a_cuts = cuts(a).filter(cut => not is_inside_long_sound(a_letters, cut.read))
  b_cuts = cuts(b)
    .filter(cut => not is_inside_long_sound(b_letters, cut.read))
    .group_by(cut => cut.written)

  // The stretches have to be as long as each other, so one word has the same lead at both ends.
  var latest_by_lead = Map<Int, (Cut, Cut)>()
  for a_end in a_cuts {
    for b_end in b_cuts.get(a_end.written) else [] {
      lead = a_end.read - b_end.read
      if latest_by_lead.get(lead) is some((a_start, b_start)) {
        a_stretch = a_letters[a_start.read..a_end.read]
        if tone.is_only_difference(a_stretch, b_letters[b_start.read..b_end.read]) { return true }
      }

      latest_by_lead[lead] = (a_end, b_end)
    }
  }

  false
}

fn cuts(pieces: [Piece]) -> List<Cut> {
  var cut = Cut { read: 0, written: 0 }, found: List<Cut> = [cut]
  for piece in pieces {
    cut = Cut { read: cut.read + piece.from.size, written: cut.written + piece.to.size }
    found.push(cut)
  }

  found
}

// A long sound is compared whole. Otherwise the start of one aáa could be taken for the end of
// another, if the table drops those letters.
fn is_inside_long_sound(word: [Char], at: Size) -> Bool {
  before = word[..at].last_where(c => not tone.is_mark(c))
  before == word[at..].first_where(c => not tone.is_mark(c))
}

// Applies only the rules that turn one letter into another, which leave each tone where it is.
fn letter_by_letter(spelling: Table, text: [Char]) -> List<Char> {
  text.map(c => if shared_spelling.respelled(spelling, [c]) is [letter] { letter } else { c })
}
