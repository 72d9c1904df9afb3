// Decides which accents move back to their vowels, knowing only what kind each character is.

// What a character of a decomposed text is, to an accent that may move.
pub type Kind =
  | vowel
  | accent      // one that isn't a tone, such as a tilde
  | consonant   // or anything else that's part of a word
  | loose_tone  // an accent that stands for a tone sign
  | barrier     // any other tone, a sign that may be one, a hyphen, or what ends a word

// Some loose tones in a row that move back together, past consonants, to the vowel at a position.
pub data Row { vowel: Size, tones: Size }

// `positions` has the characters' positions, in the order that they're to be written.
pub data Order { positions: List<Size>, moved: List<Row> }

pub fn order(kinds: [Kind]) -> Order {
  claim result.positions.size == kinds.size and has_each_once(result.positions)
  claim passes_only_consonants(kinds, result.positions)
  claim lands_on_toneless_vowels(kinds, result.positions)
  claim moves_all_that_can(kinds, result.positions)

  var positions = List<Size>(), moved = List<Row>()
  while positions.size < kinds.size {
    at = positions.size
    positions.push(at)
    if kinds[at] is not :vowel { continue }

    vowel_end = skip(kinds, at + 1, kind => kind is :accent)
    tones_start = skip(kinds, vowel_end, kind => kind is :consonant | :accent)
    tones_end = skip(kinds, tones_start, kind => kind is :loose_tone)
    tones = run(tones_start, tones_end)
    if vowel_end < tones_start < tones_end { moved.push(Row { vowel: at, tones: tones.size }) }
    positions.append(run(at + 1, vowel_end) + tones + run(vowel_end, tones_start))
  }

  Order { positions, moved }
}

fn run(start: Size, end: Size) -> List<Size> {
  require start <= end
  claim result.size == end - start and every i, position in result { position == start + i }

  List.filled_by(end - start, offset => start + offset)
}

// Where a run of characters ends.
fn skip(kinds: [Kind], from: Size, is_in_run: fn(Kind) -> Bool) -> Size {
  require from <= kinds.size
  claim from <= result <= kinds.size and every at in from..result { is_in_run(kinds[at]) }
  claim result == kinds.size or not is_in_run(kinds[result])

  var end = from
  while end < kinds.size and is_in_run(kinds[end]) { end += 1 }
  end
}

spec fn has_each_once(positions: [Size]) -> Bool {
  every i in 0..positions.size {
    positions[i] < positions.size and every j in 0..i { positions[j] != positions[i] }
  }
}

// Only a loose tone ever overtakes anything, and never a vowel, another tone or a barrier. So it
// can't go beyond the nearest vowel, or leave its word.
spec fn passes_only_consonants(kinds: [Kind], positions: [Size]) -> Bool {
  every j in 0..positions.size {
    every i in 0..j {
      if positions[i] > positions[j] {
        kinds.get(positions[i]) == :loose_tone
          and kinds.get(positions[j]) is some(:consonant | :accent)
      }
    }
  }
}

// What has moved back follows a vowel, with only its accents and the rest of the same row between.
spec fn lands_on_toneless_vowels(kinds: [Kind], positions: [Size]) -> Bool {
  every i in 0..positions.size {
    if positions[i] > i {
      any vowel in 0..i {
        kinds.get(positions[vowel]) == :vowel and every j in vowel + 1..i {
          kinds.get(positions[j]) == :accent
            or (kinds.get(positions[j]) == :loose_tone and positions[j] - j == positions[i] - i)
        }
      }
    }
  }
}

// A row of loose tones after a vowel and its consonants is written before those consonants.
spec fn moves_all_that_can(kinds: [Kind], positions: [Size]) -> Bool {
  every vowel in 0..positions.size {
    every consonants: Int, tones: Int, last: Int {
      if vowel < consonants < tones <= last < kinds.size
          and kinds[vowel] is :vowel
          and (every i in vowel + 1..consonants { kinds[i] is :accent })
          and kinds[consonants] is :consonant
          and (every i in consonants..tones { kinds[i] is :consonant | :accent })
          and (every i in tones..=last { kinds[i] is :loose_tone }) {
        positions.get(consonants + last - tones) == last
      }
    }
  }
}
