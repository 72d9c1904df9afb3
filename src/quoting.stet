// How the review quotes text, and whether a quote in the decisions file means some text.
import printf
import unicode

// The dictionary's text may hold anything, and the review is likely to go to a terminal.
pub fn shown(text: Str) -> Text { printf.replace_control_chars(text.replace("\t", " ")) }

// Text whose accents have one encoding, and whose words have one space between them.
pub data Quote { text: Text }

pub fn Quote.new(text: Str) -> Quote { Quote { text: unicode.nfc(unicode.words(text).join(" ")) } }

// The quotes that mean this text: as it was typed, and as it would be pasted from the review.
pub fn quotes_of(typed: Str) -> List<Quote> {
  if not typed.chars.any(c => c.is_unsafe_to_print()) { return [Quote(typed)] }

  var quotes: List<Quote> = [Quote(typed)]
  quotes.push_unique(Quote(shown(typed)))
  quotes
}

pub fn Quote.means(self, typed: Str) -> Bool { quotes_of(typed).has(self) }
