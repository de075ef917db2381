// Decides when two titles are the same, and when they might be.
import unicode
import ./letters { as_seen, letters_of }

// Returns what's left of a title without its capitals, accents, spaces and punctuation. A sign
// that's read aloud stays, as in C and C++.
pub fn title_key(title: Str) -> Text {
  seen = as_seen(title)
  var key = letters_of(seen)
  for sign in seen.chars {
    if sign is '+' | '#' | '$' | '£' | '€' | '%' | '=' | '¼'..='¾' { key.push_char(sign) }
  }

  key
}

// The title's key, and its key without a leading article if it has one. Two titles that share one
// of these might be one book's.
pub fn loose_keys(title: Str) -> List<Text> {
  seen = as_seen(title)
  words = unicode.words(seen)
  has_article = words.size > 1 and title_key(words[0]) is "the" | "a" | "an"
  if has_article { [title_key(title), title_key(words[1..].join(" "))] } else { [title_key(title)] }
}
