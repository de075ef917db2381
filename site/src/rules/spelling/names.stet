// Decides when two people's names are the same, and when they might be.
import unicode
import ./letters { as_seen, letters_of }

// Returns what's left of a name without its capitals, accents, spaces and punctuation, since
// nobody signs two cards in quite the same way.
pub fn name_key(name: Str) -> Text { letters_of(as_seen(name)) }

// Whether two names might be one person's. Their words have to pair off, in any order, each with
// its equal or its initial.
pub fn are_alike(name: Str, other: Str) -> Bool { pair_off(words_of(name), words_of(other)) }

pub fn pair_off(words: [Text], others: [Text]) -> Bool {
  var unpaired: List<Text> = others

  // Whole words choose first, since an initial can make do with whatever they leave.
  for word in words.sorted_by(it => is_initial(it)) {
    at = unpaired.find(word)
      else unpaired.find_where(it => stands_for(it, word) or stands_for(word, it))
      else return false
    _ = unpaired.remove(at)
  }

  unpaired.is_empty()
}

// Like names have the same outline, so among many names only those that share one need comparing.
pub fn outline_of(words: [Text]) -> List<Text> {
  words
    .map(word => {
      first = word.first_chars(1)
      Text(if is_initial(first) { first } else { word })
    })
    .sorted()
}

pub fn words_of(name: Str) -> List<Text> {
  unicode
    .split_where(as_seen(name), it => it is ',' | '.' | '，' | '．')
    .flat_map(part => unicode.words(part))
    .map(word => word_key(word))
    .filter(key => not key.is_empty())
}

// A lone letter stays one, even if its key has two, as Æ's has.
fn word_key(word: Str) -> Text {
  key = name_key(word)
  is_lone =
    unicode.grapheme_count(unicode.trim_where(word, it => not unicode.is_word_char(it))) == 1
  if is_lone { unicode.first_graphemes(key, 1) } else { key }
}

fn is_initial(word: Str) -> Bool { word.char_count() == 1 and word.chars.all(unicode.is_letter) }

fn stands_for(initial: Str, word: Str) -> Bool { is_initial(initial) and word.starts_with(initial) }

expect name_key("  Zoë  O'Neil-Díaz. ") == name_key("zoe oneil diaz")
expect name_key("Zoe\u{308}") == name_key("Zoë")
expect name_key("Ann B") != name_key("Ann C")
expect name_key("Member 12") != name_key("Member 21")
expect name_key("李明") != name_key("李娜")
expect name_key(" ?_! ") == ""
