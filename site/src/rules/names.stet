// Decides when two things that were typed are the same name.
import text_search
import unicode

// Returns what's left of a name without its capitals, accents, spaces and punctuation, since
// nobody signs two cards in quite the same way.
pub fn name_key(name: Str) -> Text {
  var key = ""
  for letter in text_search.fold(name).chars {
    if unicode.is_word_char(letter) and letter != '_' { key.push_char(letter) }
  }

  key
}

// The same for a title, where a sign that's read aloud counts too, as in C and C++.
pub fn title_key(title: Str) -> Text {
  var key = name_key(title)
  for sign in title.chars {
    if sign is '+' | '#' | '$' | '£' | '€' | '%' | '=' | '¼'..='¾' { key.push_char(sign) }
  }

  key
}

expect name_key("  Zoë  O'Neil-Díaz. ") == name_key("zoe oneil diaz")
expect name_key("Zoe\u{308}") == name_key("Zoë")
expect name_key("Ann B") != name_key("Ann C")
expect name_key("Member 12") != name_key("Member 21")
expect name_key("李明") != name_key("李娜")
expect name_key(" ?_! ") == ""
