// What's left of something that was typed, once differences that don't matter are taken out.
import text_search
import unicode

// Returns the text in its composed form, without the characters that can't be seen. Those go first,
// since one can stand between a letter and its mark.
pub fn as_seen(text: Str) -> Text {
  var seen = ""
  for letter in text.chars {
    if not unicode.is_default_ignorable(letter) { seen.push_char(letter) }
  }

  unicode.nfc(seen)
}

// Returns its letters and digits, without their capitals and accents.
pub fn letters_of(text: Str) -> Text {
  var letters = ""
  for letter in text_search.fold(text).chars {
    if unicode.is_word_char(letter) and letter != '_' { letters.push_char(letter) }
  }

  letters
}
