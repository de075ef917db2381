import ./names { name_key, words_of }
import ./titles { loose_keys, title_key }

// All that the page goes by when it compares a name, a title or an author.
fn reading_of(text: Str) -> (Text, Text, List<Text>, List<Text>) {
  (name_key(text), title_key(text), loose_keys(text), words_of(text))
}

fn characters_where(is_wanted: fn(Char) -> Bool) -> List<Char> {
  List.filled_by(0x110000, code => code).filter_map(code => Char.of(code)).filter(is_wanted)
}

test "every character that can be decomposed reads the same in either form" {
  set_time_limit(120s)
  for letter in characters_where(it => unicode.nfd("{it}") != "{it}") {
    text = "The {letter} Jo{letter}"
    expect reading_of(unicode.nfd(text)) == reading_of(text)
    expect reading_of(unicode.nfc(text)) == reading_of(text)
  }
}

test "no character that can't be seen changes a reading, wherever it's put" {
  set_time_limit(120s)
  text = each("The C# Æ.", "A Jo ❤", "김 민", "ごй≠")
  letters = unicode.nfd(text).chars.list().map(it => "{it}")
  for unseen in characters_where(unicode.is_default_ignorable) {
    for at in 0..=letters.size {
      expect reading_of("{letters[..at].join("")}{unseen}{letters[at..].join("")}")
        == reading_of(text)
    }
  }
}

test "a mark that's part of a spelling keeps two names apart, in either form" {
  (name, other) = each(
    ("ごとう", "ことう"),
    ("ぱん", "ばん"),
    ("민수", "미수"),
    ("राम", "रम"),
    ("ज़र", "जर"),
    ("ไม้", "ไม่"),
    ("Зой", "Зои"),
  )
  for written in [unicode.nfc(name), unicode.nfd(name)] {
    expect name_key(written) != name_key(other) and title_key(written) != title_key(other)
  }
}
