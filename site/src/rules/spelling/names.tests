test "names are alike whatever their order, capitals, accents and punctuation" {
  (name, other) = each(
    ("Jo Lee", "LEE JO"),
    ("Jo Lee", "Jo L."),
    ("Jo Lee", "J.Lee"),
    ("Jo Lee", "Lee,Jo"),
    ("Jo Lee", " Lee\u{a0}- (Jo) "),
    ("Jo L.", "J. Lee"),
    ("Zoë O'Neil", "ONeil, Zoe"),
    ("Émile Zola", "E\u{301}. Zola"),
    ("Ægir Þórsson", "Æ. Þ."),
    ("Jo Strauß", "STRAUSS, J"),
    ("J. Jo", "J. Jim"),
    ("Member 12", "12, M"),
    ("李 明", "明，李"),
  )

  expect are_alike(name, other) and are_alike(other, name)
  expect outline_of(words_of(name)) == outline_of(words_of(other))
}

test "names aren't alike if a word is left over, or only begins like its partner" {
  (name, other) = each(
    ("Jo Lee", "Jo"),
    ("Jo Lee", "Joe Lee"),
    ("Jo Lee", "Jo A. Lee"),
    ("Jo Lee", "Jim Lee"),
    ("Jo Lee", "Lee-Jo"),
    ("Jo Lee", "J. J."),
    ("Member 12", "Member 1"),
    ("Member A1", "Member Ann"),
  )

  expect not are_alike(name, other) and not are_alike(other, name)
}

const few_words: List<Text> = ["J", "Jo", "Jim", "L", "1", "12"]
const initials: List<(Text, Text)> = [("J", "Jo"), ("J", "Jim")]

// Tries every way to pair the words off, and uses none of the page's rules.
fn can_pair_off(words: [Text], others: [Text]) -> Bool {
  word = words.first() else return others.is_empty()
  for at, other in others {
    is_pair = word == other or initials.has((word, other)) or initials.has((other, word))
    if is_pair and can_pair_off(words[1..], others[..at] + others[at + 1..]) { return true }
  }

  false
}

test "any names of up to three words are alike just when some way pairs them off" {
  var names = List<List<Text>>()
  for first in few_words {
    names.push([first])
    for second in few_words {
      names.push([first, second])
      for third in few_words { names.push([first, second, third]) }
    }
  }

  for name in names {
    for other in names {
      expect are_alike(name.join(" "), other.join(".")) == can_pair_off(name, other)
      if can_pair_off(name, other) { expect outline_of(name) == outline_of(other) }
    }
  }
}
