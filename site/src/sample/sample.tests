import ../rules/counting/links { Links }
import ../rules/visit/paths { find_paths }

test "the sample has nine duplicate cards and two bestsellers" {
  links = Links(shop.cards)
  expect regulars.gather(shop.cards).size == shop.cards.size - 9
  expect stock.filter(book => links.is_bestseller(book.id)).map(book => book.title)
    == ["The Midnight Library", "Lessons in Chemistry"]
}

test "every book can be reached from The Hobbit, and the gentlest way skips the bestsellers" {
  (links, hobbit) = (Links(shop.cards), id_of("The Hobbit"))
  for book in stock {
    if book.id == hobbit { continue }
    expect find_paths(links, hobbit, book.id, []).last() is some(path)
      and not path.steps.any(step => links.is_bestseller(step.from))
  }
}
