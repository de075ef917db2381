// A step from one book to the next, of which trails and paths are both made.
import ../shop/books { BookId }
import ./links { Link, Links }

pub data Step { from: BookId, key to: BookId, link: Link }

// The step carries the shop's own link between its two books, and so the exact count of readers.
pub spec fn is_supported(step: Step, links: Links) -> Bool {
  links.between(step.from, step.to) == step.link
}

pub fn step_between(links: Links, from: BookId, to: BookId) -> Step? {
  Step { from, to, link: try links.between(from, to) }
}

// Returns the steps from each book to the next. It stops at a link that has lost its support, as
// one can when the bookseller removes a card.
pub fn steps_along(links: Links, books: [BookId]) -> List<Step> {
  claim result.size < books.size or result.is_empty()
  claim every i, step in result {
    step.from == books[i] and step.to == books[i + 1] and is_supported(step, links)
  }

  claim result.size + 1 >= books.size
    or links.between(books[result.size], books[result.size + 1]) is none

  var steps = List<Step>()
  for i in 1..books.size {
    steps.push(step_between(links, books[i - 1], books[i]) else break)
  }

  steps
}
