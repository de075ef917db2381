// What would come of filing a pasted stack.
import text_search
import ../counting/links { Links }
import ../shop/books { Book, BookId }
import ../shop/regulars { Card, gather }
import ../shop/shops { Shop, Stack, unsaved }
import ../shop/soundness { fits }
import ./rolls { Answers, Question }
import ./stack_books { find_books }
import ./stack_cards { cards_to_file }
import ./stack_lines { Fault, Line, read_lines }
import ./stack_readers { find_readers }

pub data Mistake { line: Int, fault: Fault }

pub data Plan { stack: Stack, skipped: Int, new_readers: Int, new_links: Int }

pub type Outlook = unsettled | no_room | ready(Plan)

// It's true of just that text in just that shop.
pub type Preview {
  pub readonly text: Text,
  pub readonly shop: Shop,
  pub readonly mistakes: List<Mistake>,
  pub readonly book_questions: List<Question>,
  pub readonly reader_questions: List<Question>,
  pub readonly outlook: Outlook,
}

pub fn Preview.new(shop: Shop, text: Str, answers: Answers) -> Preview {
  claim result.text == text and result.shop == shop
  claim (result.outlook is :unsettled)
    == (not result.mistakes.is_empty()
      or result.book_questions.any(it => it.reply == :open)
      or result.reader_questions.any(it => it.reply == :open))
  claim if result.outlook is :ready(plan) { fits(plan.stack, shop) }

  lines = read_lines(text)
  readers = find_readers(shop.cards, lines, answers)
  books = find_books(shop, lines, answers)
  var mistakes = List<Mistake>(), written = List<Card>()
  for i, line in lines {
    for fault in line.faults { mistakes.push(Mistake { line: line.number, fault }) }

    if books.ids[i] is some(book) {
      written.push(card_for(line, readers.names[i], book))
    } else if not line.title.is_empty() {
      mistakes.push(Mistake { line: line.number, fault: :no_author })
    }
  }

  is_settled =
    mistakes.is_empty() and not is_asking(books.questions) and not is_asking(readers.questions)
  Preview {
    text,
    shop,
    mistakes,
    book_questions: books.questions,
    reader_questions: readers.questions,
    outlook: if is_settled { rehearse(shop, books.added, written) } else { :unsettled },
  }
}

fn is_asking(questions: [Question]) -> Bool { questions.any(it => it.reply == :open) }

fn card_for(line: Line, reader: Str, book: BookId) -> Card {
  blank = Card { id: unsaved, reader, loved: [], gave_up: [] }
  if line.is_loved { Card { ..blank, loved: [book] } } else { Card { ..blank, gave_up: [book] } }
}

// The figures come from filing the stack in a copy of the shop.
fn rehearse(shop: Shop, added: [Book], written: [Card]) -> Outlook {
  claim result is not :unsettled
  claim if result is :ready(plan) { fits(plan.stack, shop) }

  cards = cards_to_file(shop.cards, written, shop.last_id + added.size)
  stack = Stack { books: added, cards }
  if not shop.has_room_for(stack) { return :no_room }
  var after = copy shop
  if not after.put_stack(shop, stack) { panic("a stack that has no mistakes fits") }
  :ready(Plan {
    stack,
    skipped: gather(written).size - cards.size,
    new_readers: gather(after.cards).size - gather(shop.cards).size,
    new_links: Links(after.cards).count() - Links(shop.cards).count(),
  })
}

// Capitals are ignored, so that a misspelled title comes next to the right one.
pub fn Plan.new_books(self) -> List<Book> {
  @stack.books.sorted_by(it => (text_search.fold(it.title), text_search.fold(it.author)))
}
