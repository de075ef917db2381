import ../fixtures { book }
import ../shop/books { Shelf }
import ./stack_lines { read_lines }

fn shop() -> Shop {
  stock = [
    book(1, "Emma", "Jane Austen"),
    book(2, "The Hobbit", "J.R.R. Tolkien"),
    book(3, "Beowulf"),
    book(4, "Ulysses", "James Joyce"),
    book(5, "Ulysses", "Tennyson"),
  ]

  Shop("Test", stock, [])
}

// The stack has semicolons between its lines, and no readers. Its questions get these choices.
fn found(stack: Str, choices: [Int?] = []) -> Books {
  lines = read_lines("Bo|" + stack.replace(";", "\n|"))
  var answers = Answers()
  for i, choice in choices {
    find_books(shop(), lines, answers).questions[i].answer(edit answers, choice)
  }

  find_books(shop(), lines, answers)
}

// A line that has no book gets 0.
fn numbers(stack: Books) -> List<Int> { stack.ids.map(id => Int(id else BookId(0))) }

fn asked(stack: Books) -> List<Text> {
  stack.questions.map(it => "{it.subject.label}: {it.choices.map(c => c.label).join("; ")}")
}

test "a line means the shop's book unless it has another author" {
  stack =
    found("EMMA.;emma|jane austen||crime;Beowulf|Heaney;Beowulf|Tolkien;Ulysses|Tennyson;Emma|?")
  expect numbers(stack) == [1, 1, 3, 3, 5, 1] and stack.added == [] and asked(stack) == []
}

test "a new book is added once, as first spelled, with its first author and its first shelf" {
  stack = found("kim|-;Circe;KIM|Kipling;Kim|||classics;Kim|KIPLING||crime;C++;C")
  expect numbers(stack) == [6, 7, 6, 6, 6, 8, 9] and asked(stack) == []
  expect stack.added == [
    book(6, "kim", "Kipling", shelf: Shelf.classics),
    book(7, "Circe"),
    book(8, "C++"),
    book(9, "C"),
  ]
}

test "a title that's another's, but for its author or its article, is asked about once" {
  expect asked(found("Hobbit;hobbit|Tolkien;An Emma;Kim;A  kim;Ulysses|Homer")) == [
    "Hobbit, by Tolkien: The Hobbit, by J.R.R. Tolkien",
    "An Emma: Emma, by Jane Austen",
    "A  kim: Kim",
    "Ulysses, by Homer: Ulysses, by James Joyce; Ulysses, by Tennyson",
  ]
  expect asked(found("A B C|Ann;ABC|Bo")) == ["ABC, by Bo: A B C, by Ann"]
  expect asked(found("Theory;Ory;A;The;Anemma;A+ Emma;Hobit")) == []
}

test "a line that's answered to mean a new book fills in what that lacks" {
  stack = found("The Road;Road|McCarthy||literary;The Road|||crime", [0])
  expect numbers(stack) == [6, 6, 6]
  expect stack.added == [book(6, "The Road", "McCarthy", shelf: Shelf.literary)]
  expect found("The Road;Road|McCarthy;The Road|Cormac", [0]).added
    == [book(6, "The Road", "Cormac")]
}

test "a line needs an author if the answers leave several books, before it or after" {
  expect numbers(found("Ulysses;|Nobody")) == [0, 0]
  expect numbers(found("Emma;Emma|Mori;Emma")) == [1, 6, 1]
  expect numbers(found("Emma;Emma|Mori;Emma", [0])) == [1, 1, 1]
  expect numbers(found("Emma;Emma|Mori;Emma", [none])) == [0, 6, 0]
  expect numbers(found("Kim;Kim|Ann;Kim|Bo", [none])) == [0, 6, 7]
  expect numbers(found("Hobbit|Tolkien;Hobbit|Ann;Hobbit", [0, none])) == [2, 6, 0]
}
