// Stacks that are made at random from a few names and titles, which are easy to mix up. A
// bookseller answers at random, and what's filed is compared with entering it by hand.
import random { Rng }
import ../fixtures { book, card }
import ../shop/books { Book, BookId }
import ../shop/regulars { Card }
import ../shop/shops { Shop, unsaved }
import ../spelling/names { are_alike, name_key }
import ../spelling/titles { title_key }
import ./rolls { Answers, NameId, Question }
import ./stack_books { find_books }
import ./stack_lines { read_lines }
import ./stacks { Plan, Preview }

const some_names: List<Text> = [
  "Jo Lee", "JoLee", "Lee, Jo", "J. Lee", "Jim Lee", "Bo", "bo", "Cy", "Di",
]

const some_titles: List<Text> = ["Kim", "KIM", "The Kim", "A Kim", "Emma", "An Emma", "Dune", "She"]
const some_authors: List<Text> = ["", "", "Ann", "ann", "Bea"]

fn any_of(edit rng: Rng, choices: [Text]) -> Text { choices[rng.below(choices.size)] }

fn any_shop(edit rng: Rng) -> Shop {
  var shop = Shop("Shop", [], [])
  for _ in 0..rng.below(5) {
    _ = shop.put_book(book(unsaved, any_of(edit rng, some_titles), any_of(edit rng, some_authors)))
  }

  for _ in 0..rng.below(6) {
    written = card(any_of(edit rng, some_names), [rng.below(4), rng.below(4)], [rng.below(6)])
    _ = shop.put_card(written, ruled_out: some_names)
  }

  shop
}

fn any_stack(edit rng: Rng) -> Text {
  var text = ""
  for _ in 0..1 + rng.below(14) {
    cells = [
      any_of(edit rng, some_names),
      any_of(edit rng, some_titles),
      any_of(edit rng, some_authors),
      any_of(edit rng, ["", "", "gave up"]),
    ]

    text.add("{cells.join("|")}\n")
  }

  text
}

fn questions_in(preview: Preview) -> List<Question> {
  preview.book_questions + preview.reader_questions
}

data Pasting { shop: Shop, text: Text, answers: Answers, preview: Preview, plan: Plan, after: Shop }

// The questions are answered in any order. A stack that's left with a mistake is thrown away.
fn any_pasting(seed: Int) -> Pasting {
  var rng = random.new(seed)
  loop {
    (shop, text) = (any_shop(edit rng), any_stack(edit rng))
    var answers = Answers(), preview = Preview(shop, text, Map())
    while rng.choice(questions_in(preview).filter(it => it.reply == :open)) is some(question) {
      choice = rng.below(question.choices.size + 1)
      question.answer(edit answers, if choice < question.choices.size { choice } else { none })
      preview = Preview(shop, text, answers)
    }

    :ready(plan) = preview.outlook else continue
    var after = copy shop
    expect after.put_stack(shop, plan.stack)
    return Pasting { shop, text, answers, preview, plan, after }
  }
}

const seeds = 1500

test "a stack does what entering its books and cards by hand would, with the same answers" {
  for seed in 0..seeds {
    it = any_pasting(seed)
    var by_hand = copy it.shop
    for added in it.plan.stack.books {
      expect by_hand.put_book(Book { ..added, id: BookId(unsaved) }) is not none
    }

    for filed in it.plan.stack.cards {
      others = it.preview.reader_questions
        .filter(q => q.reply == :different and q.subject.label == filed.reader)
        .flat_map(q => q.choices.map(choice => choice.id))
      ruled_out =
        by_hand.cards.map(c => c.reader).filter(name => others.has(:reader(name_key(name))))
      expect by_hand.put_card(Card { ..filed, id: unsaved }, ruled_out: ruled_out)
    }

    expect by_hand == it.after
  }
}

fn readers_in(shop: Shop) -> Set<Text> { Set.of(shop.cards.map(it => name_key(it.reader))) }

fn fans(shop: Shop, id: BookId) -> Set<Text> {
  Set.of(shop.cards.filter(it => it.loved.has(id)).map(it => name_key(it.reader)))
}

fn links_in(shop: Shop) -> Int {
  shop.books.sum(a => {
    shop.books.count(b => a.id < b.id and fans(shop, a.id).intersection(fans(shop, b.id)).size >= 3)
  })
}

// The id that the answers lead to from this one.
fn answered(questions: [Question], id: NameId) -> NameId {
  question = questions.first_where(it => it.subject.id == id) else return id
  if question.reply is :chosen(at) { question.choices[at].id } else { id }
}

test "the preview's figures are true, and every line is on its reader's cards" {
  var new_links = 0, skipped = 0
  for seed in 0..seeds {
    it = any_pasting(seed)
    expect it.plan.new_readers == readers_in(it.after).size - readers_in(it.shop).size
    expect it.plan.new_links == links_in(it.after) - links_in(it.shop)

    var readers = Set<NameId>()
    for line in read_lines(it.text) {
      reader = answered(it.preview.reader_questions, :reader(name_key(line.reader)))
      readers.add(reader)
      theirs = it.after.cards.filter(c => reader == :reader(name_key(c.reader)))
      listed = theirs.flat_map(c => if line.is_loved { c.loved } else { c.loved + c.gave_up })
      expect it.after.books.any(
        b => listed.has(b.id) and could_mean(line.title, line.author, b, it.preview)
      )
    }

    expect it.plan.stack.cards.size + it.plan.skipped == readers.size
    new_links += it.plan.new_links
    skipped += it.plan.skipped
  }

  expect new_links > 0 and skipped > 0
}

// Whether it's the same book by the shop's rule, or one that was chosen for a line with that title.
fn could_mean(title: Str, author: Str, found: Book, preview: Preview) -> Bool {
  Shop("One", [found], []).book_problem(book(unsaved, title, author)) == :repeated
    or preview.book_questions.any(it => {
      it.subject.id is :book(asked)
        and asked.title_key == title_key(title)
        and (name_key(author).is_empty() or asked.author_key == name_key(author))
        and it.reply is :chosen(at)
        and it.choices[at].id is :book(chosen)
        and chosen.title_key == title_key(found.title)
    })
}

test "the desk asks about just the new names that are like an earlier one" {
  for seed in 0..seeds {
    it = any_pasting(seed)
    names = it.shop.cards.map(c => c.reader) + read_lines(it.text).map(line => line.reader)
    keys = Set.of(names.map(name => name_key(name))).keys()
    var expected = List<NameId>()
    for at, key in keys {
      (own, earlier) =
        (names.filter(n => name_key(n) == key), names.filter(n => keys[..at].has(name_key(n))))
      is_like = own.any(name => earlier.any(other => are_alike(name, other)))
      if is_like and not readers_in(it.shop).has(key) { expected.push(:reader(key)) }
    }

    expect it.preview.reader_questions.map(q => q.subject.id) == expected
  }
}

test "pasting a stack again brings no new question, and with the same answers changes nothing" {
  for seed in 0..seeds {
    it = any_pasting(seed)
    lines = read_lines(it.text)
    meant = find_books(it.shop, lines, it.answers).ids

    // A book that was chosen may have been given an author since, so it's chosen by its new label.
    var answers = copy it.answers
    for question in Preview(it.after, it.text, answers).book_questions {
      expect it.preview.book_questions.any(q => q.subject.id == question.subject.id)
      chosen =
        it.after.books.first_where(b => meant[question.line - 1] == b.id) else panic("it's filed")
      answers[question.subject.id] = :same_as(:book(chosen.key()))
    }

    :ready(plan) = Preview(it.after, it.text, answers).outlook else panic("it has become unsettled")
    var again = copy it.after
    expect again.put_stack(it.after, plan.stack) and again == it.after
  }
}
