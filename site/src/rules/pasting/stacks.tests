import json
import ../fixtures { Loose, book, card, jo_lees_shop, members_stack, plain_stack }
import ../shop/books { Shelf }
import ../shop/shops { highest_id }

fn plan_of(shop: Shop, text: Str, answers: Answers = Map()) -> Plan {
  :ready(plan) = Preview(shop, text, answers).outlook else panic("it isn't ready")
  plan
}

fn figures(plan: Plan) -> List<Int> {
  [plan.stack.cards.size, plan.skipped, plan.new_readers, plan.new_links, plan.stack.books.size]
}

test "all of a reader's lines make one card, on which love outweighs giving up" {
  plan = plan_of(jo_lees_shop(), plain_stack.replace("|", each("|", "\t")))
  expect figures(plan) == [2, 0, 2, 1, 2]
  expect plan.new_books()
    == [book(6, "Piranesi"), book(5, "Ulysses", "James Joyce", shelf: Shelf.classics)]
  expect plan.stack.cards == [
    Card { ..card("Bo Chan", [1, 2, 6], [5]), id: 7 },
    Card { ..card("Cy Diaz", [5, 2, 1]), id: 8 },
  ]
}

test "a card is skipped just when its reader's cards say all of it between them" {
  shop = fixtures.shop_of("Shop", ["Dune", "Emma", "Kim"], [card("Jo", [1]), card("JO", [2], [3])])
  (text, filed) = each(
    ("jo | Dune\n| Emma\n| Kim | | gave up", 0),
    ("jo | Dune | | gave up\n| Dune", 0),
    ("jo | Dune\n| Kim", 1),
    ("jo | Dune | | gave up", 1),
  )

  expect figures(plan_of(shop, text)) == [filed, 1 - filed, 0, 0, 0]
}

test "a mistake or an open question leaves nothing to file" {
  text = plain_stack + each("\n| Kim | | liked", "\nB. Chan | Kim", "\n| Hobbit")
  expect Preview(jo_lees_shop(), text, Map()).outlook == :unsettled
}

test "new books are in title order, whatever their capitals and accents" {
  plan = plan_of(jo_lees_shop(), "Bo | Zed\n| Émile\n| kim\n| Circe")
  expect plan.new_books().map(it => it.title) == ["Circe", "Émile", "kim", "Zed"]
}

test "the preview says when the shop has no room for all of a stack" {
  spare = each(1, 2)
  loose = Loose { name: "Shop", books: [], cards: [], last_id: highest_id - spare }
  shop = json.decode<Shop>(json.encode(loose))
  expect (Preview(shop, "Bo | Kim", Map()).outlook == :no_room) == (spare == 1)
}

test "a thousand cards need no question" {
  expect figures(plan_of(jo_lees_shop(), members_stack(1000))) == [1000, 0, 1000, 5000, 1007]
}

test "in whichever cell a verdict lands, it's filed as it says or its line is a mistake" {
  divider = each("|", "\t")
  heading = each("", "Reader | Title | Verdict", "Reader | Title | Author | Verdict")
  (verdict, is_loved) = each(
    ("gave up", false),
    ("GAVE UP", false),
    ("Gave \u{a0}Up", false),
    ("loved", true),
    ("LoVeD", true),
    ("\u{200e}Loved", true),
  )

  // The shop has the first with an author and the second without, and lacks the third.
  shop = Shop("Shop", [book(1, "Emma", "Jane Austen"), book(2, "Ulysses")], [])
  for title in ["Emma", "Ulysses", "Kim"] {
    for others in [["", "", "", ""], ["", "loved", "", ""], ["", "gave up", "Classics", ""]] {
      for place in 0..others.size {
        var cells: List<Text> = others.map(it => Text(it))
        cells[place] = verdict
        line = "Bo | {title} | {cells.join(" | ")}".replace("|", divider)
        preview = Preview(shop, "{heading}\n{line}", Map())
        expect preview.book_questions == []
        if preview.outlook is :ready(plan) {
          expect plan.stack.cards.map(it => it.gave_up.is_empty()) == [is_loved]
          expect plan.stack.books.all(it => it.author.is_empty()) and place == 1
        } else {
          expect preview.mistakes.any(it => it.line == 2)
        }
      }
    }
  }
}
