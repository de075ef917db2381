// Every card that has been filed, to look up, correct or remove.
import fields
import extra/data_table { DataTable, actions_column, column }
import ../rules/shop/books { BookId }
import ../rules/shop/regulars { Card }
import ../rules/shop/shops { Shop }
import ../rules/spelling/names { name_key }
import ../store
import ./row_buttons { RowButtons }

pub data CardRow { id: Int, reader: Text, loved: Text, gave_up: Text, is_repeat: Bool }
pub CardRow is fields.Fields

pub view CardBox(on.correct: Card) {
  var query = data_table.Query { page_size: 10 }
  live rows = card_rows(store.shop)
  live columns = [
    column("reader", "Reader"),
    column("loved", "Loved", sortable: false),
    column("gave_up", "Gave up on", sortable: false),
    actions_column("Change", width: 96),
  ]
  live table =
    data_table.table(@rows, row => "{row.id}", @columns, @query, on.query: @query = value)

  <div class="card-box">
    <DataTable table={@table} label="Cards" empty="There are no cards yet.">
      view cell(row, field) {
        match field {
          "reader" => <span>
            {row.reader} if row.is_repeat { " " <span class="badge">"Repeat"</span> }
          </span>
          "actions" => <RowButtons
            name="{row.reader}'s card"
            on.correct={on.correct(store.shop.cards.first_where(it => it.id == row.id) else return)}
            on.remove={store.remove_card(row.id)}
          />
          else => <span class="titles">{@table.cell_text(row, field)}</span>
        }
      }
    </DataTable>
  </div>
}

// The newest comes first. A card is a repeat if its reader has an earlier one.
fn card_rows(shop: Shop) -> List<CardRow> {
  titles = Map.of(shop.books, book => (book.id, book.title))
  var seen = Set<Text>(), rows = List<CardRow>()
  for card in shop.cards {
    rows.push(CardRow {
      id: card.id,
      reader: card.reader,
      loved: spell_out(card.loved, titles),
      gave_up: spell_out(card.gave_up, titles),
      is_repeat: not seen.add(name_key(card.reader)),
    })
  }

  rows.reversed()
}

fn spell_out(listed: [BookId], titles: Map<BookId, Text>) -> Text {
  listed.filter_map(id => titles.get(id)).join(" · ")
}
