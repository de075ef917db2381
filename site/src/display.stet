// What customers may know of the shop. It's their only way to it, and no card gets through.
import ./rules/counting/links { Links }
import ./rules/map/charts { Chart }
import ./rules/shop/books { Book, BookId }
import ./rules/visit/browsing
import ./store

pub live shop_name = store.shop.name
pub live is_sample = store.shop.code is none
pub live web = Links(store.shop.cards, store.shop.books)
pub live catalog = browsing.on_display(store.shop.books, @web)
pub live link_count = @web.count()
pub live chart = Chart(@catalog.map(it => it.id), @web)

live by_id = Map.of(@catalog, it => (it.id, it))

pub fn book(id: BookId) -> Book? { @by_id.get(id) }

pub fn title(id: BookId) -> Text { @by_id.get(id)?.title else "a book that's no longer linked" }
