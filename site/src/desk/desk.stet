// The bookseller's side of the page.
import widgets/dialog
import ../display
import ../store
import ./card_box { CardBox }
import ./card_form { NewCard }

pub view Desk() {
  <section class="stack desk">
    <h1 id="heading" tabindex="-1">"The bookseller's desk"</h1>
    <Totals/>
    <div class="cards"><NewCard/><CardBox/></div>
    <dialog.ConfirmDialog/>
  </section>
}

view Totals() {
  <dl class="stats">
    <div><dt>"Cards"</dt><dd>"{store.shop.cards.size}"</dd></div>
    <div><dt>"Different readers"</dt><dd>"{display.web.regulars}"</dd></div>
    <div><dt>"Books linked"</dt><dd>"{display.catalog.size} of {store.shop.books.size}"</dd></div>
    <div><dt>"Links"</dt><dd>"{display.link_count}"</dd></div>
  </dl>
}
