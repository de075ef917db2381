// The bookseller's side of the page.
import icons { Icon }
import widgets/tabs
import ../display
import ../store
import ./back_room { BackRoom }
import ./card_box { CardBox }
import ./card_form { NewCard }
import ./founding { SampleNotice }
import ./lock { Guarded }
import ./stock { Stock }

table Drawer | label: Str {
  cards      | "Cards"
  books      | "Books"
  back_room  | "Back room"
}

// The key keeps a dialog about one shop from staying open in the next.
pub view Desk() { <Guarded><OpenDesk key={store.edition}/></Guarded> }

view OpenDesk() {
  var drawer = Drawer.cards

  <section class="stack desk">
    <header class="row">
      <h1>"The bookseller's desk"</h1>
      if not display.is_sample {
        <button class="end" on.click={lock.close()}>
          <Icon name={icons.lock}/>"Lock the desk"
        </button>
      }
    </header>
    if store.is_damaged {
      <p class="alert danger">
        "The saved shop can't be read. Start your own shop again, and restore a backup."
      </p>
    }
    if display.is_sample { <SampleNotice/> }
    <Totals/>
    <tabs.Tabs
      id="drawers"
      aria-label="Desk"
      items={Drawer.all}
      selected={@drawer}
      on.select={@drawer = value}
    >
      view label(it) { {it.label} }
    </tabs.Tabs>
    <tabs.Panel id="drawers">
      match @drawer {
        :cards => <div class="filing"><NewCard/><CardBox/></div>
        :books => <Stock/>
        :back_room => <BackRoom/>
      }
    </tabs.Panel>
  </section>
}

view Totals() {
  <dl class="stats">
    <div><dt>"Cards"</dt><dd>"{store.shop.cards.size}"</dd></div>
    <div><dt>"Different readers"</dt><dd>"{display.web.regulars}"</dd></div>
    <div><dt>"Books linked"</dt><dd>"{display.catalog.size} of {store.shop.books.size}"</dd></div>
    <div><dt>"Links"</dt><dd>"{display.link_count}"</dd></div>
  </dl>
}
