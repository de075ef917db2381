// The bookseller's side of the page.
import icons { Icon }
import router
import widgets/tabs
import ../display
import ../rules/pasting/rolls { Answers }
import ../rules/shop/books { Book }
import ../rules/shop/regulars { gather }
import ../store
import ./back_room { BackRoom }
import ./book_form { BookDialog }
import ./card_box { CardBox }
import ./card_form { CardDraft, Correction, NewCard }
import ./founding { SampleNotice }
import ./lock { Guarded }
import ./stack_form { StackForm }
import ./stock { Stock }
import ./taking_back { TakeBackOffer }

table Drawer | label: Str {
  cards      | "Cards"
  stack      | "Paste a stack"
  books      | "Books"
  back_room  | "Back room"
}

// All that's being written. It's kept here, so that it's still there after the desk has locked.
data Drafts {
  new_card: CardDraft = CardDraft {},
  correction: CardDraft? = none,
  book: Book? = none,
  stack: Text = "",
}

var drafts = Drafts {}

// These outlast an emptied field, since a mended stack may be about to take the old one's place.
var answers = Answers()

// Their ids would mean other things in the next shop, and the sample's desk is open to anyone.
task discard_with_the_shop {
  restart on store.edition

  @drafts = Drafts {}
  @answers = Answers()
}

task guard_unsaved_work {
  run while @drafts != Drafts {} or not store.is_saved

  await router.ask_before_leaving("The bookseller has unsaved work. Leave anyway?")
}

// The key keeps a dialog about one shop from staying open in the next.
pub view Desk() { <Guarded><OpenDesk key={store.edition}/></Guarded> }

// The desk opens where there's work to finish.
fn first_drawer() -> Drawer {
  if @drafts.book is not none { return :books }
  if @drafts.stack.is_empty() or @drafts.correction is not none { :cards } else { :stack }
}

view OpenDesk() {
  var drawer = first_drawer()

  <section class="stack desk">
    <header class="row">
      <h1>"The bookseller's desk"</h1>
      if not display.is_sample {
        <button class="end" on.click={lock.close()}>
          <Icon name={icons.lock}/>"Lock the desk"
        </button>
      }
    </header>
    if store.is_damaged {
      <p class="alert danger">
        "The saved shop can't be read. Start your own shop again, and restore a backup."
      </p>
    }
    if display.is_sample { <SampleNotice/> }
    <Totals/>
    <TakeBackOffer/>
    <tabs.Tabs
      id="drawers"
      aria-label="Desk"
      items={Drawer.all}
      selected={@drawer}
      on.select={@drawer = value}
    >
      view label(it) { {it.label} }
    </tabs.Tabs>
    <tabs.Panel id="drawers">
      match @drawer {
        :cards => <div class="filing">
          <NewCard draft={edit @drafts.new_card}/>
          <CardBox on.correct={@drafts.correction = CardDraft { card: value }}/>
        </div>
        :stack => <StackForm text={edit @drafts.stack} answers={edit @answers}/>
        :books => <Stock on.open={@drafts.book = value}/>
        :back_room => <BackRoom/>
      }
    </tabs.Panel>
    if @drafts.correction is some(draft) {
      <Correction key={draft.card.id} draft={edit draft} on.close={@drafts.correction = none}/>
    }
    if @drafts.book is some(draft) {
      <BookDialog
        key={draft.id}
        draft={edit draft}
        on.merged={@drafts.new_card.card = value.applied_to(@drafts.new_card.card)}
        on.close={@drafts.book = none}
      />
    }
  </section>
}

view Totals() {
  <dl class="stats">
    <div><dt>"Cards"</dt><dd>"{store.shop.cards.size}"</dd></div>
    <div><dt>"Different readers"</dt><dd>"{gather(store.shop.cards).size}"</dd></div>
    <div><dt>"Books linked"</dt><dd>"{display.catalog.size} of {store.shop.books.size}"</dd></div>
    <div><dt>"Links"</dt><dd>"{display.link_count}"</dd></div>
  </dl>
}
