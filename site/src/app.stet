import icons { Icon }
import site
import widgets/dialog
import widgets/tabs
import widgets/toasts
import widgets/tooltips
import ./customer/customer
import ./customer/stones { Stones }
import ./customer/wander { Wander }
import ./desk/desk { Desk }
import ./display
import ./rules/counting/links { several }
import ./screens { Screen }

const config = site.Config { base: "./" }

view Page() {
  <div id="top">
    <Masthead/>
    <main>
      <tabs.Panel id="screens">
        match screens.current {
          :wandering | :crossing if display.catalog.is_empty() => <NothingLinked/>
          :wandering => <Wander key={customer.number}/>
          :crossing => <Stones key={customer.number}/>
          :bookselling => <Desk/>
        }
      </tabs.Panel>
    </main>
    <SmallPrint/>
    <dialog.ConfirmDialog/>
    <toasts.ToastList/>
    <tooltips.Tooltips/>
  </div>
}

view Masthead() {
  <header class="masthead">
    <p class="sign">
      <Icon name={icons.library_big}/>
      <span><strong>"One Book Leads to Another"</strong><small>{display.shop_name}</small></span>
    </p>
    <tabs.Tabs
      id="screens"
      aria-label="Screens"
      items={Screen.all}
      selected={screens.current}
      on.select={screens.show(value)}
    >
      view label(it) { {it.label} }
    </tabs.Tabs>
    <button
      class="plain next-customer"
      data-tip="Forgets this trail, path and rejections"
      on.click={next_customer()}
    >
      "New customer"
    </button>
  </header>
}

view NothingLinked() {
  <section class="nothing-linked">
    <h1>"No book leads to another just yet"</h1>
    <p class="lede">
      "Two books are linked once {several} different readers have loved both. "
      "Leave a card with the bookseller, and yours may be the one that does it."
    </p>
  </section>
}

view SmallPrint() {
  <footer class="small-print">
    <p>
      "A link takes {several} different readers, and each counts once, however many cards they "
      "leave. You're shown how many, and never who."
    </p>
    if display.is_sample {
      <p>"This is a sample shop. Its books are real, and its readers are invented."</p>
    }
  </footer>
}

fn next_customer() {
  customer.leave()
  screens.show(:wandering)
}
