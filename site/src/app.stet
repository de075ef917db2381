import icons { Icon }
import site
import widgets/tabs
import widgets/toasts
import widgets/tooltips
import ./customer/customer
import ./customer/stones { Stones }
import ./customer/wander { Wander }
import ./desk/desk { Desk }
import ./display
import ./screens { Screen }

const config = site.Config { base: "./" }

view Page() {
  <div id="top">
    <Masthead/>
    <main>
      <tabs.Panel id="screens">
        match screens.current {
          :wandering => <Wander/>
          :crossing => <Stones/>
          :bookselling => <Desk/>
        }
      </tabs.Panel>
    </main>
    <toasts.ToastList/>
    <tooltips.Tooltips/>
  </div>
}

view Masthead() {
  <header class="masthead">
    <p class="sign">
      <Icon name={icons.library_big}/>
      <span><strong>"One Book Leads to Another"</strong><small>{display.shop_name}</small></span>
    </p>
    <tabs.Tabs
      id="screens"
      aria-label="Screens"
      items={Screen.all}
      selected={screens.current}
      on.select={screens.show(value)}
    >
      view label(it) { {it.label} }
    </tabs.Tabs>
    <button
      class="plain next-customer"
      data-tip="Forgets this trail, path and rejections"
      on.click={next_customer()}
    >
      "New customer"
    </button>
  </header>
}

fn next_customer() {
  customer.leave()
  screens.show(:wandering)
}
