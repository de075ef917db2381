import icons { Icon }
import site
import widgets/toasts
import widgets/tooltips
import ./customer/wander { Wander }
import ./display

const config = site.Config { base: "./" }

view Page() {
  <div id="top">
    <header class="masthead">
      <p class="sign">
        <Icon name={icons.library_big}/>
        <span><strong>"One Book Leads to Another"</strong><small>{display.shop_name}</small></span>
      </p>
    </header>
    <main>
      <Wander/>
    </main>
    <toasts.ToastList/>
    <tooltips.Tooltips/>
  </div>
}
