import icons { Icon }
import site
import ./customer/customer
import ./customer/welcome { Welcome }
import ./display

const config = site.Config { base: "./" }

view Page() {
  <div class="page">
    <header class="masthead">
      <p class="sign">
        <Icon name={icons.library_big}/>
        <span><strong>"One Book Leads to Another"</strong><small>{display.shop_name}</small></span>
      </p>
    </header>
    <main>
      if customer.favorite is some(book) { <h1>{book.title}</h1> } else { <Welcome/> }
    </main>
  </div>
}
