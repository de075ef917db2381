// The whole shop as a night sky, with the customer's way through it picked out.
import extra/zoomable { Zoomable }
import unicode/wrapping
import ../display
import ../rules/books { Book, BookId, Shelf }
import ../rules/steps { Step }
import ./customer
import ./rejecting { is_wanted }

pub view ShopMap(hint: Str, route: [Step] = [], lit: [BookId] = [], on.pick: BookId) {
  action choose(book: Book) {
    restart if running

    if await is_wanted(book) { await on.pick(book.id) }
  }

  chart = display.chart

  <section class="map">
    <header>
      <h2>"The whole shop"</h2><p>{hint} <span class="narrow-only">" Pinch to zoom in."</span></p>
    </header>
    <Zoomable label="Map of the shop">
      <svg
        class="sky"
        viewBox="0 0 {chart.width} {chart.height}"
        role="img"
        aria-label="{chart.places.size} books, each joined to its closest neighbors"
      >
        for i, road in chart.roads key i { <Road step={road} is_taken={false}/> }
        for step in route { <Road step={step} is_taken={true}/> }
        for book in display.catalog {
          <Star book={book} is_lit={lit.has(book.id)} on.pick={choose(book)}/>
        }
        for step in route { <Tally step={step}/> }
      </svg>
    </Zoomable>
    <ul class="legend">
      for shelf in Shelf.all if display.catalog.any(book => book.shelf == shelf) {
        <li class="cloth-{shelf.name}">{shelf.label}</li>
      }
    </ul>
  </section>
}

view Road(step: Step, is_taken: Bool) {
  from = display.chart.places.get(step.from) else return
  to = display.chart.places.get(step.to) else return

  <g class="road" class.taken={is_taken}>
    <line x1={from.x} y1={from.y} x2={to.x} y2={to.y}/>
  </g>
}

view Tally(step: Step) {
  from = display.chart.places.get(step.from) else return
  to = display.chart.places.get(step.to) else return
  (x, y) = ((from.x + to.x) / 2.0, (from.y + to.y) / 2.0)

  <g class="tally">
    <circle cx={x} cy={y} r="9"/>
    <text x={x} y={y + 3.6}>"{step.link.readers}"</text>
  </g>
}

// A star is a shortcut for the pointer. From the keyboard, the search fields reach the same books.
view Star(book: Book, is_lit: Bool, on.pick) {
  place = display.chart.places.get(book.id) else return
  lines = wrapping.at_spaces(book.title, 20.0, word => F64(word.char_count()))

  <g
    class="star cloth-{book.shelf.name}"
    class.lit={is_lit}
    class.rejected={customer.visit.rejected.has(book.id)}
    role="presentation"
    data-title={book.title}
    on.click={on.pick()}
  >
    <circle class="halo" cx={place.x} cy={place.y} r="13"/>
    <circle class="dot" cx={place.x} cy={place.y} r={if is_lit { 7 } else { 5 }}/>
    for i, line in lines[..min(lines.size, 2)] key i {
      <text x={place.x} y={place.y + 20.0 + 13.0 * F64(i)}>
        {line}
        if i == 1 and lines.size > 2 { "…" }
      </text>
    }
  </g>
}
