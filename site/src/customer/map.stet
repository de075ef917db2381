// The whole shop as a night sky, with the customer's way through it picked out.
import extra/zoomable { Zoom, Zoomable }
import ../display
import ../rules/counting/steps { Step }
import ../rules/map/charts { Point }
import ../rules/map/labels { Label, halo_radius }
import ../rules/map/lettering { Lettering, scale_for }
import ../rules/map/tallies { Tally }
import ../rules/shop/books { Book, BookId, Shelf }
import ./customer
import ./rejecting { is_wanted }

var window_width = Window.size().0

task follow_the_window {
  loop {
    await Window.wait_for(["resize"])
    @window_width = Window.size().0
  }
}

// This is the width that app.css gives <main>. Measuring the map would move every test to Chromium.
live map_pixels = F64(min(@window_width - 32, 1184))

pub view ShopMap(hint: Str, route: [Step] = [], lit: [BookId] = [], on.pick: BookId) {
  var zoom = Zoom()
  live usual = Lettering(display.chart, display.catalog, lit, route)
  live scale = scale_for(display.chart, @map_pixels * @zoom.scale)
  live writing = @usual.enlarged(display.chart, lit, @scale)

  // These don't follow the zoom, or the frame would change shape under the customer's fingers.
  live first_scale = scale_for(display.chart, @map_pixels)
  live height = @usual.enlarged(display.chart, lit, @first_scale).height

  action choose(book: Book) {
    restart if running

    if await is_wanted(book) { await on.pick(book.id) }
  }

  chart = display.chart

  <section class="map">
    <header>
      <h2>"The whole shop"</h2><p>{hint} <span class="narrow-only">" Pinch to zoom in."</span></p>
    </header>
    <Zoomable label="Map of the shop" zoom={edit @zoom}>
      <svg
        class="sky"
        class.crowded={@first_scale > 1.0}
        viewBox="0 0 {chart.width} {max(@height, @writing.height)}"
        role="img"
        aria-label="{chart.places.size} books, each joined to its closest neighbors"
      >
        for i, road in chart.roads key i { <Road step={road} is_taken={false}/> }
        for step in route { <Road step={step} is_taken={true}/> }
        for i, tally in @writing.tallies key i {
          <Tie from={tally.foot} to={tally.center} stroke-width="1.2"/>
        }
        for i, (dot, label) in @writing.leaders key i {
          <Tie from={dot} to={label} stroke-width={0.8 * @scale} stroke-dasharray={1.6 * @scale}/>
        }

        // The lit ones come last, so that nothing is drawn over their labels.
        for book in display.catalog.sorted_by(it => lit.has(it.id)) {
          <Star
            book={book}
            label={@writing.labels.get(book.id)}
            is_lit={lit.has(book.id)}
            on.pick={choose(book)}
          />
        }
        for i, tally in @writing.tallies key i { <Count tally={tally}/> }
      </svg>
    </Zoomable>
    <ul class="legend">
      for shelf in Shelf.all if display.catalog.any(book => book.shelf == shelf) {
        <li class="cloth-{shelf.name}">{shelf.label}</li>
      }
    </ul>
  </section>
}

view Road(step: Step, is_taken: Bool) {
  from = display.chart.places.get(step.from) else return
  to = display.chart.places.get(step.to) else return

  <g class="road" class.taken={is_taken}>
    <line x1={from.x} y1={from.y} x2={to.x} y2={to.y}/>
  </g>
}

// Joins a count to its road, or a label to its dot.
view Tie(from: Point, to: Point, ...line) {
  <line class="tie" x1={from.x} y1={from.y} x2={to.x} y2={to.y} .../>
}

view Count(tally: Tally) {
  <g class="tally">
    <circle cx={tally.center.x} cy={tally.center.y} r={tally.radius}/>
    <text x={tally.center.x} y={tally.center.y + 3.6}>"{tally.readers}"</text>
  </g>
}

// A star is a shortcut for the pointer. From the keyboard, the search fields reach the same books.
view Star(book: Book, label: Label?, is_lit: Bool, on.pick) {
  place = display.chart.places.get(book.id) else return

  <g
    class="star cloth-{book.shelf.name}"
    class.lit={is_lit}
    class.rejected={customer.visit.rejected.has(book.id)}
    role="presentation"
    data-title={book.title}
    on.click={on.pick()}
  >
    <circle class="halo" cx={place.x} cy={place.y} r={halo_radius}/>
    <circle class="dot" cx={place.x} cy={place.y} r={if is_lit { 7 } else { 5 }}/>
    if label is some(it) {
      for i, line in it.lines key i {
        <text x={it.line_at(i).x} y={it.line_at(i).y} font-size={it.size}>{line}</text>
      }
    }
  </g>
}
