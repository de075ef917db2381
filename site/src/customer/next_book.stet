// One suggestion, and the readers behind it.
import ../display
import ../parts/cover { Cover }
import ../parts/meter { Meter }
import ../rules/visit/suggestions { Suggestion }
import ./customer
import ./rejecting { RejectButton }

const most_echoes = 2

pub view NextBook(suggestion: Suggestion) {
  step = suggestion.step
  book = display.book(step.to) else return

  <li class="next-book">
    <Cover book={book}/>
    <div class="words">
      <h3>
        <button
          class="plain go"
          aria-label="Go on to {book.title}"
          on.click={customer.go(:walk(step.from, step.to))}
        >
          {book.title}
        </button>
      </h3>
      <p class="byline">
        {book.author}
        if display.web.is_bestseller(book.id) {
          " " <span class="badge warning">"Bestseller"</span>
        }
      </p>
      <p class="note">{book.note}</p>
      <Echoes suggestion={suggestion}/>
      if step.link.put_off > 0 {
        <p class="put-off">
          "{step.link.put_off} who loved " <cite>{display.title(step.from)}</cite> " gave up on it"
        </p>
      }
      <p class="support">
        <strong class="readers">"{step.link.readers} readers loved both"</strong>
        <Meter link={step.link}/>
      </p>
    </div>
    <div class="corner">
      <RejectButton book={book} class="ghost icon small" data-tip="Not for me"/>
    </div>
  </li>
}

view Echoes(suggestion: Suggestion) {
  echoes = suggestion.echoes

  if echoes.is_empty() { return }

  <p class="echoes">
    "Also linked to "
    for i, echo in echoes[..min(echoes.size, most_echoes)] key i {
      if i > 0 { ", " }
      <cite>{display.title(echo.from)}</cite>
      " ({echo.link.readers} readers)"
    }
    if echoes.size > most_echoes { " and {echoes.size - most_echoes} more on your trail" }
  </p>
}
