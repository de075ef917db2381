// Pasting a whole stack of cards, which is previewed before it's filed.
import extra/code_view { CodeField }
import widgets/toasts
import ../rules/pasting/rolls { Answers }
import ../rules/pasting/stacks { Plan, Preview }
import ../rules/shop/books { Shelf }
import ../store
import ./stack_preview { Figures, Mistakes, NewBooks, Questions }
import ./taking_back

const example = """
  Reader  | Title   | Author      | Verdict | Shelf
  Ann Orr | Emma    | Jane Austen
          | Ulysses | James Joyce | gave up | Classics
  """

pub view StackForm(edit text: Text, edit answers: Answers) {
  // It's only made on request, so it can't change just as the bookseller goes to file it.
  var preview: Preview? = none

  fn refresh() { @preview = Preview(store.shop, @text, @answers) }

  fn file(seen: Preview, plan: Plan) {
    if not store.put_stack(seen.shop, plan.stack) { return }
    taking_back.offer(seen.shop)
    @preview = none
    if not store.is_saved { return }
    @text = ""
    @answers = Answers()
    Window.focus("stack")

    // A toast can outlast the desk, so it never names a reader or a book.
    news = if plan.stack.cards.is_empty() {
      "The box already had all of that."
    } else {
      "The stack is filed."
    }

    toasts.show(news, kind: :success)
  }

  <div class="pasting">
    <div class="stack">
      <Format/>
      <CodeField
        id="stack"
        aria-label="A stack of cards"
        autocomplete="off"
        indent="\t"
        value={edit @text}
      />
      <div class="row">
        <button disabled={@text.is_blank()} on.click={refresh()}>"Preview the stack"</button>
      </div>
    </div>
    if @preview is some(shown) {
      <Outcome preview={shown} text={@text} on.file={file(shown, value)}>
        <Questions
          heading="Which book is this?"
          neither="A different book"
          questions={shown.book_questions}
          answers={edit @answers}
          on.answer={refresh()}
        />
        <Questions
          heading="Whose card is this?"
          neither="Someone else"
          questions={shown.reader_questions}
          answers={edit @answers}
          on.answer={refresh()}
        />
      </Outcome>
    }
  </div>
}

view Format() {
  <h2>"A stack of cards"</h2>
  <p>"Paste five columns from a spreadsheet, or type a line for each book on a card:"</p>
  <pre>{example}</pre>
  <small class="muted">
    "Only the title is needed on every line. An empty reader is the one above. "
    "The verdict is “loved” unless you put “gave up”. "
    "The shelves are {Shelf.all.map(it => it.label).join(", ")}."
  </small>
}

// One that's out of date stays on show, so that its mistakes can be mended one after another.
view Outcome(preview: Preview, text: Str, on.file: Plan, children: view()) {
  live is_of_this_shop = preview.shop == store.shop
  live is_fresh = @is_of_this_shop and preview.text == text
  live plan: Plan? = if @is_fresh and preview.outlook is :ready(it) { it } else { none }

  <section class="stack outcome" aria-label="Preview">
    <h2>"Preview"</h2>
    if not @is_fresh {
      <p class="alert warning" role="status">
        "The {if @is_of_this_shop { "text" } else { "shop" }} has changed, so preview the stack again."
      </p>
    }
    <Mistakes mistakes={preview.mistakes}/>
    children()
    match preview.outlook {
      :unsettled => <p class="muted">
        "Nothing can be filed while there's a mistake or an open question."
      </p>
      :no_room => <p class="danger" role="alert">"The shop has no room for this stack."</p>
      :ready(it) => {
        <Figures plan={it}/>
        <NewBooks plan={it}/>
      }
    }
    <div class="row">
      <button class="primary" disabled={@plan is none} on.click={on.file(@plan else return)}>
        "File the stack"
      </button>
    </div>
  </section>
}
