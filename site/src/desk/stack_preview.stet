// The parts of a stack's preview.
import fields
import extra/data_table { column }
import ../rules/pasting/rolls { Answers, Question }
import ../rules/pasting/stacks { Mistake, Plan }

pub view Mistakes(mistakes: [Mistake]) {
  if mistakes.is_empty() { return }

  <h3>{mistakes.size.with_noun("mistake", "mistakes")}</h3>
  <ul class="mistakes">
    for i, mistake in mistakes key i row_height 26 {
      <li><strong>"Line {mistake.line}: "</strong>{mistake.fault.message}</li>
    }
  </ul>
}

// A question stays once it's answered, so that a slip can be put right.
pub view Questions(
  heading: Str,
  neither: Str,
  questions: [Question],
  edit answers: Answers,
  on.answer,
) {
  live open = questions.count(it => it.reply == :open)

  fn answer(question: Question, choice: Int?) {
    question.answer(edit @answers, choice)
    on.answer()
  }

  if questions.is_empty() { return }

  <h3>
    {heading} if @open > 0 { " " <span class="badge warning">"{@open} to answer"</span> }
  </h3>
  <ul class="questions">
    for question in questions key question.subject.id row_height 70 {
      <li class.open={question.reply == :open}>
        <p><strong>"Line {question.line}: "</strong>{question.subject.label}</p>
        <div class="row" role="group" aria-label={question.subject.label}>
          for at, choice in question.choices key at {
            <button
              class="small"
              aria-pressed={question.reply == :chosen(at)}
              on.click={answer(question, at)}
            >
              {choice.label}
            </button>
          }
          <button
            class="small"
            aria-pressed={question.reply == :different}
            on.click={answer(question, none)}
          >
            {neither}
          </button>
        </div>
      </li>
    }
  </ul>
}

pub view Figures(plan: Plan) {
  <dl class="figures">
    <div><dt>"Cards to file"</dt><dd>{plan.stack.cards.size.with_commas()}</dd></div>
    <div><dt>"Skipped"</dt><dd>{plan.skipped.with_commas()}</dd></div>
    <div><dt>"New readers"</dt><dd>{plan.new_readers.with_commas()}</dd></div>
    <div><dt>"New links"</dt><dd>{plan.new_links.with_commas()}</dd></div>
    <div><dt>"New books"</dt><dd>{plan.stack.books.size.with_commas()}</dd></div>
  </dl>
  if plan.skipped > 0 {
    <small class="muted">"A card is skipped if its reader's cards already say all of it."</small>
  }
}

pub data NewBookRow { id: Int, title: Text, author: Text, shelf: Text }
pub NewBookRow is fields.Fields

pub view NewBooks(plan: Plan) {
  live rows = plan.new_books().map(it => NewBookRow {
    id: Int(it.id),
    title: it.title,
    author: it.author,
    shelf: it.shelf.label,
  })

  live columns = [
    column("title", "New book", sortable: false),
    column("author", "By", sortable: false),
    column("shelf", "On shelf", sortable: false),
  ]
  live table = data_table.table(@rows, row => "{row.id}", @columns)

  if not @rows.is_empty() {
    <small class="muted">
      "Look for misspelled titles, which would become books of their own."
    </small>
    <data_table.Table table={@table} label="New books"/>
    if @table.page_count > 1 { <data_table.Footer table={@table}/> }
  }
}
