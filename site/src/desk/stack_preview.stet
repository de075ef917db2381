// The parts of a stack's preview.
import fields
import extra/data_table { column }
import ../rules/stacks { Mistake, Plan }

pub view Mistakes(mistakes: [Mistake]) {
  if mistakes.is_empty() { return }

  <h3>{mistakes.size.with_noun("mistake", "mistakes")}</h3>
  <ul class="mistakes">
    for i, mistake in mistakes key i {
      <li><strong>"Line {mistake.line}: "</strong>{mistake.fault.message}</li>
    }
  </ul>
}

pub view Figures(plan: Plan) {
  <dl class="figures">
    <div><dt>"Cards to file"</dt><dd>{plan.stack.cards.size.with_commas()}</dd></div>
    <div><dt>"Skipped"</dt><dd>{plan.skipped.with_commas()}</dd></div>
    <div><dt>"New readers"</dt><dd>{plan.new_readers.with_commas()}</dd></div>
    <div><dt>"New links"</dt><dd>{plan.new_links.with_commas()}</dd></div>
    <div><dt>"New books"</dt><dd>{plan.stack.books.size.with_commas()}</dd></div>
  </dl>
  if plan.skipped > 0 {
    <small class="muted">"A card is skipped if its reader's cards already say all of it."</small>
  }
}

pub data NewBookRow { id: Int, title: Text, author: Text, shelf: Text }
pub NewBookRow is fields.Fields

pub view NewBooks(plan: Plan) {
  live rows = plan.new_books().map(it => NewBookRow { id: Int(it.id), title: it.title, author: it.author, shelf: it.shelf.label })
  live columns = [
    column("title", "New book", sortable: false),
    column("author", "By", sortable: false),
    column("shelf", "On shelf", sortable: false),
  ]
  live table = data_table.table(@rows, row => "{row.id}", @columns)

  if not @rows.is_empty() {
    <small class="muted">"Look for misspelled titles, which would become books of their own."</small>
    <data_table.Table table={@table} label="New books"/>
    if @table.page_count > 1 { <data_table.Footer table={@table}/> }
  }
}
