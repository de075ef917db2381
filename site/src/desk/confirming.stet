// Asking the bookseller before something that can't be undone.
import widgets/dialog

// Asks once, as it appears. The desk uses this in place of awaiting `dialog.confirm`, since a task
// ends with its view, and so the question doesn't wait for whoever unlocks the desk next.
pub view Confirm(question: Str, detail: Str = "", accept: Str, on.answer: Bool) {
  task ask {
    is_sure = await dialog.confirm(question, detail: detail, accept: accept, is_destructive: true)
    await on.answer(is_sure)
  }
}
