// Asking whose card it is, since only the bookseller can tell whether two names are one person's.
import widgets/dialog

pub view LikeNames(written: Str, readers: [Text], on.choose: Text, on.someone_else, on.cancel) {
  <dialog.AlertDialog aria-label="Whose card is this?" on.close={on.cancel()}>
    <div class="stack like-names">
      <h2>"Whose card is this?"</h2>
      <p>
        "The box already has a name like “{written}”. "
        "If it's the same person, choose them, so that they only count once."
      </p>
      <ul>
        for reader in readers {
          <li><button type="button" on.click={on.choose(reader)}>{reader}</button></li>
        }
      </ul>
      // Cancel has the focus, so that pressing Enter twice in the form doesn't give an answer.
      <div class="row">
        <button type="button" on.click={on.someone_else()}>"Someone else"</button>
        <button type="button" class="ghost end" autofocus on.click={on.cancel()}>"Cancel"</button>
      </div>
    </div>
  </dialog.AlertDialog>
}
