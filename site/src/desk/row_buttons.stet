// The two buttons at the end of a table's row.
import icons { Icon }
import widgets/dialog

pub view RowButtons(name: Str, can_remove: Bool = true, on.correct, on.remove) {
  var is_asking = false

  // A task ends with its view, so the question doesn't wait for whoever unlocks the desk next.
  task ask {
    run while @is_asking

    is_sure = await dialog.confirm("Remove {name}?", accept: "Remove", is_destructive: true)
    if is_sure { await on.remove() }
    @is_asking = false
  }

  <span class="row-buttons">
    <button
      class="ghost icon small"
      aria-label="Correct {name}"
      data-tip="Correct"
      on.click={on.correct()}
    >
      <Icon name={icons.pencil}/>
    </button>
    if can_remove {
      <button
        class="ghost icon small"
        aria-label="Remove {name}"
        data-tip="Remove"
        on.click={@is_asking = true}
      >
        <Icon name={icons.trash_2}/>
      </button>
    }
  </span>
}
