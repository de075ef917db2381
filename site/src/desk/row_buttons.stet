// The two buttons at the end of a table's row.
import icons { Icon }

pub view RowButtons(name: Str, can_remove: Bool = true, on.correct, on.remove) {
  <span class="row-buttons">
    <button
      class="ghost icon small"
      aria-label="Correct {name}"
      data-tip="Correct"
      on.click={on.correct()}
    >
      <Icon name={icons.pencil}/>
    </button>
    if can_remove {
      <button
        class="ghost icon small"
        aria-label="Remove {name}"
        data-tip="Remove"
        on.click={await on.remove()}
      >
        <Icon name={icons.trash_2}/>
      </button>
    }
  </span>
}
