// The two buttons at the end of a table's row.
import icons { Icon }
import ./confirming { Confirm }

pub view RowButtons(name: Str, can_remove: Bool = true, on.correct, on.remove) {
  var is_asking = false

  fn answer(is_sure: Bool) {
    @is_asking = false
    if is_sure { on.remove() }
  }

  <span class="row-buttons">
    <button
      class="ghost icon small"
      aria-label="Correct {name}"
      data-tip="Correct"
      on.click={on.correct()}
    >
      <Icon name={icons.pencil}/>
    </button>
    if can_remove {
      <button
        class="ghost icon small"
        aria-label="Remove {name}"
        data-tip="Remove"
        on.click={@is_asking = true}
      >
        <Icon name={icons.trash_2}/>
      </button>
    }
  </span>
  if @is_asking {
    <Confirm question="Remove {name}?" accept="Remove" on.answer={answer(value)}/>
  }
}
