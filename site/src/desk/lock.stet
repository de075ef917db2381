// The desk shows people's lists, on a screen that customers use too. So it's locked whenever the
// bookseller leaves it, or leaves it alone.
import icons { Icon }
import storage
import ../rules/guesses { Guesses, Verdict }
import ../store

const patience = 3m

// The code that was given since the desk was last locked.
var given: Text? = none

// Every tab shares these, and they outlast a reload or a crash.
live guesses = storage.slot("guesses", Guesses(), area: :unsent)

// The sample shop has no code, since its readers are invented.
pub live is_open = store.shop.code is none or store.shop.code == @given

// Keeps an open desk open, under the code that has just been chosen there.
pub fn keep_open(code: Str) { @given = code }

pub fn forget_guesses() { @guesses.set(Guesses()) }

fn try_code(typed: Str) -> Verdict {
  (code, now) = (copy (store.shop.code else return :opened), Clock.now())
  verdict = @guesses.change(it => it.try_code(typed, code, now))
  @given = if verdict == :opened { typed } else { none }
  verdict
}

pub fn close() { @given = none }

// The browser keeps a page that's been left just as it was, for its Back button. Switching to
// another tab or window isn't leaving.
task close_with_the_page {
  loop {
    await Window.wait_for(["pagehide"])
    close()
  }
}

pub view Guarded(children: view()) {
  var touches = 0

  task close_when_idle {
    run while @given is not none
    restart on @touches

    await sleep(patience)
    close()
  }

  // A handler here wouldn't hear the keys that are pressed in a dialog.
  task count_touches {
    run while @given is not none

    loop {
      _ = await Window.wait_for_input(false)
      @touches += 1
    }
  }

  <div role="presentation" on.input={@touches += 1}>
    if @is_open { children() } else { <CodeForm/> }
  </div>
}

view CodeForm() {
  var typed = ""
  var fields_used = 0
  var was_wrong = false
  var is_waiting = false

  task follow_the_wait {
    restart on @guesses.value

    while @guesses.value.is_waiting(Clock.now()) {
      @is_waiting = true
      await sleep(250ms)
    }

    @is_waiting = false
  }

  task clear_with_the_page {
    loop {
      await Window.wait_for(["pagehide"])
      replace_field()
    }
  }

  // Undo and redo can bring back what an emptied field held, but a new field has no history.
  fn replace_field() {
    @typed = ""
    @fields_used += 1
  }

  fn submit() {
    @was_wrong = try_code(copy @typed) == :wrong
    replace_field()
  }

  <form class="card lock" on.submit={submit()}>
    <Icon name={icons.lock}/>
    <h1>"The bookseller's desk"</h1>
    <p class="muted">"Our regulars' cards are private."</p>
    <label>
      "Desk code"
      <input
        key={@fields_used}
        type="password"
        autocomplete="off"
        autofocus={@fields_used > 0}
        value={edit @typed}
      />
    </label>
    if @was_wrong { <p class="danger" role="alert">"That isn't the code."</p> }
    if @is_waiting {
      <p class="alert warning" role="alert">
        "Too many wrong codes. The desk takes no code for a minute, even the right one."
      </p>
    }
    <button class="primary">"Unlock"</button>
  </form>
}
