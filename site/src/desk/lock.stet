// The desk shows people's lists, on a screen that customers use too. So it's locked whenever the
// bookseller leaves it, or leaves it alone.
import icons { Icon }
import ../store

const patience = 3m

// The code that was given since the desk was last locked.
var given: Text? = none

// The sample shop has no code, since its readers are invented.
pub live is_open = store.shop.code is none or store.shop.code == @given

pub fn open_with(code: Str) { @given = code }

pub fn close() { @given = none }

pub view Guarded(children: view()) {
  var touches = 0

  task close_when_idle {
    run while @given is not none
    restart on @touches

    await sleep(patience)
    close()
  }

  // A handler here wouldn't hear the keys that are pressed in a dialog.
  task count_touches {
    run while @given is not none

    loop {
      _ = await Window.wait_for_input(false)
      @touches += 1
    }
  }

  <div role="presentation" on.input={@touches += 1}>
    if @is_open { children() } else { <CodeForm/> }
  </div>
}

view CodeForm() {
  var typed = ""
  var was_wrong = false

  fn submit() {
    @was_wrong = store.shop.code != @typed
    if not @was_wrong { open_with(@typed) }
    @typed = ""
  }

  <form class="card lock" on.submit={submit()}>
    <Icon name={icons.lock}/>
    <h1>"The bookseller's desk"</h1>
    <p class="muted">"Our regulars' cards are private."</p>
    <label>"Desk code" <input type="password" autocomplete="off" value={edit @typed}/></label>
    if @was_wrong { <p class="danger" role="alert">"That isn't the code."</p> }
    <button class="primary">"Unlock"</button>
  </form>
}
