// Looking after the shop as a whole.
import browser
import uploads
import widgets/toasts
import ../display
import ../rules/shop/backups
import ../rules/shop/shops { Shop }
import ../rules/shop/soundness { flawed_cards, passes_inspection }
import ../sample/sample
import ../store
import ./confirming { Confirm }
import ./founding { ShopDialog, move_to }

pub view BackRoom() {
  var is_renaming = false
  var replacement: Shop? = none

  action open_backup(file: File) {
    restart if running

    text = await Files.read_text(file)
    @replacement = if text is some(it) { backups.restore(store.shop, it) } else { none }
    if @replacement is none {
      toasts.show("That file isn't a sound backup, so nothing has changed.", kind: :error)
    }
  }

  if not passes_inspection(store.shop) { <FlawWarning/> }
  <ul class="list">
    <li>
      <div>
        "Backup"
        <small>
          "The shop lives only in this browser. The file has everyone's cards, so keep it private."
        </small>
      </div>
      <button on.click={Files.download(File([backups.write(store.shop)], "bookshop.json"))}>
        "Download a backup"
      </button>
    </li>
    // Real cards mustn't be restored to the sample's desk, which has no lock.
    if not display.is_sample {
      <li>
        <div>
          "Restore"<small>"Replaces the books and the cards with those in a backup."</small>
        </div>
        <uploads.FileButton
          accept=".json"
          multiple={false}
          on.files={for file in value { open_backup(file) }}
        >
          "Choose a backup"
        </uploads.FileButton>
      </li>
      <li>
        <div>
          "Name and code"<small>"The name that customers see, and the code for this desk."</small>
        </div>
        <button on.click={@is_renaming = true}>"Change them"</button>
      </li>
    }
    <li>
      <div>
        "Start again"<small>"Erases this shop, and brings back the sample as it first was."</small>
      </div>
      <button class="danger" on.click={@replacement = sample.shop}>"Erase the shop"</button>
    </li>
  </ul>
  if @is_renaming { <ShopDialog on.close={@is_renaming = false}/> }
  if @replacement is some(shop) {
    <ReplaceQuestion replacement={shop} on.close={@replacement = none}/>
  }
}

view ReplaceQuestion(replacement: Shop, on.close) {
  // The answer is about these two as they are now, whatever changes while it's awaited.
  var seen = store.shop
  var next = replacement

  fn answer(is_sure: Bool) {
    if is_sure { _ = move_to(@seen, @next) }
    on.close()
  }

  lost = @seen.cards.size.with_noun("card", "cards")
  gained = if @next.code is none { "the sample" } else { "the backup's {@next.cards.size}" }

  <Confirm
    question="Replace this shop's {lost} with {gained}?"
    detail="This can't be undone."
    accept="Replace"
    on.answer={answer(value)}
  />
}

view FlawWarning() {
  live readers = flawed_cards(store.shop).map(card => card.reader)

  <p class="alert danger">
    "This shop has a flaw, so a backup that's made now can't be restored."
    if not @readers.is_empty() {
      " Correct these readers' cards, and file them again: {@readers.join(", ")}."
    }
  </p>
}
