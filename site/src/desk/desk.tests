import test_tabs { css, wait }
import ../small_shop { saved_shop }
import ./clerk { open_desk, unlock }
import ./jobs { Job, begin, finish, tiny_shop }

with test_tabs

test "a correction is still there after the desk has locked itself" {
  tab = open_desk(tiny_shop())
  begin(tab, :correction)
  wait(4m)
  unlock(tab)
  expect tab.texts(css("dialog .chip")) == ["Dune ×"]
}

test "the browser asks before losing a card that's half written, or that it couldn't save" {
  tab = open_desk(tiny_shop())
  tab.set_storage_full(true)
  begin(tab, :new_card)
  if each(false, true) { finish(tab, :new_card) }
  tab.reload()
  expect tab.browser_messages() == ["Leave site?"]
}

fn written_jobs() -> List<Job> { Job.all.filter(it => it.kind == :writing) }

test "any writing that the lock interrupts can be finished, and saves just the same" {
  set_time_limit(120s)
  job = each(written_jobs())
  undisturbed = open_desk(tiny_shop(), browser: "other")
  begin(undisturbed, job)
  finish(undisturbed, job)
  chips = undisturbed.texts(css(".chip"))

  tab = open_desk(tiny_shop())
  begin(tab, job)
  wait(4m)
  expect tab.count(css("dialog, .chip")) == 0 and saved_shop(tab) != saved_shop(undisturbed)
  unlock(tab)
  finish(tab, job)
  expect saved_shop(tab) == saved_shop(undisturbed) and tab.texts(css(".chip")) == chips
}

test "the browser asks before a reload just when some writing is unsaved" {
  set_time_limit(120s)
  (job, is_finished) = (each(written_jobs()), each(false, true))
  tab = open_desk(tiny_shop())
  begin(tab, job)
  if is_finished { finish(tab, job) }
  tab.reload()
  is_unsaved = not is_finished or job is :card_title | :correction_title  // Those leave a card.
  expect tab.browser_messages().has("Leave site?") == is_unsaved
}
