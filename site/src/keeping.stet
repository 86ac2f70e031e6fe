// Keeps the work in the browser, and passes it to others in a link.
import browser
import json
import messages
import router
import storage
import widgets/dialog
import widgets/toasts
import ./drafts { Draft, Kept, Sheet }
import ./examples
import ./forget_mark
import ./joining
import ./notebook
import ./selection
import ./shelf { Change, Shelf, Trail }
import ./stored { shelf_key, work_key }
import ./words { say }

// A tab that's reloaded gets its own work back, and a new tab gets the latest from any.
live in_this_tab = storage.slot(work_key, Kept { text: "" }, area: :tab)
live in_any_tab = storage.slot(work_key, Kept { text: "" })

// Those two hold one text each. This has the rest, from every tab.
live on_shelf = storage.slot(shelf_key, Shelf {})

var trail = Trail {}

pub live earlier_work = @on_shelf.value.sheets.filter(it => it.text != notebook.draft.text)

live work = Kept(notebook.draft, joining.is_joined)

var has_started = false

// This goes up when the page starts over without a reload, so that its views can do the same.
pub var fresh_starts = 0

pub fn shelve(text: Str, change: Change) {
  // Work outlasts a change of language, so what counts as work can't depend on the page's.
  claim never uses messages.Intl

  if forget_mark.is_page_behind() { return }
  (sheet, so_far) = (Sheet(Draft { ..notebook.draft, text }), copy @trail)
  @trail = @on_shelf.change(it => it.follow(so_far, sheet, change, examples.every_text))
}

// Turns to other work, and leaves the present work on the shelf.
pub fn open(draft: Draft) {
  shelve(@work.text, :revised)
  @trail = Trail {}
  notebook.change_to(draft)
}

pub action ask_to_forget() {
  skip if running

  is_agreed = await dialog.confirm(
    say(:forget_question),
    detail: say(:forget_detail),
    accept: say(:forget_accept),
    decline: say(:forget_decline),
    is_destructive: true,
  )

  if is_agreed { forget() }
}

pub fn forget() {
  are_done = [stored.erase_work(:local), stored.erase_work(:tab), forget_mark.raise()]
  start_over(Shelf {})
  if are_done.has(false) {
    toasts.show(say(:not_all_forgotten), kind: :warning, duration: 0s)
  }
}

// `left` takes the shelf's place, since its slot may have texts that were never stored to be
// erased.
fn start_over(left: Shelf) {
  forget_mark.take_in()
  @on_shelf.set(left)
  @trail = Trail {}
  notebook.start_over()
  joining.reset()
  selection.clear()
  @fresh_starts += 1
}

fn catch_up() {
  if not forget_mark.is_page_behind() { return }
  start_over(stored.value<Shelf>(:local, shelf_key) else Shelf {})

  // A page that Back has woken shares its tab with a later one, where work may have begun since.
  resume(own_work())
}

fn own_work() -> Kept? { stored.value<Kept>(:tab, work_key) }

fn resume(found: Kept?) {
  kept = found else return
  notebook.start_from(kept.draft())
  joining.set_joined(kept.is_joined)
}

task restore {
  is_new_tab = own_work() is none
  forget_mark.take_in()
  resume(if is_new_tab { @in_any_tab.found } else { own_work() })
  @has_started = true
}

task hear_forgetting {
  run while @has_started

  loop {
    await Window.wait_for(["storage", "pageshow", "visibilitychange", "focus"])
    catch_up()
  }
}

task save {
  run while @has_started
  restart on @work, @fresh_starts

  if forget_mark.is_page_behind() { return catch_up() }
  @in_this_tab.set(@work)

  // A tab that has only just started over mustn't hide the latest work from a new one.
  if joining.is_joined or not notebook.is_untouched { @in_any_tab.set(@work) }
  shelve(@work.text, :revised)
}

task open_link {
  run while @has_started
  restart on router.fragment()

  if router.fragment().is_empty() { return }
  catch_up()
  if json.try_decode<Kept>(router.fragment()) is some(shared) {
    open(shared.draft())
    joining.set_joined(shared.is_joined)
    toasts.show(say(:opened_link))
  } else {
    toasts.show(say(:broken_link), kind: :error)
  }

  // Otherwise a reload would open the link again, over whatever had been done since.
  if Href.on_this_site(router.url.cut('#').0) is some(address) { router.replace(address) }
}

pub action copy_link() {
  skip if running

  link = "{window.location.href.cut('#').0}#{json.encode(@work).percent_encode()}"
  if await Clipboard.write(link) {
    toasts.show(say(:copied), kind: :success)
  } else {
    toasts.show(say(:not_copied), kind: :error)
  }
}
