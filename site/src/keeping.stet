// Keeps the work in the browser, and passes it to others in a link.
import browser
import json { Json }
import page
import router
import storage
import widgets/dialog
import widgets/toasts
import ./braid { StrandCount }
import ./examples { Example }
import ./joining
import ./journal { Draft }
import ./notebook
import ./selection
import ./shelf { Change, Sheet, Shelf, Trail }
import ./words { say }

data Kept { text: Text, strands: StrandCount = 1, line: Int = 1, is_joined: Bool = false }
Kept is Json

// A tab that's reloaded gets its own work back, and a new tab gets the latest from any.
live in_this_tab = storage.slot("braids", Kept { text: "" }, area: :tab)
live in_any_tab = storage.slot("braids", Kept { text: "" })

// Those two hold one text each. This has the rest, from every tab.
live on_shelf = storage.slot("braids.shelf", Shelf {})

// A tab that's closed, or has gone on to another page, has work that no other tab can erase. So it
// compares these when it comes back, to learn whether that work was forgotten meanwhile.
live times_forgotten = storage.slot("braids-forgotten", 0)
live times_heard = storage.slot("braids-forgotten", 0, area: :tab)

var trail = Trail {}

pub live earlier_work = @on_shelf.value.sheets.filter(it => it.text != notebook.draft.text)

live work = Kept {
  text: notebook.draft.text,
  strands: notebook.draft.least_strands,
  line: notebook.draft.caret_line,
  is_joined: joining.is_joined,
}

var has_started = false

// This goes up when the page starts over without a reload, so that its views can do the same.
pub var fresh_starts = 0

fn Kept.draft(self) -> Draft {
  // The editor would show either as "\n", and its positions have to match the text.
  text = @text.replace("\r\n", "\n").replace("\r", "\n")
  Draft { text, least_strands: @strands, caret_line: @line }
}

pub fn shelve(text: Str, change: Change) {
  (sheet, so_far) = (Sheet { text, strands: @work.strands }, copy @trail)
  examples = Example.all.map(it => it.text())
  @trail = @on_shelf.change(it => it.follow(so_far, sheet, change, examples))
}

// Turns to other work, and leaves the present work on the shelf.
pub fn open(draft: Draft) {
  shelve(@work.text, :revised)
  @trail = Trail {}
  notebook.change_to(draft)
}

pub action ask_to_forget() {
  skip if running

  is_agreed = await dialog.confirm(
    say(:forget_question),
    detail: say(:forget_detail),
    accept: say(:forget_accept),
    decline: say(:forget_decline),
    is_destructive: true,
  )

  if is_agreed { forget() }
}

pub fn forget() {
  // Beside its own key, a slot may leave a copy of what it couldn't read, as in "braids.unread".
  // Other keys may belong to other pages on the same host.
  for area in [page.StorageArea.local, :tab] {
    for key in Storage.keys(area) {
      if key.cut('.').0 == "braids" { _ = Storage.set(area, key, none) }
    }
  }

  @times_forgotten.change(it => it += 1)
  start_over()
}

fn start_over() {
  @trail = Trail {}
  notebook.start_from(notebook.first_draft())
  joining.reset()
  selection.clear()
  @fresh_starts += 1
}

fn resume(found: Kept?) {
  kept = found else return
  notebook.start_from(kept.draft())
  joining.set_joined(kept.is_joined)
}

task restore {
  own = if @times_heard.value == @times_forgotten.value { @in_this_tab.found } else { none }
  resume(own else @in_any_tab.found)
  @has_started = true
}

task hear_forgetting {
  run while @has_started
  restart on @times_forgotten.value

  @times_heard.set(@times_forgotten.value)
}

// The browser's Back may wake the page just as it was left, without loading it again.
task come_back {
  loop {
    await Window.wait_for(["pagehide"])
    times = @times_forgotten.value
    await Window.wait_for(["pageshow"])
    @times_forgotten.read_again()
    if @times_forgotten.value == times { continue }

    start_over()
    @in_any_tab.read_again()
    resume(@in_any_tab.found)
  }
}

task save {
  run while @has_started
  restart on @work

  @in_this_tab.set(@work)
  @in_any_tab.set(@work)
  shelve(@work.text, :revised)
}

task open_link {
  run while @has_started
  restart on router.fragment()

  if router.fragment().is_empty() { return }
  if json.try_decode<Kept>(router.fragment()) is some(shared) {
    open(shared.draft())
    joining.set_joined(shared.is_joined)
    toasts.show(say(:opened_link))
  } else {
    toasts.show(say(:broken_link), kind: :error)
  }

  // Otherwise a reload would open the link again, over whatever had been done since.
  if Href.on_this_site(router.url.cut('#').0) is some(address) { router.replace(address) }
}

pub action copy_link() {
  skip if running

  link = "{window.location.href.cut('#').0}#{json.encode(@work).percent_encode()}"
  if await Clipboard.write(link) {
    toasts.show(say(:copied), kind: :success)
  } else {
    toasts.show(say(:not_copied), kind: :error)
  }
}
