// Keeps the work in the browser, and passes it to others in a link.
import browser
import json { Json }
import router
import storage
import widgets/toasts
import ./braid { StrandCount }
import ./joining
import ./notebook { Draft }
import ./words { say }

data Kept { text: Text, strands: StrandCount = 1, line: Int = 1, is_joined: Bool = false }
Kept is Json

// A tab that's reloaded gets its own work back, and a new tab gets the latest from any.
live in_this_tab = storage.slot("braids", Kept { text: "" }, area: :tab)
live in_any_tab = storage.slot("braids", Kept { text: "" })

live work = Kept {
  text: notebook.draft.text,
  strands: notebook.draft.least_strands,
  line: notebook.draft.caret_line,
  is_joined: joining.is_joined,
}

var has_started = false

fn Kept.draft(self) -> Draft {
  Draft { text: @text, least_strands: @strands, caret_line: @line }
}

task restore {
  if (@in_this_tab.found else @in_any_tab.found) is some(kept) {
    notebook.start_from(kept.draft())
    joining.set_joined(kept.is_joined)
  }

  @has_started = true
}

task save {
  run while @has_started
  restart on @work

  @in_this_tab.set(@work)
  @in_any_tab.set(@work)
}

task open_link {
  run while @has_started
  restart on router.fragment()

  if router.fragment().is_empty() { return }
  if json.try_decode<Kept>(router.fragment()) is some(shared) {
    notebook.change_to(shared.draft())
    joining.set_joined(shared.is_joined)
    toasts.show(say(:opened_link))
  } else {
    toasts.show(say(:broken_link), kind: :error)
  }

  // Otherwise a reload would open the link again, over whatever had been done since.
  if Href.on_this_site(router.url.cut('#').0) is some(address) { router.replace(address) }
}

pub action copy_link() {
  skip if running

  link = "{window.location.href.cut('#').0}#{json.encode(@work).percent_encode()}"
  if await Clipboard.write(link) {
    toasts.show(say(:copied), kind: :success)
  } else {
    toasts.show(say(:not_copied), kind: :error)
  }
}
