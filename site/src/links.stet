// Passes the work to others in a link, whose fragment is a `Kept` in JSON.
import browser
import json
import router
import widgets/toasts
import ./drafts { Kept }
import ./earlier_work
import ./forgetting
import ./joining
import ./saving
import ./words { say }
import ./work

// It waits for the tab's own work, so that the link leaves that in Earlier work, and Undo has it.
task open_link {
  run while saving.is_restored
  restart on router.fragment()

  if router.fragment().is_empty() { return }
  forgetting.catch_up()
  if json.try_decode<Kept>(router.fragment()) is some(shared) {
    earlier_work.turn_to(shared.draft())
    joining.set_joined(shared.is_joined)
    toasts.show(say(:opened_link))
  } else {
    toasts.show(say(:broken_link), kind: :error)
  }

  // Otherwise a reload would open the link again, over whatever had been done since.
  if Href.on_this_site(router.url.cut('#').0) is some(address) { router.replace(address) }
}

pub action copy_link() {
  skip if running

  link = "{window.location.href.cut('#').0}#{json.encode(work.present).percent_encode()}"
  if await Clipboard.write(link) {
    toasts.show(say(:copied), kind: :success)
  } else {
    toasts.show(say(:not_copied), kind: :error)
  }
}
