// "Forget my work", in the tab where it's chosen and in each that hears of it.
import widgets/dialog
import widgets/toasts
import ./earlier_work
import ./forget_mark
import ./shelf { Shelf }
import ./stored
import ./words { say }
import ./work

pub action ask_to_forget() {
  skip if running

  is_agreed = await dialog.confirm(
    say(:forget_question),
    detail: say(:forget_detail),
    accept: say(:forget_accept),
    decline: say(:forget_decline),
    is_destructive: true,
  )

  if is_agreed { forget() }
}

pub fn forget() {
  are_erased = [stored.erase_work(:local), stored.erase_work(:tab)]
  are_others_told = forget_mark.raise()
  start_over(Shelf {})
  if are_erased.has(false) or not are_others_told {
    toasts.show(say(:not_all_forgotten), kind: :warning, duration: 0s)
  }
}

// Forgets here what has been forgotten elsewhere, if anything has.
pub fn catch_up() {
  if not forget_mark.is_page_behind() { return }
  start_over(stored.shared_shelf() else Shelf {})

  // A page that Back has woken shares its tab with a later one, where work may have begun since.
  work.resume(stored.tab_work())
}

fn start_over(left: Shelf) {
  forget_mark.take_in()
  earlier_work.start_over(left)
  work.start_over()
}

task hear_forgetting {
  loop {
    await Window.wait_for(["storage", "pageshow", "visibilitychange", "focus"])
    catch_up()
  }
}
