// Saves the work as it changes. A tab that's reloaded gets its own back, and a new tab gets the
// latest from any.
import storage
import ./drafts { Kept }
import ./earlier_work
import ./forget_mark
import ./forgetting
import ./joining
import ./notebook
import ./stored { work_key }
import ./work

live in_this_tab = storage.slot(work_key, Kept { text: "" }, area: :tab)
live in_any_tab = storage.slot(work_key, Kept { text: "" })

pub var is_restored = false

task restore {
  // This comes first, since a tab whose work has been forgotten isn't new, and starts over.
  is_new_tab = stored.tab_work() is none
  forget_mark.take_in()
  work.resume(if is_new_tab { @in_any_tab.found } else { stored.tab_work() })
  @is_restored = true
}

task save {
  run while @is_restored
  restart on work.present, work.fresh_starts

  if forget_mark.is_page_behind() { return forgetting.catch_up() }
  @in_this_tab.set(work.present)

  // A tab that has only just started over mustn't hide the latest work from a new one.
  if joining.is_joined or not notebook.is_untouched { @in_any_tab.set(work.present) }
  earlier_work.shelve_present()
}
