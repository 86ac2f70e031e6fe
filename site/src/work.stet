// The work that this tab has on show, taken as a whole.
import ./drafts { Kept }
import ./joining
import ./notebook
import ./selection

pub live present = Kept(notebook.draft, joining.is_joined)

// This goes up when the page starts over without a reload, so that its views can do the same.
pub var fresh_starts = 0

pub fn resume(found: Kept?) {
  kept = found else return
  notebook.start_from(kept.draft())
  joining.set_joined(kept.is_joined)
}

// The page is then as on a first visit.
pub fn start_over() {
  notebook.start_over()
  joining.reset()
  selection.clear()
  @fresh_starts += 1
}
