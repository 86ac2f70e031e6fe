// No tab can erase another's work. So forgetting leaves a mark for them all, which is a number that
// only rises.
import storage
import ./stored { forget_mark_key }

live latest_forgetting = storage.slot(forget_mark_key, 0)

// A tab holds work in two places: its storage, which outlasts a reload, and the page's memory. Each
// has the mark of the last forgetting that it was cleared for.
live tab_storage_cleared_for = storage.slot(forget_mark_key, 0, area: :tab)
var memory_cleared_for = 0

// Tells every tab to forget, and returns whether that could be stored.
pub fn raise() -> Bool {
  // It's later than any before it, even if the clock has been put back or the storage cleared.
  least = max(Clock.now().ms(), @memory_cleared_for + 1)
  @latest_forgetting.change(it => it = max(it + 1, least))
  not @latest_forgetting.has_failed
}

// Whether what this page holds has been forgotten. It looks afresh, since a tab that's asleep may
// not be told.
pub fn is_page_behind() -> Bool {
  @latest_forgetting.read_again()
  @latest_forgetting.value > @memory_cleared_for
}

// Erases what this tab has stored, if that's from before the latest forgetting. The page's memory
// is for the caller to clear, unless it has only just loaded.
pub fn take_in() {
  @memory_cleared_for = @latest_forgetting.value
  @tab_storage_cleared_for.read_again()
  if @tab_storage_cleared_for.value < @memory_cleared_for {
    _ = stored.erase_work(:tab)
    @tab_storage_cleared_for.set(@memory_cleared_for)
  }
}
