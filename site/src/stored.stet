// What the page keeps in the browser's storage, and under which keys.
import json { Json }
import page
import ./drafts { Kept }
import ./shelf { Shelf }

// The browser has the latest work under this key, and each tab has its own.
pub const work_key = "braids"
pub const shelf_key = "braids.shelf"
pub const forget_mark_key = "braids-forgotten"

// A slot may leave a copy of what it couldn't read, under a key such as "braids.unread". Any other
// key may belong to another page on the same host.
fn may_hold_work(key: Str) -> Bool { key.cut('.').0 == work_key }

// The mark has to outlast the erasing, since it's how the other tabs learn of it.
expect may_hold_work(work_key) and may_hold_work(shelf_key) and not may_hold_work(forget_mark_key)

// Returns whether all of it could be erased.
pub fn erase_work(area: page.StorageArea) -> Bool {
  var is_erased = true
  for key in Storage.keys(area) {
    if may_hold_work(key) and not Storage.set(area, key, none) { is_erased = false }
  }

  is_erased
}

pub fn tab_work() -> Kept? { found<Kept>(:tab, work_key) }

pub fn shared_shelf() -> Shelf? { found<Shelf>(:local, shelf_key) }

// What's really stored. A slot won't do, since it holds on to a value that it couldn't save.
fn found<T: Json + Owned>(area: page.StorageArea, key: Str) -> T? {
  json.try_decode<T>(try Storage.get(area, key))
}
