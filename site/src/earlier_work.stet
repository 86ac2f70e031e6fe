// Earlier work: the shelf that all the tabs share, and this tab's way of adding to it.
import messages
import storage
import ./drafts { Draft, Sheet }
import ./examples
import ./forget_mark
import ./notebook
import ./shelf { Change, Shelf, Trail }
import ./stored { shelf_key }

live on_shelf = storage.slot(shelf_key, Shelf {})
var trail = Trail {}

// The menu leaves out the text that's in the editor.
pub live sheets = @on_shelf.value.sheets.filter(it => it.text != notebook.draft.text)

// `text` is the notebook's, or is just about to be.
pub fn shelve(text: Str, change: Change) {
  // Work outlasts a change of language, so what counts as work can't depend on the page's.
  claim never uses messages.Intl

  if forget_mark.is_page_behind() { return }
  (sheet, so_far) = (Sheet(Draft { ..notebook.draft, text }), copy @trail)
  @trail = @on_shelf.change(it => it.follow(so_far, sheet, change, examples.every_text))
}

// If the text was deleted or overwritten, the editor has already said so, and it's the latest.
pub fn shelve_present() {
  text = notebook.draft.text
  shelve(text, if text == @trail.latest.text { :unedited } else { :revised })
}

// Turns to other work, and leaves the present work on the shelf.
pub fn turn_to(draft: Draft) {
  shelve_present()
  @trail = Trail {}
  notebook.change_to(draft)
}

// `left` takes the shelf's place, since its slot may have texts that were never stored to be
// erased.
pub fn start_over(left: Shelf) {
  @on_shelf.set(left)
  @trail = Trail {}
}
