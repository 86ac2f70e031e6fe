// The texts that have been worked on in this browser, so that one never erases another.
import json { Json }
import ./drafts { Sheet }

part proofs/shelf

// A browser's storage is small, and so is a menu.
pub const max_sheets = 50

// The latest is first.
pub data Shelf { sheets: List<Sheet> = [] }
Shelf is Json

// Puts `sheet` first, in place of the one whose text it `revises`. Returns whether it may be
// revised in its turn, which it may not if its text was already there as someone else's.
pub fn Shelf.put(edit self, sheet: Sheet, revises: Text?) -> Bool {
  claim @sheets.first() == sheet and @sheets.size <= max_sheets
  claim result == not old @sheets.any(it => it.text == sheet.text and it.text != revises)

  // Nothing else is added, and the version that it revises has gone.
  claim every other in @sheets {
    other == sheet or (old @sheets.has(other) and other.text != revises)
  }

  // No other work is lost, unless the shelf is full.
  claim every other in old @sheets {
    if other.text != sheet.text and other.text != revises and old @sheets.size < max_sheets {
      @sheets.has(other)
    }
  }

  is_taken = @sheets.any(it => it.text == sheet.text and it.text != revises)
  others = @sheets.filter(it => it.text != sheet.text and it.text != revises)
  @sheets = [sheet] + others[..min(others.size, max_sheets - 1)]
  not is_taken
}

// How a text in the editor came from the one before it.
pub type Change =
  | deleted
  // All of it was typed or pasted over.
  | overwritten
  // It was changed in any other way, such as by typing, a rewrite or Undo.
  | revised
  // It's the same text, saved again, perhaps with other strands.
  | unedited

// What a tab remembers from one version of its work to the next.
pub data Trail {
  latest: Sheet = Sheet { text: "" },
  // The text that it last put on the shelf, if going on with it is to replace it there.
  own_text: Text? = none,
  // What the editor had before a run of deleting that's still going on.
  before_deleting: Sheet? = none,
}

// Ends any run of deleting. Work that has given way to a blank or an example then stays on the
// shelf, so the tab lets go of it.
fn Trail.settled(self) -> Trail {
  Trail { latest: @latest, own_text: if @own_text == @latest.text { @own_text } else { none } }
}

// Begins a run of deleting, unless one is going on. Within a run each piece replaces the last, even
// if an example comes between them.
fn Trail.deleting(self) -> Trail {
  if @before_deleting is not none { return self }
  Trail { ..@settled(), before_deleting: @latest }
}

// Neither a blank text nor an example is anyone's work.
fn is_work(sheet: Sheet, examples: [Text]) -> Bool {
  not sheet.text.is_blank() and not examples.has(sheet.text)
}

// Takes in a tab's next version, which replaces its last, unless that has been cleared.
pub fn Shelf.follow(
  edit self,
  trail: Trail,
  sheet: Sheet,
  change: Change,
  examples: [Text],
) -> Trail {
  // The present work is always kept, and so is work that has just been overwritten.
  claim if is_work(sheet, examples) { @sheets.first() == sheet }
  claim if change == :overwritten and is_work(trail.latest, examples) {
    @sheets.has(trail.latest) or sheet.text == trail.latest.text
  }

  // No example is ever added.
  claim every other in @sheets {
    if examples.has(other.text) { old @sheets.has(other) }
  }

  // No text is lost but the tab's own last version, while there's room for both of those.
  claim every other in old @sheets {
    if other.text != trail.own_text and old @sheets.size < max_sheets - 1 {
      @sheets.any(it => it.text == other.text)
    }
  }

  match change {
    :unedited => @revise(trail, sheet, examples)
    :revised => @revise(trail.settled(), sheet, examples)
    :deleted if not sheet.text.is_blank() => @revise(trail.deleting(), sheet, examples)
    :deleted => {
      @keep_cleared(trail.deleting(), examples)
      Trail { latest: sheet }
    }
    :overwritten => {
      @keep_cleared(trail.settled(), examples)
      @revise(Trail {}, sheet, examples)
    }
  }
}

// Puts `sheet` in place of the tab's last version, if it's work.
fn Shelf.revise(edit self, trail: Trail, sheet: Sheet, examples: [Text]) -> Trail {
  if not is_work(sheet, examples) { return Trail { ..trail, latest: sheet } }
  is_own = @put(sheet, trail.own_text)
  Trail { ..trail, latest: sheet, own_text: if is_own { sheet.text } else { none } }
}

// Keeps the whole of what has been cleared from the editor, if it was work, and no piece of it.
fn Shelf.keep_cleared(edit self, trail: Trail, examples: [Text]) {
  whole = trail.before_deleting else trail.latest
  if is_work(whole, examples) {
    _ = @put(whole, trail.own_text)
  } else {
    @sheets.retain(it => it.text != trail.own_text)
  }
}
