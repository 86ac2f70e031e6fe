// The texts that have been worked on in this browser, so that one never erases another.
import json { Json }
import ./drafts { Sheet }

part proofs/shelf

// A browser's storage is small, and so is a menu.
pub const max_sheets = 50

// The latest is first.
pub data Shelf { sheets: List<Sheet> = [] }
Shelf is Json

// Puts `sheet` first, in place of the one whose text it `revises`. Returns whether it may be
// revised in its turn, which it may not if its text was already there as someone else's.
pub fn Shelf.put(edit self, sheet: Sheet, revises: Text?) -> Bool {
  claim @sheets.first() == sheet and @sheets.size <= max_sheets
  claim result == not old @sheets.any(it => it.text == sheet.text and it.text != revises)

  // Nothing else is added, and the version that it revises has gone.
  claim every other in @sheets {
    other == sheet or (old @sheets.has(other) and other.text != revises)
  }

  // No other work is lost, unless the shelf is full.
  claim every other in old @sheets {
    if other.text != sheet.text and other.text != revises and old @sheets.size < max_sheets {
      @sheets.has(other)
    }
  }

  is_taken = @sheets.any(it => it.text == sheet.text and it.text != revises)
  others = @sheets.filter(it => it.text != sheet.text and it.text != revises)
  @sheets = [sheet] + others[..min(others.size, max_sheets - 1)]
  not is_taken
}

// How a text in the editor came from the one before it. It's overwritten if all of it was typed or
// pasted over, and revised in any other way that isn't just deleting.
pub type Change = deleted | overwritten | revised

// What a tab remembers from one version of its work to the next.
pub data Trail {
  latest: Sheet = Sheet { text: "" },
  // The text that it last put on the shelf, if going on with it is to replace it there.
  own_text: Text? = none,
  // What the editor had before a run of deleting that's still going on.
  before_deleting: Sheet? = none,
}

// Neither a blank text nor an example is anyone's work.
fn is_work(sheet: Sheet, examples: [Text]) -> Bool {
  not sheet.text.is_blank() and not examples.has(sheet.text)
}

// Takes in a tab's next version, which replaces its last, unless that has been cleared.
pub fn Shelf.follow(
  edit self,
  trail: Trail,
  sheet: Sheet,
  change: Change,
  examples: [Text],
) -> Trail {
  // The present work is always kept, and so is work that has just been overwritten.
  claim if is_work(sheet, examples) { @sheets.first() == sheet }
  claim if change == :overwritten and is_work(trail.latest, examples) {
    @sheets.has(trail.latest) or sheet.text == trail.latest.text
  }

  // No example is ever added.
  claim every other in @sheets {
    if examples.has(other.text) { old @sheets.has(other) }
  }

  // No text is lost but the tab's own last version, while there's room for both of those.
  claim every other in old @sheets {
    if other.text != trail.own_text and old @sheets.size < max_sheets - 1 {
      @sheets.any(it => it.text == other.text)
    }
  }

  before_deleting = match change {
    :deleted => some(trail.before_deleting else trail.latest)
    :revised if sheet.text == trail.latest.text => trail.before_deleting
    else => none
  }

  // Work that has given way to a blank or an example stays, unless it's just a piece of a deletion.
  is_still_deleting = before_deleting is not none and trail.before_deleting is not none
  var own = if is_still_deleting or trail.own_text == trail.latest.text {
    trail.own_text
  } else {
    none
  }

  is_emptied = sheet.text.is_blank()
  cleared = if change == :overwritten {
    some(trail.latest)
  } else if is_emptied {
    before_deleting
  } else {
    none
  }

  if cleared is some(whole) {
    if is_work(whole, examples) {
      _ = @put(whole, own)
    } else {
      @sheets.retain(it => it.text != own)
    }

    own = none
  }

  if is_work(sheet, examples) {
    own = if @put(sheet, own) { sheet.text } else { none }
  }

  Trail {
    latest: sheet,
    own_text: own,
    before_deleting: if is_emptied { none } else { before_deleting },
  }
}
