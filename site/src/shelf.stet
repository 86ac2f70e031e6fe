// The texts that have been worked on in this browser, so that one never erases another.
import json { Json }
import ./braid { StrandCount }

// A browser's storage is small, and so is a menu.
pub const max_sheets = 50

pub data Sheet { text: Text, strands: StrandCount = 1 }
Sheet is Json

// The latest is first.
pub data Shelf { sheets: List<Sheet> = [] }
Shelf is Json

// Puts `sheet` first, in place of the one whose text it `revises`. Returns whether it may be
// revised in its turn, which it may not if its text was already there as someone else's.
pub fn Shelf.put(edit self, sheet: Sheet, revises: Text?) -> Bool {
  claim @sheets.first() == sheet and @sheets.size <= max_sheets
  claim result == not old @sheets.any(it => it.text == sheet.text and it.text != revises)

  // No other work is lost, unless the shelf is full.
  claim every other in old @sheets {
    if other.text != sheet.text and other.text != revises and old @sheets.size < max_sheets {
      @sheets.has(other)
    }
  }

  is_taken = @sheets.any(it => it.text == sheet.text and it.text != revises)
  others = @sheets.filter(it => it.text != sheet.text and it.text != revises)
  @sheets = [sheet] + others[..min(others.size, max_sheets - 1)]
  not is_taken
}

// Its first and last lines, since several sheets may start in the same way.
pub fn Sheet.caption(self) -> Text {
  lines = @text.lines().filter(line => not line.is_blank()).map(line => shortened(line.trim()))
  if lines.size <= 1 { lines.join("") } else { "{lines[0]} / {lines[lines.size - 1]}" }
}

fn shortened(line: Str) -> Text {
  if line.char_count() <= 32 { line } else { "{line.first_chars(31)}…" }
}
