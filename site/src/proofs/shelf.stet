part of shelf

// What a run of deleting leaves on the shelf.

// However many `pieces` the editor shows on its way to being empty, the work from before the run is
// then first on the shelf, with its strands. Every other text there was there before the run.
pub proof fn deleting_keeps_the_whole(start: Tab, pieces: [Sheet], empty: Sheet, examples: [Text]) {
  require start.trail.before_deleting is none and is_work(start.trail.latest, examples)
  require empty.text.is_blank() and every piece in pieces { not piece.text.is_blank() }

  spec end = deleted_to(deleted_through(start, pieces, examples), empty, examples)
  claim end.shelf.sheets.first() == start.trail.latest
  claim every sheet in end.shelf.sheets { sheet == start.trail.latest or had_text(start, sheet) }

  only_the_last_piece_is_new(start, pieces, examples)
}

proof fn only_the_last_piece_is_new(start: Tab, pieces: [Sheet], examples: [Text]) {
  require start.trail.before_deleting is none
  require every piece in pieces { not piece.text.is_blank() }

  spec end = deleted_through(start, pieces, examples)
  claim if pieces.size > 0 { end.trail.before_deleting == start.trail.latest }
  claim every sheet in end.shelf.sheets {
    sheet.text == end.trail.own_text or had_text(start, sheet)
  }

  if pieces.size > 0 {
    only_the_last_piece_is_new(start, pieces[..pieces.size - 1], examples)
  }
}

pub data Tab { shelf: Shelf, trail: Trail }

spec fn had_text(tab: Tab, sheet: Sheet) -> Bool {
  any other in tab.shelf.sheets { other.text == sheet.text }
}

spec fn deleted_through(start: Tab, pieces: [Sheet], examples: [Text]) -> Tab {
  last = pieces.last() else return start
  deleted_to(deleted_through(start, pieces[..pieces.size - 1], examples), last, examples)
}

fn deleted_to(take tab: Tab, piece: Sheet, examples: [Text]) -> Tab {
  trail = tab.shelf.follow(tab.trail, piece, :deleted, examples)
  Tab { ..tab, trail }
}
