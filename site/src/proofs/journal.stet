part of journal

// What Undo and Redo do, over several calls.

// Undoing any number of steps, and then redoing as many, gives back exactly the same draft.
pub proof fn redo_retraces_undo(start: Desk, steps: Size) {
  claim there_and_back(start, steps) is some(end) and end.draft == start.draft
  claim there_and_back(start, steps) is some(end) and identical(at_rest(end), at_rest(start))

  if steps > 0 and start.journal.can_undo(start.draft) {
    redo_retraces_undo(undone(start), steps - 1)
  }
}

// Undo never takes an edit back together with the one before it, if the later is Enter or is in
// another line, or if either is a paste or replaces several lines.
pub proof fn steps_are_kept_apart(
  start: Desk,
  one: Edit,
  between: Draft,
  other: Edit,
  last: Draft,
) {
  require start.journal.last_text != between.text and between.text != last.text
  require last.text.count("\n") > between.text.count("\n")
    or other.selected.0 != one.caret_line
    or stands_alone(one)
    or stands_alone(other)
  claim edited(edited(start, one, between), other, last).journal.can_undo(last)
  claim undone(edited(edited(start, one, between), other, last)).draft.text == between.text
}

// A key, even Enter, goes together with the next if that's typed in the line that it ended in.
pub proof fn a_line_is_one_step(start: Desk, one: Edit, between: Draft, other: Edit, last: Draft) {
  require start.draft.text != between.text and start.draft.text != last.text
  require not stands_alone(one) and not stands_alone(other)
  require one.selected.0 <= one.caret_line and one.caret_line == other.selected.0
  require start.draft.text.count("\n") <= between.text.count("\n") == last.text.count("\n")
  claim undone(edited(edited(at_rest(start), one, between), other, last)).draft.text
    == start.draft.text
}

pub data Desk { journal: Journal, draft: Draft }

spec fn stands_alone(change: Edit) -> Bool {
  not change.is_typed or change.selected.0 != change.selected.1
}

// It's none if Redo is off when it's wanted.
spec fn there_and_back(start: Desk, steps: Size) -> Desk? {
  if steps == 0 or not start.journal.can_undo(start.draft) { return start }
  back = try there_and_back(undone(start), steps - 1)
  if back.journal.can_redo(back.draft) { redone(back) } else { none }
}

fn edited(take desk: Desk, change: Edit, draft: Draft) -> Desk {
  desk.journal.note(change, draft)
  Desk { ..desk, draft }
}

fn at_rest(take desk: Desk) -> Desk {
  desk.journal.settle(desk.draft)
  desk
}

fn undone(take desk: Desk) -> Desk {
  desk.journal.undo(edit desk.draft)
  desk
}

fn redone(take desk: Desk) -> Desk {
  desk.journal.redo(edit desk.draft)
  desk
}
