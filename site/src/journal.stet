// The steps that Undo and Redo go through, and where one step of typing ends and the next begins.
import extra/undo { History }
import ./drafts { Draft }

part proofs/journal

const max_steps = 1000

// One change in the editor. `selected` has the first and last lines of the selection just before
// it, and `caret_line` is where it left the caret. It's typed unless it was pasted, dropped or the
// like.
pub data Edit { selected: (Int, Int), caret_line: Int, is_typed: Bool }

pub type Journal {
  history: History<Draft>,
  // The draft as the history last saw it. Whatever has been typed since then is one step.
  settled: Draft,
  // The text before the next edit, which the editor has overwritten by the time that it tells us.
  last_text: Text,
  // The line in which typing would go on with that step.
  open_line: Int? = none,
}
  claim @history.max_steps == max_steps

pub fn Journal.new(first: Draft) -> Journal {
  Journal {
    history: History<Draft>.new(max_steps: max_steps),
    settled: first,
    last_text: first.text,
  }
}

pub fn Journal.can_undo(self, draft: Draft) -> Bool {
  draft.text != @settled.text or @history.can_undo()
}

pub fn Journal.can_redo(self, draft: Draft) -> Bool {
  draft.text == @settled.text and @history.can_redo()
}

// Ends the step of typing, if there is one.
pub fn Journal.settle(edit self, draft: Draft) {
  if draft.text != @settled.text { @history.record(@settled) }
  @go_on_from(draft)
}

fn Journal.go_on_from(edit self, draft: Draft) {
  @settled = draft
  @last_text = draft.text
  @open_line = none
}

// `draft` has the text that `change` has left.
pub fn Journal.note(edit self, change: Edit, draft: Draft) {
  // The editor may report one key several times.
  if draft.text == @last_text { return }

  (line, last_line) = change.selected
  new_lines = draft.text.count("\n") - @last_text.count("\n")
  takes_just_a_break = new_lines == -1 and draft.text.size == @last_text.size - 1
  is_alone = not change.is_typed or line != last_line or (new_lines < 0 and not takes_just_a_break)
  if is_alone or new_lines > 0 or line != @open_line {
    @settle(Draft { ..draft, text: copy @last_text })
  }

  // Once Backspace has taken the break before a line, that line is gone, and its step is over.
  @open_line = if is_alone or change.caret_line < line { none } else { change.caret_line }
  @last_text = draft.text
}

// Replaces the draft, as one step.
pub fn Journal.change(edit self, edit draft: Draft, next: Draft) {
  @settle(draft)
  @history.change(edit draft, it => it = copy next)
  @go_on_from(draft)
}

pub fn Journal.undo(edit self, edit draft: Draft) {
  @settle(draft)
  @history.undo(edit draft)
  @go_on_from(draft)
}

pub fn Journal.redo(edit self, edit draft: Draft) {
  @settle(draft)
  @history.redo(edit draft)
  @go_on_from(draft)
}
