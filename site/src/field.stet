// The field in which the text is typed. It tells the notebook what the browser's events there mean.
import browser
import ./edit_kind { EditKind, kind_of }
import ./journal { Edit }
import ./notation { Span }
import ./notebook
import ./text_selection { symbols_in }
import ./words { say }

// The browser's name for an edit, such as "insertFromPaste" or "historyUndo".
fn type_of(input: Event) -> Text { input.as<InputEvent>()?.input_type else "" }

// The letter of a key that's pressed with Ctrl or Cmd. On a keyboard that has no Latin letters, it
// goes by the key's place. Ctrl with Alt is how some keyboards type accents.
fn shortcut_letter(key: KeyEvent) -> Text? {
  if key.alt or not (key.ctrl or key.meta) { return none }
  letter = if key.key.size == 1 { key.key[..] } else { try key.code.strip_prefix("Key") }
  letter.lower_ascii()
}

fn line_at(field: HTMLTextAreaElement, position: Int) -> Int {
  String.slice(field.value, 0, position).count("\n") + 1
}

// Spaces and blank lines around the selection don't count.
fn is_all_selected(field: HTMLTextAreaElement) -> Bool {
  (start, end) = (field.selection_start, field.selection_end)
  start < end and String.slice(field.value, start, end).trim() == field.value.trim()
}

// The drawing follows the caret, which a new text in the field would otherwise send to its end.
fn put_caret_on_line() {
  lines = notebook.draft.text.split('\n').list()
  Window.place_caret("editor", lines[..notebook.draft.caret_line.clamp(0, lines.size)].join("\n"))
}

// `on.select` gets the part of the text that's selected, which is empty for a plain caret.
// `on.delete` gets the text that a deletion leaves, and `on.overwrite` the text that's typed or
// pasted over everything. Both come before the notebook has that text.
pub view Field(on.select: Span, on.delete: Text, on.overwrite: Text) {
  // What's known so far of the edit that's under way.
  var selected_lines = (1, 1)
  var was_all_selected = false
  var kind = EditKind.typed

  fn note_selected_lines() {
    field = document.active_element?.as<HTMLTextAreaElement>() else return
    @selected_lines = (line_at(field, field.selection_start), line_at(field, field.selection_end))
  }

  fn note_whether_all_is_selected(event: Event) {
    // An input method selects what it has composed so far, each time that it replaces it.
    if event.as<InputEvent>()?.is_composing == true { return }
    field = event.target?.as<HTMLTextAreaElement>() else return
    @was_all_selected = is_all_selected(field)
  }

  fn classify_edit(input: Event) {
    field = input.target?.as<HTMLTextAreaElement>() else return
    @kind = kind_of(type_of(input), @was_all_selected, notebook.draft.text, field.value)
    @was_all_selected = false
    match @kind {
      :deleted => on.delete(field.value)
      :typed_over | :pasted_over => on.overwrite(field.value)
      :typed | :pasted => {}
    }
  }

  fn finish_edit(input: Event) {
    field = input.target?.as<HTMLTextAreaElement>() else return
    notebook.note_edit(Edit {
      selected: @selected_lines,
      caret_line: line_at(field, field.selection_end),
      is_typed: not @kind.is_pasted,
    })

    follow_caret()
  }

  fn follow_caret() {
    field = document.active_element?.as<HTMLTextAreaElement>() else return
    before = String.slice(field.value, 0, field.selection_start)
    range = Span { start: before.size, end: String.slice(field.value, 0, field.selection_end).size }

    // A drag often starts or ends on the line above the symbols that it's meant for.
    selected =
      notebook.derivation.lines.first_where(it => not symbols_in(it, range).is_empty())?.number
    notebook.show_line(selected else (before.count("\n") + 1))
    on.select(range)
  }

  fn undo_or_redo(key: KeyEvent) {
    before = copy notebook.draft
    match (shortcut_letter(key), key.shift) {
      (some("z"), false) => notebook.undo()
      (some("z"), true) | (some("y"), false) => notebook.redo()
      else => return
    }

    key.prevent_default()
    if notebook.draft != before { put_caret_on_line() }
  }

  // The browser's own Undo and Redo know nothing of what the page has written, and would garble it.
  // A script can run them with no beforeinput, and then the text has to be put back.
  fn refuse_history(input: Event) {
    if not type_of(input).starts_with("history") { return }
    input.prevent_default()
    input.stop_propagation()
    field = input.target?.as<HTMLTextAreaElement>() else return
    if field.value == notebook.draft.text { return }
    field.value = notebook.draft.text
    put_caret_on_line()
  }

  // `element` is around the text area. So a listener with `capture` runs before the text area's
  // own, and any other runs after it. Only that order matters, and not the order of these lines.
  fn listen(element: HTMLElement) {
    // The browser's Undo and Redo are stopped before the text area can take them for edits.
    element.on_beforeinput(input => refuse_history(input), capture: true)
    element.on_input(input => refuse_history(input), capture: true)

    // An edit has three stages. First, note the selection, which it's about to replace. The text
    // area makes the edits for Enter and Tab at keydown, and those have no beforeinput.
    element.on_keydown(_ => note_selected_lines(), capture: true)
    element.on_beforeinput(_ => note_selected_lines())
    element.on_beforeinput(input => note_whether_all_is_selected(input))
    element.on_compositionstart(start => note_whether_all_is_selected(start))
    element.on_paste(paste => note_whether_all_is_selected(paste))

    // Second, the text area has the new text and the notebook still has the old. Once the notebook
    // has the new one too, that's saved as a plain revision, so any other kind is reported now.
    element.on_input(input => classify_edit(input), capture: true)

    // Third, the notebook has the new text, and its history can be told.
    element.on_input(input => finish_edit(input))

    // The caret also moves with no edit.
    document.on_selectionchange(_ => follow_caret())
  }

  <div on.mount={listen(element)}>
    <notebook.TextArea
      id="editor"
      aria-label={say(:editor)}
      aria-describedby="editor-hint"
      on.keydown={undo_or_redo(event)}
      on.pointerup={follow_caret()}
      on.blur={notebook.end_step_of_typing()}
    />
  </div>
}
