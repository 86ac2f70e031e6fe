// The field in which the text is typed. It tells the notebook what the browser's events there mean.
import browser
import ./journal { Edit }
import ./notation { Span }
import ./notebook
import ./shelf { Change }
import ./words { say }

// The browser's name for an edit, such as "insertFromPaste" or "historyUndo".
fn type_of(input: Event) -> Text { input.as<InputEvent>()?.input_type else "" }

// The letter of a key that's pressed with Ctrl or Cmd. On a keyboard that has no Latin letters, it
// goes by the key's place. Ctrl with Alt is how some keyboards type accents.
fn shortcut_letter(key: KeyEvent) -> Text? {
  if key.alt or not (key.ctrl or key.meta) { return none }
  letter = if key.key.size == 1 { key.key[..] } else { try key.code.strip_prefix("Key") }
  letter.lower_ascii()
}

fn line_at(field: HTMLTextAreaElement, position: Int) -> Int {
  String.slice(field.value, 0, position).count("\n") + 1
}

// Spaces and blank lines around the selection don't count.
fn is_all_selected(field: HTMLTextAreaElement) -> Bool {
  (start, end) = (field.selection_start, field.selection_end)
  start < end and String.slice(field.value, start, end).trim() == field.value.trim()
}

// The drawing follows the caret, which a new text in the field would otherwise send to its end.
fn put_caret_on_line() {
  lines = notebook.draft.text.split('\n').list()
  Window.place_caret("editor", lines[..notebook.draft.caret_line.clamp(0, lines.size)].join("\n"))
}

// `on.select` gets the part of the text that's selected, which is empty for a plain caret.
// `on.remove` gets what a deletion, or typing over everything, leaves, before `draft` has it.
pub view Field(on.select: Span, on.remove: (Text, Change)) {
  var selected_lines = (1, 1)
  var is_overwriting = false

  fn note_selection() {
    field = document.active_element?.as<HTMLTextAreaElement>() else return
    @selected_lines = (line_at(field, field.selection_start), line_at(field, field.selection_end))
  }

  fn note_overwriting(event: Event) {
    // An input method selects what it has composed so far, each time that it replaces it.
    if event.as<InputEvent>()?.is_composing == true { return }
    field = event.target?.as<HTMLTextAreaElement>() else return
    @is_overwriting = is_all_selected(field)
  }

  fn note_removal(input: Event) {
    field = input.target?.as<HTMLTextAreaElement>() else return

    // On a phone, Backspace in a word may come as a shorter composition.
    is_shortened = type_of(input) == "insertCompositionText"
      and field.value.char_count() < notebook.draft.text.char_count()
    if @is_overwriting and type_of(input).starts_with("insert") {
      on.remove((field.value, :overwritten))
    } else if is_shortened or type_of(input).starts_with("delete") {
      on.remove((field.value, :deleted))
    }

    @is_overwriting = false
  }

  fn note_edit(input: Event) {
    field = input.target?.as<HTMLTextAreaElement>() else return
    change = Edit {
      selected: @selected_lines,
      caret_line: line_at(field, field.selection_end),
      is_typed: not type_of(input).starts_with("insertFrom"),
    }

    notebook.note_edit(change)
    follow_caret()
  }

  fn follow_caret() {
    field = document.active_element?.as<HTMLTextAreaElement>() else return
    before = String.slice(field.value, 0, field.selection_start)
    range = Span { start: before.size, end: String.slice(field.value, 0, field.selection_end).size }

    // A drag often starts or ends on the line above the symbols that it's meant for.
    selected =
      notebook.derivation.lines.first_where(it => not it.symbols_in(range).is_empty())?.number
    notebook.show_line(selected else (before.count("\n") + 1))
    on.select(range)
  }

  fn undo_or_redo(key: KeyEvent) {
    before = copy notebook.draft
    match (shortcut_letter(key), key.shift) {
      (some("z"), false) => notebook.undo()
      (some("z"), true) | (some("y"), false) => notebook.redo()
      else => return
    }

    key.prevent_default()
    if notebook.draft != before { put_caret_on_line() }
  }

  // The browser's own Undo and Redo know nothing of what the page has written, and would garble it.
  // A script can run them with no beforeinput, and then the text has to be put back.
  fn refuse_history(input: Event) {
    if not type_of(input).starts_with("history") { return }
    input.prevent_default()
    input.stop_propagation()
    field = input.target?.as<HTMLTextAreaElement>() else return
    if field.value == notebook.draft.text { return }
    field.value = notebook.draft.text
    put_caret_on_line()
  }

  fn listen(element: HTMLElement) {
    element.on_beforeinput(input => refuse_history(input), capture: true)
    element.on_input(input => refuse_history(input), capture: true)
    document.on_selectionchange(_ => follow_caret())
    element.on_beforeinput(_ => note_selection())
    element.on_beforeinput(input => note_overwriting(input))
    element.on_compositionstart(start => note_overwriting(start))
    element.on_paste(paste => note_overwriting(paste))
    element.on_input(input => note_removal(input), capture: true)

    // The field makes the edits for Enter and Tab itself, and those have no beforeinput.
    element.on_keydown(_ => note_selection(), capture: true)
    element.on_input(input => note_edit(input))
  }

  <div on.mount={listen(element)}>
    <notebook.TextArea
      id="editor"
      aria-label={say(:editor)}
      aria-describedby="editor-hint"
      on.keydown={undo_or_redo(event)}
      on.pointerup={follow_caret()}
      on.blur={notebook.end_step_of_typing()}
    />
  </div>
}
