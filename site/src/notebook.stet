// The derivation that's being written, and the line of it that's on show.
import browser
import extra/code_view
import ./braid { StrandCount, Symbol, max_strands, strands_needed }
import ./derivation { Derivation, Line, NewLine, end_of_run, strands_afresh }
import ./drafts { Draft }
import ./examples { Example }
import ./journal { Edit, Journal }
import ./markov_offers { with_markov_line }
import ./notation { Span }
import ./shelf { Change }
import ./words { say }
import ./weave { Weave }

const first_example = Example.full_twist
const untouched_drafts: List<Draft> = first_example.draft_in_each_language()

pub var draft = first_example.draft()
var history = Journal(@draft)

pub live derivation = Derivation(@draft.text, least_strands: @draft.least_strands)
pub live position = @derivation.position_near(@draft.caret_line)
pub live line: Line? = @derivation.lines.get(@position)
pub live word: List<Symbol>? = @line?.word()

live drawn_word: List<Symbol> = match @line {
  some(line) =>
    line.word() else notation.readable_start(@draft.text[line.span.start..line.span.end])
  none => []
}

pub live strands =
  max(@derivation.strands.get(@position) else @draft.least_strands, strands_needed(@drawn_word))

pub live weave = Weave(@drawn_word, @strands)

// Only the lines before the first tilde can be given spare strands.
live takes_spare_strands = @line is none or @position < end_of_run(@derivation.lines, 0)
live fewest_strands = max(strands_afresh(@derivation.lines, 0), strands_needed(@drawn_word))
pub live can_add_strand = @takes_spare_strands and @strands < max_strands
pub live can_remove_strand = @takes_spare_strands and @strands > @fewest_strands

live marks = @derivation.lines.filter_map(line => {
  :mistake(mistake) = line.reading else return none
  code_view.Mark { line: line.number, start: mistake.source.start, end: mistake.source.end }
})

pub live can_undo = @history.can_undo(@draft)
pub live can_redo = @history.can_redo(@draft)

// It's as on a first visit, though that may have been in the other language.
pub live is_untouched = untouched_drafts.has(@draft) and not @can_undo and not @can_redo

pub fn start_over() { start_from(first_example.draft()) }

// There's then nothing to undo or redo.
pub fn start_from(first: Draft) {
  @draft = first
  @history = Journal(first)
}

// Replaces the draft, as one step that can be undone.
pub fn change_to(next: Draft) { @history.change(edit @draft, next) }

pub fn undo() { @history.undo(edit @draft) }

pub fn redo() { @history.redo(edit @draft) }

// Goes on to `next` from the line on show, and writes it there unless it's already the next line.
pub fn continue_with(next: List<Symbol>) {
  current = @line else return
  if @derivation.lines.get(@position + 1) is some(below) and below.word() == next {
    return show_line(below.number)
  }

  write_below(current, [NewLine { word: next }])
}

// The same for a Markov move, whose line needs a tilde.
pub fn continue_by_markov(next: List<Symbol>) {
  if @derivation.lines.get(@position + 1) is some(below)
      and below.has_tilde
      and below.word() == next {
    return show_line(below.number)
  }

  change_to(with_markov_line(@draft, @derivation, @position, next))
}

// Shows the first of the new lines.
pub fn write_below(above: Line, lines: [NewLine]) {
  text = above.followed_by(lines, @draft.text)
  change_to(Draft { ..@draft, text, caret_line: above.number + 1 })
}

pub fn show_line(number: Int) { @draft.caret_line = number }

pub fn add_strand() { @draft.least_strands = min(@strands + 1, max_strands) }

// Once the spare strands have gone, the count follows the words again.
pub fn remove_strand() {
  @draft.least_strands = if @strands - 1 > @fewest_strands { @strands - 1 } else { 1 }
}

// The browser's name for an edit, such as "insertFromPaste" or "historyUndo".
fn type_of(input: Event) -> Text { input.as<InputEvent>()?.input_type else "" }

// The letter of a key that's pressed with Ctrl or Cmd. On a keyboard that has no Latin letters, it
// goes by the key's place. Ctrl with Alt is how some keyboards type accents.
fn shortcut_letter(key: KeyEvent) -> Text? {
  if key.alt or not (key.ctrl or key.meta) { return none }
  letter = if key.key.size == 1 { key.key[..] } else { try key.code.strip_prefix("Key") }
  letter.lower_ascii()
}

fn line_at(field: HTMLTextAreaElement, position: Int) -> Int {
  String.slice(field.value, 0, position).count("\n") + 1
}

// Spaces and blank lines around the selection don't count.
fn is_all_selected(field: HTMLTextAreaElement) -> Bool {
  (start, end) = (field.selection_start, field.selection_end)
  start < end and String.slice(field.value, start, end).trim() == field.value.trim()
}

// The drawing follows the caret, which a new text in the field would otherwise send to its end.
fn put_caret_on_line() {
  lines = @draft.text.split('\n').list()
  Window.place_caret("editor", lines[..@draft.caret_line.clamp(0, lines.size)].join("\n"))
}

// This is here, and not with the other views, since only this file can tie a field to `draft`.
// `on.select` gets the part of the text that's selected, which is empty for a plain caret.
// `on.remove` gets what a deletion, or typing over everything, leaves, before `draft` has it.
pub view Field(on.select: Span, on.remove: (Text, Change)) {
  var selected_lines = (1, 1)
  var is_overwriting = false

  fn note_selection() {
    field = document.active_element?.as<HTMLTextAreaElement>() else return
    @selected_lines = (line_at(field, field.selection_start), line_at(field, field.selection_end))
  }

  fn note_overwriting(event: Event) {
    // An input method selects what it has composed so far, each time that it replaces it.
    if event.as<InputEvent>()?.is_composing == true { return }
    field = event.target?.as<HTMLTextAreaElement>() else return
    @is_overwriting = is_all_selected(field)
  }

  fn note_removal(input: Event) {
    field = input.target?.as<HTMLTextAreaElement>() else return

    // On a phone, Backspace in a word may come as a shorter composition.
    is_shortened = type_of(input) == "insertCompositionText"
      and field.value.char_count() < @draft.text.char_count()
    if @is_overwriting and type_of(input).starts_with("insert") {
      on.remove((field.value, :overwritten))
    } else if is_shortened or type_of(input).starts_with("delete") {
      on.remove((field.value, :deleted))
    }

    @is_overwriting = false
  }

  fn note_edit(input: Event) {
    field = input.target?.as<HTMLTextAreaElement>() else return
    change = Edit {
      selected: @selected_lines,
      caret_line: line_at(field, field.selection_end),
      is_typed: not type_of(input).starts_with("insertFrom"),
    }

    @history.note(change, @draft)
    follow_caret()
  }

  fn follow_caret() {
    field = document.active_element?.as<HTMLTextAreaElement>() else return
    before = String.slice(field.value, 0, field.selection_start)
    range = Span { start: before.size, end: String.slice(field.value, 0, field.selection_end).size }

    // A drag often starts or ends on the line above the symbols that it's meant for.
    selected = @derivation.lines.first_where(it => not it.symbols_in(range).is_empty())?.number
    @draft.caret_line = selected else (before.count("\n") + 1)
    on.select(range)
  }

  fn undo_or_redo(key: KeyEvent) {
    before = copy @draft
    match (shortcut_letter(key), key.shift) {
      (some("z"), false) => undo()
      (some("z"), true) | (some("y"), false) => redo()
      else => return
    }

    key.prevent_default()
    if @draft != before { put_caret_on_line() }
  }

  // The browser's own Undo and Redo know nothing of what the page has written, and would garble it.
  // A script can run them with no beforeinput, and then the text has to be put back.
  fn refuse_history(input: Event) {
    if not type_of(input).starts_with("history") { return }
    input.prevent_default()
    input.stop_propagation()
    field = input.target?.as<HTMLTextAreaElement>() else return
    if field.value == @draft.text { return }
    field.value = @draft.text
    put_caret_on_line()
  }

  fn listen(element: HTMLElement) {
    element.on_beforeinput(input => refuse_history(input), capture: true)
    element.on_input(input => refuse_history(input), capture: true)
    document.on_selectionchange(_ => follow_caret())
    element.on_beforeinput(_ => note_selection())
    element.on_beforeinput(input => note_overwriting(input))
    element.on_compositionstart(start => note_overwriting(start))
    element.on_paste(paste => note_overwriting(paste))
    element.on_input(input => note_removal(input), capture: true)

    // The field makes the edits for Enter and Tab itself, and those have no beforeinput.
    element.on_keydown(_ => note_selection(), capture: true)
    element.on_input(input => note_edit(input))
  }

  <div on.mount={listen(element)}>
    <code_view.CodeField
      id="editor"
      aria-label={say(:editor)}
      aria-describedby="editor-hint"
      value={edit @draft.text}
      marks={@marks}
      on.keydown={undo_or_redo(event)}
      on.pointerup={follow_caret()}
      on.blur={@history.settle(@draft)}
    />
  </div>
}
