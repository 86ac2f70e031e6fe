// The derivation that's being written, and the line of it that's on show.
import browser
import extra/code_view
import extra/undo { History }
import ./braid { StrandCount, Symbol, max_strands, strands_needed }
import ./derivation { Derivation, Line }
import ./examples { Example }
import ./notation { Span }
import ./words { say }
import ./weave { Weave }

const first_example = Example.full_twist

// There are more strands than `least_strands` if the words need them.
pub data Draft { text: Text, least_strands: StrandCount = 1, caret_line: Int = 1 }

pub var draft = Draft { text: first_example.text(), caret_line: first_example.opening_line() }
var history = History<Draft>.new()

// The draft as the history last saw it. Whatever has been typed since then is one step to undo.
var settled = @draft

pub live derivation = Derivation(@draft.text)
pub live position = @derivation.position_near(@draft.caret_line)
pub live line: Line? = @derivation.lines.get(@position)
pub live word: List<Symbol>? = @line?.word()

live drawn_word: List<Symbol> = match @line {
  some(line) =>
    line.word() else notation.readable_start(@draft.text[line.span.start..line.span.end])
  none => []
}

pub live fewest_strands = max(@derivation.strands_needed(), strands_needed(@drawn_word))
pub live strands = max(@draft.least_strands, @fewest_strands)
pub live weave = Weave(@drawn_word, @strands)

live marks = @derivation.lines.filter_map(line => {
  :mistake(mistake) = line.reading else return none
  code_view.Mark { line: line.number, start: mistake.source.start, end: mistake.source.end }
})

live has_typing = @draft.text != @settled.text
pub live can_undo = @has_typing or @history.can_undo()
pub live can_redo = not @has_typing and @history.can_redo()

fn settle() {
  if @has_typing { @history.record(@settled) }
  @settled = @draft
}

pub fn start_from(first: Draft) {
  @draft = first
  @settled = first
}

// Replaces the draft, as one step that can be undone.
pub fn change_to(next: Draft) {
  settle()
  @history.change(edit @draft, it => it = copy next)
  @settled = @draft
}

pub fn undo() {
  settle()
  @history.undo(edit @draft)
  @settled = @draft
}

pub fn redo() {
  settle()
  @history.redo(edit @draft)
  @settled = @draft
}

// Goes on to `next` from the line on show, and writes it there unless it's already the next line.
pub fn continue_with(next: List<Symbol>) {
  current = @line else return
  if @derivation.lines.get(@position + 1) is some(below) and below.word() == next {
    return show_line(below.number)
  }

  write_below(current, [next])
}

// Shows the first of the new lines.
pub fn write_below(above: Line, words: [List<Symbol>]) {
  text = above.followed_by(words, @draft.text)
  change_to(Draft { ..@draft, text, caret_line: above.number + 1 })
}

pub fn show_line(number: Int) { @draft.caret_line = number }

pub fn add_strand() { @draft.least_strands = min(@strands + 1, max_strands) }

// Once the spare strands have gone, the count follows the words again.
pub fn remove_strand() {
  @draft.least_strands = if @strands - 1 > @fewest_strands { @strands - 1 } else { 1 }
}

// This is here, and not with the other views, since only this file can tie a field to `draft`.
// `on.select` gets the part of the text that's selected, which is empty for a plain caret.
pub view Field(on.select: Span) {
  fn follow_caret() {
    field = document.active_element?.as<HTMLTextAreaElement>() else return
    before = String.slice(field.value, 0, field.selection_start)
    range = Span { start: before.size, end: String.slice(field.value, 0, field.selection_end).size }

    // A drag often starts or ends on the line above the symbols that it's meant for.
    selected = @derivation.lines.first_where(it => not it.symbols_in(range).is_empty())?.number
    @draft.caret_line = selected else (before.count("\n") + 1)
    on.select(range)
  }

  <div on.mount={document.on_selectionchange(_ => follow_caret())}>
    <code_view.CodeField
      aria-label={say(:editor)}
      aria-describedby="editor-hint"
      value={edit @draft.text}
      marks={@marks}
      on.input={follow_caret()}
      on.pointerup={follow_caret()}
      on.blur={settle()}
    />
  </div>
}
