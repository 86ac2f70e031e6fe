// The derivation that's being written, and the line of it that's on show.
import extra/code_view
import ./braid { StrandCount, Symbol, max_strands, strands_needed }
import ./derivation { Derivation }
import ./drafts { Draft }
import ./examples { Example }
import ./journal { Edit, Journal }
import ./line { Line }
import ./markov_offers { with_markov_line }
import ./new_lines { NewLine, with_lines_below }
import ./strand_counts { is_before_first_tilde, strands_afresh }
import ./weave { Weave }
import ./notation

const first_example = Example.full_twist
const untouched_drafts: List<Draft> = first_example.draft_in_each_language()

pub var draft = first_example.draft()
var history = Journal(@draft)

pub live derivation = Derivation(@draft.text, least_strands: @draft.least_strands)
pub live position = @derivation.position_near(@draft.caret_line)
pub live line: Line? = @derivation.lines.get(@position)
pub live word: List<Symbol>? = @line?.word()

live drawn_word: List<Symbol> = match @line {
  some(line) =>
    line.word() else notation.readable_start(@draft.text[line.span.start..line.span.end])
  none => []
}

pub live strands =
  max(@derivation.strands.get(@position) else @draft.least_strands, strands_needed(@drawn_word))

pub live weave = Weave(@drawn_word, @strands)

live takes_spare_strands = @line is none or is_before_first_tilde(@derivation.lines, @position)
live fewest_strands = max(strands_afresh(@derivation.lines, 0), strands_needed(@drawn_word))
pub live can_add_strand = @takes_spare_strands and @strands < max_strands
pub live can_remove_strand = @takes_spare_strands and @strands > @fewest_strands

live marks = @derivation.lines.filter_map(line => {
  :mistake(mistake) = line.reading else return none
  code_view.Mark { line: line.number, start: mistake.source.start, end: mistake.source.end }
})

pub live can_undo = @history.can_undo(@draft)
pub live can_redo = @history.can_redo(@draft)

// It's as on a first visit, though that may have been in the other language.
pub live is_untouched = untouched_drafts.has(@draft) and not @can_undo and not @can_redo

pub fn start_over() { start_from(first_example.draft()) }

// There's then nothing to undo or redo.
pub fn start_from(first: Draft) {
  @draft = first
  @history = Journal(first)
}

// Replaces the draft, as one step that can be undone.
pub fn change_to(next: Draft) { @history.change(edit @draft, next) }

// Tells the history of an edit that the draft already has.
pub fn note_edit(change: Edit) { @history.note(change, @draft) }

pub fn end_step_of_typing() { @history.settle(@draft) }

pub fn undo() { @history.undo(edit @draft) }

pub fn redo() { @history.redo(edit @draft) }

// Goes on to `next` from the line on show, and writes it there unless it's already the next line.
pub fn continue_with(next: List<Symbol>) {
  current = @line else return
  if @derivation.lines.get(@position + 1) is some(below) and below.word() == next {
    return show_line(below.number)
  }

  write_below(current, [NewLine { word: next }])
}

// The same for a Markov move, whose line needs a tilde.
pub fn continue_by_markov(next: List<Symbol>) {
  if @derivation.lines.get(@position + 1) is some(below)
      and below.has_tilde
      and below.word() == next {
    return show_line(below.number)
  }

  change_to(with_markov_line(@draft, @derivation, @position, next))
}

// Shows the first of the new lines.
pub fn write_below(above: Line, lines: [NewLine]) {
  text = with_lines_below(@draft.text, above, lines)
  change_to(Draft { ..@draft, text, caret_line: above.number + 1 })
}

pub fn show_line(number: Int) { @draft.caret_line = number }

pub fn add_strand() { @draft.least_strands = min(@strands + 1, max_strands) }

// Once the spare strands have gone, the count follows the words again.
pub fn remove_strand() {
  @draft.least_strands = if @strands - 1 > @fewest_strands { @strands - 1 } else { 1 }
}

// Only this file can tie a field to `draft`. What happens in that field is up to field.stet.
pub view TextArea(...textarea) {<code_view.CodeField value={edit @draft.text} marks={@marks} .../>}
