// The derivation that's being written, and the line of it that's on show.
import browser
import extra/code_view
import ./braid { StrandCount, Symbol, max_strands, strands_needed }
import ./derivation { Derivation, Line }
import ./notation { Span }
import ./words { say }
import ./weave { Weave }

const first_text = """
  # A full twist is two half twists.
  (s1 s2)^3
  = s1 s2 s1 s1 s2 s1
  = (s1 s2 s1)^2
  """

pub var text: Text = first_text

// There are more strands than this if the words need them.
var least_strands: StrandCount = 1
var caret_line = 1

pub live derivation = Derivation(@text)
pub live position = @derivation.position_near(@caret_line)
pub live line: Line? = @derivation.lines.get(@position)
pub live word: List<Symbol>? = @line?.word()

live drawn_word: List<Symbol> = match @line {
  some(line) => line.word() else notation.readable_start(@text[line.span.start..line.span.end])
  none => []
}

pub live fewest_strands = max(@derivation.strands_needed(), strands_needed(@drawn_word))
pub live strands = max(@least_strands, @fewest_strands)
pub live weave = Weave(@drawn_word, @strands)

live marks = @derivation.lines.filter_map(line => {
  :mistake(mistake) = line.reading else return none
  code_view.Mark { line: line.number, start: mistake.source.start, end: mistake.source.end }
})

pub fn show_line(number: Int) { @caret_line = number }

pub fn add_strand() { @least_strands = min(@strands + 1, max_strands) }

// Once the spare strands have gone, the count follows the words again.
pub fn remove_strand() {
  @least_strands = if @strands - 1 > @fewest_strands { @strands - 1 } else { 1 }
}

// This is here, and not with the other views, since only this file can tie a field to `text`.
// `on.select` gets the part of the text that's selected, which is empty for a plain caret.
pub view Field(on.select: Span) {
  fn follow_caret() {
    field = document.active_element?.as<HTMLTextAreaElement>() else return
    before = String.slice(field.value, 0, field.selection_start)
    @caret_line = before.count("\n") + 1
    on.select(Span {
      start: before.size,
      end: String.slice(field.value, 0, field.selection_end).size,
    })
  }

  <div on.mount={document.on_selectionchange(_ => follow_caret())}>
    <code_view.CodeField
      aria-label={say(:editor)}
      aria-describedby="editor-hint"
      value={edit @text}
      marks={@marks}
      on.input={follow_caret()}
      on.click={follow_caret()}
    />
  </div>
}
