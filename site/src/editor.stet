// The panel in which the derivation is typed.
import icons { Icon }
import ./earlier_work
import ./field { Field }
import ./notebook
import ./selection
import ./steps { NearVerdict }
import ./words { say }

pub view Editor() {
  <section class="editor panel">
    <header>
      <h2>{say(:editor)}</h2>
      <button
        class="ghost icon small"
        aria-label={say(:undo)}
        disabled={not notebook.can_undo}
        on.click={notebook.undo()}
      >
        <Icon name={icons.undo_2}/>
      </button>
      <button
        class="ghost icon small"
        aria-label={say(:redo)}
        disabled={not notebook.can_redo}
        on.click={notebook.redo()}
      >
        <Icon name={icons.redo_2}/>
      </button>
    </header>
    <Field
      on.select={selection.select_text(value)}
      on.delete={earlier_work.shelve(value, :deleted)}
      on.overwrite={earlier_work.shelve(value, :overwritten)}
    />
    <NearVerdict/>
    <p id="editor-hint" class="hint">{say(:editor_hint)}</p>
  </section>
}
