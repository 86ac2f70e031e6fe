// The panel in which symbols are selected and rewritten.
import icons { Icon }
import ./notebook
import ./selection
import ./strip { Strip }
import ./words { say }

pub view Bench() {
  <section class="bench panel" aria-label={say(:rewrite)} tabindex="-1">
    <header>
      <h2>{say(:rewrite)}</h2>
      <Strip word={notebook.word else []}/>
      <button
        class="ghost icon small"
        aria-label={say(:clear_selection)}
        disabled={selection.positions.is_empty()}
        on.click={selection.clear()}
      >
        <Icon name={icons.x}/>
      </button>
    </header>
    <p class="hint">{say(:select_hint)}</p>
  </section>
}
