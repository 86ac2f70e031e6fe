// The drawing, and the controls around it.
import icons { Icon }
import ./joining
import ./notebook
import ./picture { Picture }
import ./words { say }

pub view Stage() {
  <section class="stage panel" aria-label={say(:drawing)}>
    <header>
      <h2>
        if notebook.line is some(line) { {say(:line(line.number))} } else { {say(:drawing)} }
      </h2>
      <LineArrow offset={-1} label={say(:previous_line)} icon={icons.chevron_up}/>
      <LineArrow offset={1} label={say(:next_line)} icon={icons.chevron_down}/>
      <StrandStepper/>
      <button class="primary small" on.click={joining.set_joined(not joining.is_joined)}>
        <Icon name={if joining.is_joined { icons.scissors } else { icons.refresh_cw }}/>
        {say(if joining.is_joined { :open_up } else { :join })}
      </button>
    </header>
    <div class="easel">
      if notebook.line is none {
        <p class="empty">{say(:nothing_typed)}</p>
      } else {
        <Picture/>
        if notebook.word is none { <p class="caution">{say(:drawn_up_to_mistake)}</p> }
      }
    </div>
  </section>
}

view LineArrow(offset: Int, label: Str, icon: icons.Drawing) {
  live target = notebook.derivation.lines.get(notebook.position + offset)

  <button
    class="ghost icon small"
    aria-label={label}
    disabled={@target is none}
    on.click={if @target is some(line) { notebook.show_line(line.number) }}
  >
    <Icon name={icon}/>
  </button>
}

view StrandStepper() {
  <div class="stepper">
    <button
      class="ghost icon small"
      aria-label={say(:remove_strand)}
      disabled={not notebook.can_remove_strand}
      on.click={notebook.remove_strand()}
    >
      <Icon name={icons.minus}/>
    </button>
    <output>{say(:strands(notebook.strands))}</output>
    <button
      class="ghost icon small"
      aria-label={say(:add_strand)}
      disabled={not notebook.can_add_strand}
      on.click={notebook.add_strand()}
    >
      <Icon name={icons.plus}/>
    </button>
  </div>
}
