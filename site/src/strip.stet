// The expanded word as a row of buttons, in which to select symbols by pointer or by keyboard.
import ./braid { Symbol }
import ./selection
import ./spelling { printed_symbol }
import ./words { say }

pub view Strip(word: [Symbol]) {
  var dragged_from: Int? = none
  var last_focused = 0

  // Only one symbol is a stop for the Tab key, since there may be hundreds.
  live tab_stop = min(@last_focused, word.size - 1)

  // A drag can end anywhere, even in another window.
  task end_drags {
    loop {
      await Window.wait_for(["pointerup", "pointercancel", "blur"])
      @dragged_from = none
    }
  }

  fn move_by_key(from: Int, key: KeyEvent) {
    to = match key.key {
      "ArrowLeft" => max(from - 1, 0)
      "ArrowRight" => min(from + 1, word.size - 1)
      "Home" => 0
      "End" => word.size - 1
      else => return
    }

    key.prevent_default()
    selection.step(from, to, key.shift)
    Window.focus("symbol-{to}")
  }

  <div class="strip" role="toolbar" aria-label={say(:symbols)}>
    for at, symbol in word key at {
      <button
        id="symbol-{at}"
        class="plain symbol math"
        tabindex={if at == @tab_stop { 0 } else { -1 }}
        aria-label={say(:symbol_at(printed_symbol(symbol), at + 1))}
        aria-pressed={selection.positions.has(at)}
        on.click={selection.tap(at, event.shift)}
        on.pointerdown={if event.button == 0 and not event.touch { @dragged_from = at }}
        on.pointerenter={if @dragged_from is some(from) { selection.stretch(from, at) }}
        on.focus={@last_focused = at}
        on.keydown={move_by_key(at, event)}
      >
        {printed_symbol(symbol)}
      </button>
    }
  </div>
}
