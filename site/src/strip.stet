// The expanded word as a row of buttons, in which to select symbols by pointer or by keyboard.
import ./braid { Symbol }
import ./selection
import ./spelling { printed_symbol }
import ./words { say }

pub view Strip(word: [Symbol]) {
  var dragged_from: Int? = none
  var has_dragged = false
  var last_focused = 0

  // Only one symbol is a stop for the Tab key, since there may be hundreds.
  live tab_stop = min(@last_focused, word.size - 1)

  // A drag can end anywhere, even in another window.
  task end_drags {
    loop {
      await Window.wait_for(["pointerup", "pointercancel", "blur"])
      @dragged_from = none
    }
  }

  fn press(at: Int, pointer: PointerEvent) {
    @has_dragged = false
    if pointer.button == 0 and not pointer.touch { @dragged_from = at }
  }

  fn drag_to(at: Int) {
    from = @dragged_from else return
    @has_dragged = true
    selection.stretch(from, at)
  }

  // A drag that comes back to where it began ends in a click, which would unselect that symbol.
  fn click(at: Int, pointer: PointerEvent) {
    is_by_key = pointer.click_count == 0
    if is_by_key or not @has_dragged { selection.tap(at, pointer.shift) }
  }

  fn move_by_key(from: Int, key: KeyEvent) {
    to = match key.key {
      "ArrowLeft" => max(from - 1, 0)
      "ArrowRight" => min(from + 1, word.size - 1)
      "Home" => 0
      "End" => word.size - 1
      else => return
    }

    key.prevent_default()
    selection.step(from, to, key.shift)
    Window.focus("symbol-{to}")
  }

  <div class="strip" role="toolbar" aria-label={say(:symbols)}>
    for at, symbol in word key at {
      <button
        id="symbol-{at}"
        class="plain symbol math"
        tabindex={if at == @tab_stop { 0 } else { -1 }}
        aria-label={say(:symbol_at(printed_symbol(symbol), at + 1))}
        aria-pressed={selection.positions.has(at)}
        on.click={click(at, event)}
        on.pointerdown={press(at, event)}
        on.pointerenter={drag_to(at)}
        on.focus={@last_focused = at}
        on.keydown={move_by_key(at, event)}
      >
        {printed_symbol(symbol)}
      </button>
    }
  </div>
}
