// The panel in which symbols are selected and rewritten.
import icons { Icon }
import widgets/menus
import ./braid { Symbol, max_crossings }
import ./joining
import ./markov_offers { Ends, markov_menu }
import ./moves { Move }
import ./notebook
import ./offers { insertions, offers }
import ./selection
import ./spelling { printed, printed_symbol }
import ./strip { Strip }
import ./thumbnail { Thumbnail }
import ./weave { Weave }
import ./words { markov_name, name_of, say }

pub view Bench() {
  <section class="bench panel" aria-label={say(:rewrite)} tabindex="-1">
    <header>
      <h2>{say(:rewrite)}</h2>
      <Strip word={notebook.word else []}/>
      <MarkovMenu/>
      <button
        class="ghost icon small"
        aria-label={say(:clear_selection)}
        disabled={selection.positions.is_empty()}
        on.click={selection.clear()}
      >
        <Icon name={icons.x}/>
      </button>
    </header>
    <div class="choices">
      match (notebook.word, selection.positions) {
        (some([]), _) => <div class="advice">
          <p class="hint">{say(:empty_word)}</p>
          <InsertMenu label={say(:insert)} word={[]} at={0}/>
        </div>
        (some(word), [_, ..]) => <Choices word={word} selected={selection.positions}/>
        else => <p class="empty">{say(:select_hint)}</p>
      }
    </div>
  </section>
}

view Choices(word: [Symbol], selected: [Int]) {
  live offered = offers(word, selected)
  live advice = if @offered.moves.is_empty() {
    say(:no_rewrites)
  } else {
    say(if @offered.reaches_out { :reaches_out } else { :choose_rewrite(@offered.moves.size) })
  }

  <div class="advice">
    <p class="hint">{@advice}</p>
    <InsertMenu label={say(:insert_before)} word={word} at={selected.first() else 0}/>
    <InsertMenu label={say(:insert_after)} word={word} at={(selected.last() else -1) + 1}/>
  </div>
  <ul class="offers">
    for move in @offered.moves key move.at { <li><Offer move={move} word={word}/></li> }
  </ul>
}

view Offer(move: Move, word: [Symbol]) {
  replaced = word[move.at..move.end()]
  arriving = Weave(word[..move.at], notebook.strands).arrivals

  // The move's own undoing appears in its place, and a double click isn't meant for that.
  <button class="offer" on.click={if event.click_count < 2 { make(move) }}>
    <Thumbnail
      from={replaced}
      to={move.replacement}
      row_inks={arriving.map(it => joining.inks[it])}
    />
    <span>
      <strong>{name_of(move.kind)}</strong>" "
      <small>{say(:span(move.at + 1, move.end()))}</small>" "
      <span class="math">"{printed(replaced)} → {printed(move.replacement)}"</span>
    </span>
  </button>
}

view InsertMenu(label: Str, word: [Symbol], at: Size) {
  caption = label

  <menus.Menu class="ghost small" disabled={notebook.strands == 1 or word.size + 2 > max_crossings}>
    view label() { <Icon name={icons.plus}/>{caption} }
    for nth, move in insertions(word, at, notebook.strands) key nth {
      <menus.MenuItem on.click={make(move)}>
        <span class="math">{printed(move.replacement)}</span>
      </menus.MenuItem>
    }
  </menus.Menu>
}

view MarkovMenu() {
  live offered = markov_menu(notebook.derivation, notebook.position)

  <menus.Menu class="ghost small" disabled={@offered.is_empty()}>
    view label() { {say(:markov_moves)}<Icon name={icons.chevron_down}/> }
    for nth, offer in @offered key nth {
      <menus.MenuItem on.click={notebook.continue_by_markov(offer.next)}>
        "{markov_name(offer.move)} "
        <span class="math">"{around_w(offer.from)} → {around_w(offer.to)}"</span>
      </menus.MenuItem>
    }
  </menus.Menu>
}

// The rest of the word is just "w", so that an item is short however long the word is.
fn around_w(ends: Ends) -> Text {
  (ends.head.map(printed_symbol) + ["w"] + ends.tail.map(printed_symbol)).join(" ")
}

// The new symbols stay selected, to show what has changed.
fn make(move: Move) {
  word = notebook.word else return
  notebook.continue_with(move.apply(word))
  selection.select(List.filled_by(move.replacement.size, offset => move.at + offset))
}
