// What's counted about the braid on show, or about its closure.
import extra/data_table
import ./joining
import ./linking { Linking }
import ./notebook
import ./spelling { loop_name, signed }
import ./words { say }

pub view Facts() {
  <aside class="facts panel">
    if notebook.word is none {
      <p class="hint">{say(:no_facts)}</p>
    } else if joining.is_joined {
      <Loops/>
    } else {
      <OpenBraid/>
    }
  </aside>
}

view OpenBraid() {
  live weave = notebook.weave

  <h2>{say(:open_braid)}</h2>
  <dl class="figures">
    <div><dt>{say(:crossings)}</dt><dd>{@weave.crossings.size}</dd></div>
    <div><dt>{say(:writhe)}</dt><dd>{signed(@weave.writhe())}</dd></div>
  </dl>
  <h3>{say(:arrivals)}</h3>
  <ul class="arrivals">
    for strand in 0..@weave.strands {
      row = @weave.arrivals.find(strand) else continue
      <li><span class="bead ink-{strand}">{strand + 1}</span>" → {row + 1}"</li>
    }
  </ul>
  <p class="hint">{say(:join_hint)}</p>
}

view Loops() {
  live loops = joining.closure.loops

  <h2>{say(:loops(@loops.size))}</h2>
  <ul class="loops">
    for number, strands in @loops key number {
      list = strands.sorted().map(strand => "{strand + 1}").join(", ")
      <li><Bead number={number}/>" {say(:loop_strands(strands.size, list))}"</li>
    }
  </ul>
  if @loops.size == 1 { <p class="hint">{say(:knot_hint)}</p> } else { <LinkingNumbers/> }
}

view LinkingNumbers() {
  live columns = [
    data_table.column("pair", say(:pair), width: 96, has_data: false),
    data_table.column("number", say(:linking_number), width: 104, numeric: true),
  ]
  live table =
    data_table.table(joining.pairs, pair => "{pair.first} {pair.second}", @columns, is_paged: false)

  <data_table.Table table={@table} label={say(:linking_numbers)} cards={false} class="linkings">
    view cell(pair, field) {
      if field == "pair" { <PairButton pair={pair}/> } else { {signed(pair.number)} }
    }
  </data_table.Table>
  <div class="working" role="status">
    if joining.spotlight is some(pair) {
      <p>{say(:pair_crossings(pair.positive, pair.negative))}</p>
      <p class="sum">"({pair.positive} − {pair.negative}) ÷ 2 = {signed(pair.number)}"</p>
      if pair.number == 0 { <p class="hint">{say(:zero_hint)}</p> }
    } else {
      <p class="hint">{say(:pair_hint)}</p>
    }
  </div>
}

view PairButton(pair: Linking) {
  <button
    class="plain pair row-link"
    aria-label={say(:show_pair(loop_name(pair.first), loop_name(pair.second)))}
    aria-pressed={joining.spotlight == pair}
    on.click={joining.toggle_spotlight(pair)}
  >
    <Bead number={pair.first}/>
    <Bead number={pair.second}/>
  </button>
}

view Bead(number: Int) { <span class="bead ink-{number}">{loop_name(number)}</span> }
