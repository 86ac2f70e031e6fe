// The derivation as it has been read: each line's symbols, and the verdict on each step.
import icons { Icon }
import ./braid { StrandCount, Symbol, shared_ends }
import ./line { Line }
import ./notebook
import ./search { Braid, Gap, missing_lines }
import ./spelling { printed }
import ./verdict { Reason, Verdict }
import ./words { explain, markov_name, name_of, say }

// As in style.css, which puts the derivation last on a screen that's any narrower.
fn is_wide() -> Bool { Window.matches_media("(min-width: 60rem)") }

pub view Steps() {
  // In one column the list has no scrolling of its own, and the page mustn't jump from the editor.
  task keep_the_line_in_view {
    restart on notebook.line?.number
    line = notebook.line else return
    if is_wide() { Window.scroll_into_view("line-{line.number}") }
  }

  <section class="derivation panel" aria-label={say(:derivation)}>
    <header><h2>{say(:derivation)}</h2></header>
    <ol class="steps" tabindex="-1">
      for position, line in notebook.derivation.lines key position {
        <li>
          <StepInto position={position}/>
          <LineButton line={line} is_current={position == notebook.position}/>
        </li>
      }
    </ol>
    <Conclusion/>
  </section>
}

// The verdict on the line on show, for a screen on which the derivation is out of sight.
pub view NearVerdict() {
  var is_needed = not is_wide()

  task follow_the_window {
    loop {
      await Window.wait_for(["resize"])
      @is_needed = not is_wide()
    }
  }

  if not @is_needed { return }

  line = notebook.line else return

  <div class="near-verdict">
    if line.reading is :mistake(mistake) {
      <p class="mistake">{explain(mistake.problem)}</p>
    } else {
      <StepInto position={notebook.position}/>
    }
  </div>
}

view LineButton(line: Line, is_current: Bool) {
  <button
    id="line-{line.number}"
    class="plain line"
    aria-current={if is_current { "step" }}
    on.click={notebook.show_line(line.number)}
  >
    <span class="line-number">{line.number}</span>
    if line.has_tilde { <span class="tilde">"~"</span> }
    match line.reading {
      :word(written) => <span class="math">{printed(written.map(it => it.symbol))}</span>
      :mistake(mistake) => <span class="mistake">{explain(mistake.problem)}</span>
    }
  </button>
}

// The first line has no step into it, so there this shows nothing.
view StepInto(position: Int) {
  lines = notebook.derivation.lines
  strands = notebook.derivation.strands
  verdict = notebook.derivation.verdicts.get(position - 1) else return

  <Step
    verdict={verdict}
    before={lines[position - 1]}
    after={lines[position]}
    strands={(strands[position - 1], strands[position])}
  />
}

view Step(verdict: Verdict, before: Line, after: Line, strands: (StrandCount, StrandCount)) {
  live one = before.word() else []
  live other = after.word() else []

  match verdict {
    :accepted(move) => <div class="step accepted">
      <Icon name={icons.check}/>
      <p>
        <strong>{name_of(move.kind)}</strong>
        <Change from={@one[move.at..move.end()]} to={move.replacement}/>
      </p>
    </div>
    :markov(move) => <div class="step accepted">
      <Icon name={icons.check}/>
      <p><strong>{markov_name(move)}</strong></p>
    </div>
    :rejected(reason) => {
      (from, to) =
        (Braid { word: @one, strands: strands.0 }, Braid { word: @other, strands: strands.1 })
      <Rejection reason={reason} above={before} gap={Gap { from, to, has_tilde: after.has_tilde }}/>
    }
    :restated => <div class="step"><Icon name={icons.equal}/><p>{say(:restated)}</p></div>
    :unchecked => <div class="step"><Icon name={icons.ellipsis}/><p>{say(:unchecked)}</p></div>
  }
}

// A question mark, and not a cross, since all that's known is that a step is missing.
view Rejection(reason: Reason, above: Line, gap: Gap) {
  var searched_in_vain: Gap? = none

  fn fill_gap() {
    match missing_lines(gap) {
      some(lines) => notebook.write_below(above, lines)
      none => @searched_in_vain = gap
    }
  }

  (one, other) = (gap.from.word, gap.to.word)
  (head, tail) = shared_ends(one, other)

  <div class="step rejected">
    <Icon name={icons.circle_question_mark}/>
    <p>
      <strong>{say(:rejected)}</strong>
      <Change from={one[head..one.size - tail]} to={other[head..other.size - tail]}/>
      if reason == :lacks_strand {
        <small>{say(:lacks_strand(above.number, gap.from.strands))}</small>" "
      }
      if reason == :lacks_tilde { <small>{say(:lacks_tilde)}</small>" " }
      <small>
        {say(if gap.has_tilde { :rejected_link_hint } else { :rejected_hint })}
      </small>
      " "
      <span role="status">
        if @searched_in_vain == gap {
          <small>{say(:search_failed)}</small>
        } else {
          <button class="link" on.click={fill_gap()}>{say(:search)}</button>
        }
      </span>
    </p>
  </div>
}

view Change(from: [Symbol], to: [Symbol]) {
  " " <span class="math">"{printed(from)} → {printed(to)}"</span> " "
}

view Conclusion() {
  live lines = notebook.derivation.lines
  live strands = notebook.derivation.strands
  live conclusion = notebook.derivation.conclusion()

  <p class="conclusion" class.shown={@conclusion is :equal(_) | :same_link(_)} role="status">
    match @conclusion {
      :no_steps => "{say(:no_steps)}"
      :equal(
        moves
      ) => "{say(:shown_equal(@lines[0].number, @lines[@lines.size - 1].number, moves))}"
      :same_link(moves) => {
        last = @lines.size - 1
        "{say(:shown_same_link(@lines[0].number, @strands[0], @lines[last].number, @strands[last], moves))}"
      }
      :gap(step) => "{say(:gap(@lines[step].number, @lines[step + 1].number))}"
    }
  </p>
}
