// The help sheet: the notation, the moves and the conventions for signs.
import icons { Icon }
import widgets/dialog
import ./notation
import ./offers { rewrites }
import ./spelling { printed }
import ./thumbnail { Thumbnail }
import ./words { name_of, say }

pub view Help(on.close) {
  <dialog.Dialog class="help" aria-label={say(:help)} on.close={on.close()}>
    <header>
      <h2>{say(:help_writing)}</h2>
      <button class="ghost icon" aria-label={say(:close)} on.click={on.close()}>
        <Icon name={icons.x}/>
      </button>
    </header>
    <dl class="notation">
      <Spellings texts={["s1", "σ₁", `\sigma_1`]} meaning={say(:help_generator)}/>
      <Spellings texts={["s1^-1", "s1'", "σ₁⁻¹"]} meaning={say(:help_inverse)}/>
      <Spellings texts={["s1^3", "(s1 s2)^-2"]} meaning={say(:help_power)}/>
      <Spellings texts={["e", "1", "[]"]} meaning={say(:help_identity)}/>
      <Spellings texts={["1 -2", "[1, -2]", `{1,-2}`]} meaning={say(:help_list)}/>
      <Spellings texts={["[1]", `{1}`]} meaning={say(:help_lone_one)}/>
      <Spellings texts={["# …"]} meaning={say(:help_comment)}/>
    </dl>
    <h2>{say(:help_moves)}</h2>
    <p>{say(:help_steps)}</p>
    <SampleMove line="s1 s1'" rule={say(:help_cancel)}/>
    <SampleMove line="s1 s3" rule={say(:help_commute)}/>
    <SampleMove line="s1 s2 s1" rule={say(:help_slide)}/>
    <h2>{say(:help_closure)}</h2>
    <p>{say(:help_linking)}</p>
    <h2>{say(:markov_moves)}</h2>
    <p>{say(:help_tilde)}</p>
    <MarkovRule name={say(:rotate)} formula="A B ~ B A" rule={say(:help_rotate)}/>
    <MarkovRule name={say(:conjugate)} formula="w ~ A w A⁻¹" rule={say(:help_conjugate)}/>
    <MarkovRule name={say(:stabilize)} formula="w ~ w σₙ, w ~ w σₙ⁻¹" rule={say(:help_stabilize)}/>
    <MarkovRule
      name={say(:destabilize)}
      formula="w σₙ ~ w, w σₙ⁻¹ ~ w"
      rule={say(:help_destabilize)}
    />
  </dialog.Dialog>
}

view Spellings(texts: [Str], meaning: Str) {
  <dt>
    for nth, text in texts key nth { <code>{text}</code> }
  </dt>
  <dd>{meaning}</dd>
}

view SampleMove(line: Str, rule: Str) {
  word = notation.readable_start(line)
  move = rewrites(word).first() else return

  <div class="sample">
    <Thumbnail from={word} to={move.replacement} row_inks={[0, 1, 2, 3]}/>
    <p>
      <strong>{name_of(move.kind)}</strong>" "
      <span class="math">"{printed(word)} = {printed(move.replacement)}"</span>
      <br/>
      {rule}
    </p>
  </div>
}

view MarkovRule(name: Str, formula: Str, rule: Str) {
  <p class="markov-rule">
    <strong>{name}</strong>" "<span class="math">{formula}</span><br/>{rule}
  </p>
}
