// Drawn derivations that mix moves, near misses, gaps and tildes, checked against a plain model.
import ./braid { Symbol }
import ./closure { Closure }
import ./derivation { Derivation }
import ./linking { linkings }
import ./moves { find_move }
import ./notation { Style }
import ./offers { rewrites }
import ./rule_helpers { Sketch, SmallIndex, word_of }
import ./spelling { typed, typed_in }
import ./verdict { Verdict }
import ./weave { Weave }

pub type Change =
  | rewrite
  | insert
  | rotate
  | wrap
  | wrap_twice
  | trim
  | grow
  | append
  | shrink
  | typo

pub data Turn { change: Change, index: SmallIndex, is_inverse: Bool, has_tilde: Bool }
pub type Turns = List<Turn> where it.size <= 6
pub data Walk { start: Sketch, turns: Turns, least_strands: SmallIndex }

data Row { word: List<Symbol>?, has_tilde: Bool }

fn needs(word: [Symbol]) -> Int { (word.map(it => Int(it.index)).max() else 0) + 1 }

fn turned(word: List<Symbol>, turn: Turn) -> List<Symbol> {
  (symbol, s1) = (Symbol { index: turn.index, is_inverse: turn.is_inverse }, Symbol { index: 1 })
  cut = min(Int(turn.index), word.size)
  match turn.change {
    :rewrite => rewrites(word).last()?.apply(word) else word
    :insert => word + [symbol, symbol.inverse()]
    :rotate => word[cut..] + word[..cut]
    :wrap => [symbol] + word + [symbol.inverse()]
    :wrap_twice => [symbol, s1] + word + [s1.inverse(), symbol.inverse()]
    :trim if word.size >= 2 => copy word[1..word.size - 1]
    :grow => word + [Symbol { ..symbol, index: needs(word) }]
    :append => word + [symbol]
    :shrink if word.size >= 1 => copy word[..word.size - 1]
    else => word
  }
}

fn Walk.rows(self) -> List<Row> {
  var word = word_of(@start)
  var rows: List<Row> = [Row { word, has_tilde: false }]
  for turn in @turns {
    word = turned(word, turn)
    rows.push(Row {
      word: if turn.change == :typo { none } else { word },
      has_tilde: turn.has_tilde,
    })
  }

  rows
}

fn text_of(rows: [Row]) -> Text {
  rows
    .map(row => "{if row.has_tilde { "~" } else { "=" }} {row.word.map(it => typed(it)) else "x"}")
    .join("\n")
}

pub fn Walk.text(self) -> Text { text_of(@rows()) }

pub fn Walk.derivation(self) -> Derivation { Derivation(@text(), least_strands: @least_strands) }

fn is_conjugated(inner: [Symbol], outer: [Symbol]) -> Bool {
  if outer.size < 2 or outer[0] != outer[outer.size - 1].inverse() { return false }
  outer[1..outer.size - 1] == inner or is_conjugated(inner, outer[1..outer.size - 1])
}

fn stabilized(word: List<Symbol>, strands: Int) -> List<List<Symbol>> {
  if needs(word) > strands { return [] }
  [false, true].map(is_inverse => word + [Symbol { index: strands, is_inverse }])
}

// The step's name and the strands after it, unless it's a gap.
fn model_step(above: Row, row: Row, strands: Int) -> (Text, Int)? {
  (one, other) = (try above.word, try row.word)
  if one == other { return ("restated", strands) }
  if row.has_tilde and stabilized(one, strands).has(other) { return ("stabilize", strands + 1) }
  if needs(other) > strands { return none }
  if find_move(one, other) is some(move) { return (move.kind.name, strands) }
  if not row.has_tilde { return none }
  if stabilized(other, strands - 1).has(one) { return ("destabilize", strands - 1) }
  if is_conjugated(one, other) or is_conjugated(other, one) { return ("conjugate", strands) }
  if List.filled_by(one.size, cut => one[cut..] + one[..cut]).has(other) {
    return ("rotate", strands)
  }

  none
}

fn model_afresh(rows: [Row]) -> Int {
  own = needs(rows[0].word else [])
  if rows.size == 1 or rows[1].has_tilde { own } else { max(own, model_afresh(rows[1..])) }
}

fn name_of(verdict: Verdict) -> Text {
  match verdict {
    :accepted(move) => move.kind.name
    :markov(move) => move.name
    :restated => "restated"
    :rejected(_) | :unchecked => "gap"
  }
}

test "the verdicts and the strands are those of the plain model" (walks: List<Walk>) {
  for walk in walks {
    (rows, derivation) = (walk.rows(), walk.derivation())
    var strands = max(Int(walk.least_strands), model_afresh(rows))
    expect derivation.strands[0] == strands
    for at in 1..rows.size {
      after_gap = if rows[at].has_tilde {
        model_afresh(rows[at..])
      } else {
        max(strands, needs(rows[at].word else []))
      }

      (name, next) = model_step(rows[at - 1], rows[at], strands) else ("gap", after_gap)
      expect name_of(derivation.verdicts[at - 1]) == name and derivation.strands[at] == next
      strands = next
    }
  }
}

test "a derivation is judged the same, whichever of its lines are lists" (
  walks: List<(Walk, List<Style>)>,
) {
  for (walk, styles) in walks {
    var lines = List<Text>()
    for at, row in walk.rows() {
      text = row.word.map(it => typed_in(styles.get(at) else :bare, it)) else "[1"
      lines.push("{if row.has_tilde { "~" } else { "=" }} {text}")
    }

    mixed = Derivation(lines.join("\n"), least_strands: walk.least_strands)
    plain = walk.derivation()
    expect mixed.lines.map(it => it.word()) == plain.lines.map(it => it.word())
    expect mixed.verdicts == plain.verdicts and mixed.strands == plain.strands
    expect mixed.conclusion() == plain.conclusion()
  }
}

test "a tilde is suggested just where writing one gets the step accepted" (walks: List<Walk>) {
  for walk in walks {
    for step, verdict in walk.derivation().verdicts {
      var marked = copy walk
      marked.turns[step].has_tilde = true
      is_mended = verdict.is_gap() and not marked.derivation().verdicts[step].is_gap()
      expect (verdict == :rejected(:lacks_tilde)) == is_mended
    }
  }
}

// For each loop, its linking numbers with the others, in an order that doesn't depend on their
// names.
fn linking_at(derivation: Derivation, at: Int) -> List<List<Int>> {
  closure = Closure(Weave(derivation.lines[at].word() else [], derivation.strands[at]))
  pairs = linkings(closure)
  List
    .filled_by(closure.loops.size, own => {
      pairs.filter(it => it.first == own or it.second == own).map(it => it.number).sorted()
    })
    .sorted()
}

test "no accepted step changes the loops or their linking numbers" (walks: List<Walk>) {
  for walk in walks {
    derivation = walk.derivation()
    for step, verdict in derivation.verdicts {
      if not verdict.is_gap() {
        expect linking_at(derivation, step) == linking_at(derivation, step + 1)
      }
    }
  }
}
