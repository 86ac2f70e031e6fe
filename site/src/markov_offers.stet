// Which Markov moves to offer for a line, and how to write the one that's chosen.
import ./braid { Index, StrandCount, Symbol, fits, max_crossings }
import ./derivation { Derivation }
import ./drafts { Draft }
import ./markov { MarkovMove, find_markov_move, is_markov_move }
import ./new_lines { NewLine, with_lines_below }
import ./strand_counts { is_before_first_tilde }

// The symbols that stand before and after the part of a word that a move leaves alone.
pub data Ends { head: List<Symbol> = [], tail: List<Symbol> = [] }

// `next` is the word with the ends `to` in place of the ends `from`.
pub data MarkovOffer { move: MarkovMove, from: Ends, to: Ends, next: List<Symbol> }

// The Markov moves by a single symbol that leave the word no longer than `longest`.
pub fn markov_offers(
  word: [Symbol],
  strands: StrandCount,
  longest: Int = max_crossings,
) -> List<MarkovOffer> {
  claim every offer in result {
    is_markov_move(offer.move, word, offer.next, strands)
      and fits(offer.next, strands + offer.move.added_strands)
      and offer.next != word
      and offer.next.size <= longest
  }

  candidates(word, strands).filter(offer => {
    offer.next.size <= longest
      and offer.next != word
      and fits(offer.next, strands + offer.move.added_strands)
      and find_markov_move(word, offer.next, strands) == offer.move
  })
}

// There may be many conjugations, so they come last.
fn candidates(word: [Symbol], strands: StrandCount) -> List<MarkovOffer> {
  var changes = List<(MarkovMove, Ends, Ends)>()
  if (word.first(), word.last()) is (some(first), some(last)) {
    changes.push((:rotate, Ends { head: [first] }, Ends { tail: [first] }))
    changes.push((:rotate, Ends { tail: [last] }, Ends { head: [last] }))
    changes.push((:destabilize, Ends { tail: [last] }, Ends {}))
  }

  if Index.of(strands) is some(index) {
    for symbol in both_signs(index) { changes.push((:stabilize, Ends {}, Ends { tail: [symbol] })) }
  }

  if word.size >= 2 {
    changes.push((:conjugate, Ends { head: [word[0]], tail: [word[word.size - 1]] }, Ends {}))
  }

  for index in 1..strands {
    for symbol in both_signs(index) {
      changes.push((:conjugate, Ends {}, Ends { head: [symbol], tail: [symbol.inverse()] }))
    }
  }

  changes.map(((move, from, to)) => {
    kept = word[from.head.size..word.size - from.tail.size]
    MarkovOffer { move, from, to, next: to.head + kept + to.tail }
  })
}

fn both_signs(index: Index) -> List<Symbol> {
  [Symbol { index }, Symbol { index, is_inverse: true }]
}

// What the menu has for the line at position `at`.
pub fn markov_menu(derivation: Derivation, at: Int) -> List<MarkovOffer> {
  word = derivation.lines.get(at)?.word() else return []
  if detour(derivation, at).any(it => it.word.size > max_crossings) { return [] }
  markov_offers(word, derivation.strands[at])
}

// Writes `next`, with a tilde, below the line at `at` of the draft's derivation. The tilde parts
// that line from those below it, so a strand that only they need has to be kept in another way.
pub fn with_markov_line(
  draft: Draft,
  derivation: Derivation,
  at: Int,
  next: List<Symbol>,
) -> Draft {
  (line, strands) = (derivation.lines[at], derivation.strands[at])
  becomes_spare =
    is_before_first_tilde(derivation.lines, at) and derivation.strands_if_last[at] < strands
  added = detour(derivation, at) + [NewLine { word: next, has_tilde: true }]
  Draft {
    text: with_lines_below(draft.text, line, added),
    least_strands: if becomes_spare { strands } else { draft.least_strands },
    caret_line: line.number + added.size,
  }
}

// Lines that have started afresh after a gap can have no spare strands. So there the last strand is
// kept by inserting a pair of inverses on it, and cancelling them again.
fn detour(derivation: Derivation, at: Int) -> List<NewLine> {
  strands = derivation.strands[at]
  if is_before_first_tilde(derivation.lines, at) or derivation.strands_if_last[at] == strands {
    return []
  }

  word = derivation.lines[at].word() else return []
  [NewLine { word: word + both_signs(strands - 1) }, NewLine { word }]
}
