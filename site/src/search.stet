// Looks for moves that fill a gap in a derivation. It only proposes lines, which are then checked
// like any others. It gives up after a while, so finding nothing proves nothing.
import ./braid { StrandCount, Symbol, max_crossings, shared_ends, strands_needed }
import ./markov_offers { markov_offers }
import ./moves { find_move }
import ./new_lines { NewLine }
import ./offers { insertions, rewrites }

pub type Word = List<Symbol>

pub data Braid { word: Word, strands: StrandCount }

// A rejected step. `has_tilde` is about the line that it goes to.
pub data Gap { from: Braid, to: Braid, has_tilde: Bool }

// How many symbols one attempt may write, which keeps it to a fraction of a second.
const effort = 1_000_000

// The lines to write in a gap. They lead to the strands that the line below already has.
pub fn missing_lines(gap: Gap) -> List<NewLine>? {
  if gap.from.strands == gap.to.strands and bridge(gap.from.word, gap.to.word) is some(words) {
    return words.map(word => NewLine { word })
  }

  if not gap.has_tilde { return none }
  longest = min(max(gap.from.word.size, gap.to.word.size) + 2, max_crossings)
  route = try route_across(gap, longest)
  List.filled_by(route.size - 2, at => {
    NewLine { word: route[at + 1], has_tilde: find_move(route[at], route[at + 1]) is none }
  })
}

// The words that go between `from` and `to`, each one move from the last, with no Markov move.
fn bridge(from: [Symbol], to: [Symbol]) -> List<Word>? {
  // The shared ends needn't move, and leaving them out makes the search far smaller.
  (head, tail) = shared_ends(from, to)
  (start, goal) = (from[head..from.size - tail], to[head..to.size - tail])
  longest = min(max(start.size, goal.size) + 2, max_crossings - head - tail)

  strands = strands_needed(start + goal)
  gap = Gap {
    from: Braid { word: start, strands },
    to: Braid { word: goal, strands },
    has_tilde: false,
  }

  route = try route_across(gap, longest)
  between = route.filter(word => word != start and word != goal)
  between.map(word => from[..head] + word + from[from.size - tail..])
}

// Most gaps need no word to grow, except to undo a move from the other side.
fn route_across(gap: Gap, longest: Int) -> List<Word>? {
  route = try (route_between(gap, 0) else route_between(gap, longest))
  route.map(it => it.word)
}

// Every move can be undone, so this spreads out from both ends until they meet. It only lengthens a
// word where that leaves it no longer than `longest`.
fn route_between(gap: Gap, longest: Int) -> List<Braid>? {
  var sides = [Explored(gap.from), Explored(gap.to)], spent = 0
  while spent < effort {
    turn = if sides[1].is_done()
        or (not sides[0].is_done() and sides[0].size() <= sides[1].size()) {
      0
    } else {
      1
    }

    reached = try sides[turn].next()
    var near = neighbors(reached.word, reached.strands, longest)
      .map(word => Braid { word, strands: reached.strands })
    if gap.has_tilde { near.append(markov_neighbors(reached, longest, sides[turn])) }

    for neighbor in near {
      spent += neighbor.word.size + 1
      sides[turn].add(neighbor, copy reached)
      if sides[1 - turn].came_from.has(neighbor) {
        return sides[0].way_back(neighbor).reversed() + sides[1].way_back(neighbor)[1..]
      }
    }
  }

  none
}

fn neighbors(word: [Symbol], strands: StrandCount, longest: Int) -> List<Word> {
  var moves = rewrites(word)
  if word.size + 2 <= longest {
    for at in 0..=word.size { moves.append(insertions(word, at, strands)) }
  }

  moves.map(move => move.apply(word))
}

// The menu's moves, and the rotations by more than one symbol.
fn markov_neighbors(from: Braid, longest: Int, explored: Explored) -> List<Braid> {
  (word, strands) = (from.word, from.strands)
  var near = markov_offers(word, strands, longest: max(word.size, longest))
    .map(it => Braid { word: it.next, strands: strands + it.move.added_strands })
  for cut in 2..word.size - 1 {
    rotated = Braid { word: word[cut..] + word[..cut], strands }

    // The further rotations are reached from that one, so each is written only once.
    if explored.came_from.has(rotated) { break }
    near.push(rotated)
  }

  near
}

// The braids that have been reached from one end, and those whose neighbors are still to be tried.
type Explored { came_from: Map<Braid, Braid?> = Map(), waiting: Deque<Braid> = Deque() }

fn Explored.new(origin: Braid) -> Explored {
  var explored = Explored {}
  explored.add(origin, none)
  explored
}

fn Explored.size(self) -> Int { @came_from.size }

fn Explored.is_done(self) -> Bool { @waiting.is_empty() }

fn Explored.next(edit self) -> Braid? { @waiting.pop_front() }

fn Explored.add(edit self, reached: Braid, take parent: Braid?) {
  if @came_from.has(reached) { return }
  @came_from[reached] = parent
  @waiting.push_back(reached)
}

fn Explored.way_back(self, from: Braid) -> List<Braid> {
  var way: List<Braid> = [from]
  while @came_from.get(way[way.size - 1]) is some(some(parent)) { way.push(parent) }
  way
}
