// Looks for moves that fill a gap in a derivation. It only proposes lines, which are then checked
// like any others. It gives up after a while, so finding nothing proves nothing.
import ./braid { StrandCount, Symbol, max_crossings, shared_ends, strands_needed }
import ./offers { insertions, rewrites }

type Word = List<Symbol>

// How many symbols one attempt may write, which keeps it to a fraction of a second.
const effort = 1_000_000

// The words that go between `from` and `to`, each one move from the last.
pub fn bridge(from: [Symbol], to: [Symbol]) -> List<Word>? {
  // The shared ends needn't move, and leaving them out makes the search far smaller.
  (head, tail) = shared_ends(from, to)
  (start, goal) = (from[head..from.size - tail], to[head..to.size - tail])
  longest = min(max(start.size, goal.size) + 2, max_crossings - head - tail)

  // Most gaps need no insertions beyond those that undo a cancellation from the other side.
  route = try (route_between(start, goal, 0) else route_between(start, goal, longest))
  between = route.filter(word => word != start and word != goal)
  between.map(word => from[..head] + word + from[from.size - tail..])
}

// Every move can be undone, so this spreads out from both ends until they meet. It only inserts
// where that leaves a word no longer than `longest`.
fn route_between(start: [Symbol], goal: [Symbol], longest: Int) -> List<Word>? {
  strands = strands_needed(start + goal)
  var sides = [Explored(start), Explored(goal)], spent = 0
  while spent < effort {
    turn = if sides[1].is_done()
        or (not sides[0].is_done() and sides[0].size() <= sides[1].size()) {
      0
    } else {
      1
    }

    word = try sides[turn].next()
    for neighbor in neighbors(word, strands, longest) {
      spent += neighbor.size + 1
      sides[turn].add(neighbor, copy word)
      if sides[1 - turn].came_from.has(neighbor) {
        return sides[0].way_back(neighbor).reversed() + sides[1].way_back(neighbor)[1..]
      }
    }
  }

  none
}

fn neighbors(word: [Symbol], strands: StrandCount, longest: Int) -> List<Word> {
  var moves = rewrites(word)
  if word.size + 2 <= longest {
    for at in 0..=word.size { moves.append(insertions(word, at, strands)) }
  }

  moves.map(move => move.apply(word))
}

// The words that have been reached from one end, and those whose neighbors are still to be tried.
type Explored { came_from: Map<Word, Word?> = Map(), waiting: Deque<Word> = Deque() }

fn Explored.new(origin: [Symbol]) -> Explored {
  var explored = Explored {}
  explored.add(copy origin, none)
  explored
}

fn Explored.size(self) -> Int { @came_from.size }

fn Explored.is_done(self) -> Bool { @waiting.is_empty() }

fn Explored.next(edit self) -> Word? { @waiting.pop_front() }

fn Explored.add(edit self, word: Word, take parent: Word?) {
  if @came_from.has(word) { return }
  @came_from[word] = parent
  @waiting.push_back(word)
}

fn Explored.way_back(self, from: Word) -> List<Word> {
  var way: List<Word> = [from]
  while @came_from.get(way[way.size - 1]) is some(some(parent)) { way.push(parent) }
  way
}
