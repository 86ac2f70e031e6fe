// Joins each row's right-hand end to its left-hand end, and finds the loops that this makes.
import ./weave { Weave, is_shuffle }

pub type Closure {
  pub readonly weave: Weave,
  // The strands of each loop. Each one's start is joined to the end of the next.
  pub readonly loops: List<List<Int>>,
  // For each strand, the position of its loop in `loops`.
  pub readonly loop_of: List<Int>,
}
  // Each loop is a single closed curve, and each strand is in just one, so their count is exact.
  claim every strands in @loops { is_cycle(strands, @weave.arrivals) }
  claim @loop_of.size == @weave.strands
  claim every strand, number in @loop_of {
    0 <= number < @loops.size and @loops[number].has(strand)
  }
  claim every number, strands in @loops {
    every strand in strands { @loop_of[strand] == number }
  }
  claim every row, strand in @weave.arrivals { @loop_of[strand] == @loop_of[row] }

// Each item leads to the next, and the last is the first that leads back to the start.
pub spec fn is_cycle(items: [Int], next: [Int]) -> Bool {
  items.size > 0
    and (every item in items { 0 <= item < next.size })
    and (every at in 1..items.size { items[at] == next[items[at - 1]] and items[at] != items[0] })
    and next[items[items.size - 1]] == items[0]
}

pub fn Closure.new(take weave: Weave) -> Closure {
  claim identical(result.weave, weave)

  unseen = -1
  var loops = List<List<Int>>(), loop_of = List.filled(weave.strands, unseen)
  for start in 0..weave.strands {
    invariant loop_of.size == weave.strands
    invariant every strand in 0..start { loop_of[strand] != unseen }
    invariant every strand, number in loop_of {
      number == unseen or (0 <= number < loops.size and loops[number].has(strand))
    }

    // Joined strands are labeled together, so a cycle from an unseen strand meets no earlier loop.
    invariant every row, strand in weave.arrivals { loop_of[strand] == loop_of[row] }

    if loop_of[start] != unseen { continue }

    strands = cycle_from(start, weave.arrivals)
    proof a_cycle_has_one_label(strands, weave.arrivals, loop_of)
    loop_of = relabeled(loop_of, strands, loops.size)
    loops.push(strands)
  }

  Closure { weave, loops, loop_of }
}

fn cycle_from(start: Int, next: [Int]) -> List<Int> {
  require 0 <= start < next.size
  proved require is_shuffle(next)
  claim is_cycle(result, next) and result[0] == start
  claim every item in 0..next.size { result.has(next[item]) == result.has(item) }

  var items: List<Int> = [start], last = start
  while next[last] != start {
    invariant items.size > 0 and items[0] == start and items[items.size - 1] == last

    last = next[last]
    items.push(last)
  }

  items
}

fn relabeled(labels: [Int], items: [Int], label: Int) -> List<Int> {
  claim result.size == labels.size
  claim every item in 0..labels.size {
    result[item] == if items.has(item) { label } else { labels[item] }
  }

  List.filled_by(labels.size, item => if items.has(item) { label } else { labels[item] })
}

pub proof fn a_cycle_has_one_label(items: [Int], next: [Int], labels: [Int]) {
  require is_shuffle(next) and is_cycle(items, next) and labels.size == next.size
  require every item, following in next { labels[following] == labels[item] }
  claim every at in 0..items.size { labels[items[at]] == labels[items[0]] }
}
