part of invariance

// Color one closure by its loops, and carry that to the other. Each loop there has a single color,
// and every color is used, so it has no fewer loops. The same goes the other way. So they have as
// many, no two loops share a color, and the colors are the renaming.
proof fn colorings_give_a_renaming(one: Closure, other: Closure) {
  require carries(one.weave.word, one.loop_of, other.weave.word, other.weave.strands)
  require carries(other.weave.word, other.loop_of, one.weave.word, one.weave.strands)
  claim one.loops.size == other.loops.size
  claim any names: [Int] { is_renaming(names, one, other) }

  loops_are_a_coloring(one)
  loops_are_a_coloring(other)
  prove every colors: [Int] {
    if are_loops_carried(other, one, colors) { other.loops.size <= one.loops.size }
  } by {
    every_name_is_used(other, one, colors)
  }

  prove every colors: [Int] {
    if are_loops_carried(one, other, colors) {
      one.loops.size == other.loops.size and is_renaming(names_of(other, colors), one, other)
    }
  } by {
    the_colors_rename(one, other, colors)
  }
}

spec fn are_loops_carried(one: Closure, other: Closure, colors: [Int]) -> Bool {
  colors.size == other.weave.strands
    and is_carried(one.weave.word, one.loop_of, other.weave.word, colors)
}

// The color of each loop's first strand.
spec fn names_of(closure: Closure, colors: [Int]) -> [Int] {
  require colors.size == closure.weave.strands

  closure.loops.map(strands => colors[strands[0]])
}

proof fn loops_are_a_coloring(closure: Closure) {
  claim is_closed(closure.weave.word, closure.loop_of)

  rows_follow_strands(closure.weave.word, closure.loop_of)
}

proof fn a_loop_has_one_color(closure: Closure, colors: [Int]) {
  require colors.size == closure.weave.strands and is_closed(closure.weave.word, colors)
  claim every strand, number in closure.loop_of {
    colors[strand] == names_of(closure, colors)[number]
  }

  rows_follow_strands(closure.weave.word, colors)
  prove every strands in closure.loops {
    every strand in strands { colors[strand] == colors[strands[0]] }
  } by {
    a_cycle_has_one_label(strands, closure.weave.arrivals, colors)
  }
}

proof fn every_name_is_used(one: Closure, other: Closure, colors: [Int]) {
  require are_loops_carried(one, other, colors)
  claim every name in 0..one.loops.size { names_of(other, colors).has(name) }
  claim one.loops.size <= other.loops.size

  a_loop_has_one_color(other, colors)
  prove every name in 0..one.loops.size { names_of(other, colors).has(name) } by {
    prove one.loop_of[one.loops[name][0]] == name
  }

  counting_names(names_of(other, colors), one.loops.size)
}

proof fn counting_names(names: [Int], count: Int) {
  require count >= 0 and every name in 0..count { names.has(name) }
  claim count <= names.size and if count == names.size { is_shuffle(names) }

  pigeonhole(range_list(0, count), name => name, names)
}

proof fn the_colors_rename(one: Closure, other: Closure, colors: [Int]) {
  require are_loops_carried(one, other, colors) and other.loops.size <= one.loops.size
  claim one.loops.size == other.loops.size and is_renaming(names_of(other, colors), one, other)

  names = names_of(other, colors)
  every_name_is_used(one, other, colors)
  counting_names(names, one.loops.size)
  a_loop_has_one_color(other, colors)
  prove every first in 0..names.size {
    every second in 0..names.size {
      first == second
        or passes_over(other.weave.crossings, other.loop_of, first, second)
          == passes_over(one.weave.crossings, one.loop_of, names[first], names[second])
    }
  } by {
    winding_is_linking(
      one,
      one.loop_of,
      (names[first], names[second]),
      (names[first], names[second]),
      one.weave.word.size,
    )
    winding_is_linking(
      other,
      colors,
      (first, second),
      (names[first], names[second]),
      other.weave.word.size,
    )
  }
}

// If two colors mark just two loops, they wind as those loops link, over the first `done` symbols.
proof fn winding_is_linking(
  closure: Closure,
  colors: [Int],
  loops: (Int, Int),
  names: (Int, Int),
  done: Int,
) {
  require colors.size == closure.weave.strands and 0 <= done <= closure.weave.word.size
  require every strand, number in closure.loop_of {
    (colors[strand] == names.0) == (number == loops.0)
      and (colors[strand] == names.1) == (number == loops.1)
  }

  claim passes_over(closure.weave.crossings[..done], closure.loop_of, loops.0, loops.1)
    == winding(closure.weave.word[..done], colors, names.0, names.1)

  if done == 0 { return }
  winding_is_linking(closure, colors, loops, names, done - 1)
  rows_follow_strands(closure.weave.word[..done - 1], colors)
}
