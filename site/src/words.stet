// Everything that the page says.
import messages

pub table Say                                 | text: Literal? {
  title                                       | `Braid Word Viewer`
  editor                                      | `Braid words`
  editor_hint                                 | `One word to a line. s1 takes the top strand over the second, and s1^-1 takes it under.`
  line(number: Int)                           | `Line {number}`
  drawing                                     | `Drawing`
  braid_picture(strands: Int, crossings: Int) | `A braid of {strands, plural, one {# strand} other {# strands}} with {crossings, plural, one {# crossing} other {# crossings}}`
  strands(count: Int)                         | `{count, plural, one {# strand} other {# strands}}`
  add_strand                                  | `Add a strand`
  remove_strand                               | `Remove a strand`
  nothing_typed                               | `Type a word, such as s1 s2 s1, to see its braid.`
  drawn_up_to_mistake                         | `This line has a mistake, so only the part before it is drawn.`

  // The closure.
  join                                        | `Join the ends`
  open_up                                     | `Open the ends`
  ring_picture(loops: Int, crossings: Int)    | `A closed braid of {loops, plural, one {# loop} other {# loops}} with {crossings, plural, one {# crossing} other {# crossings}}`
  open_braid                                  | `The open braid`
  crossings                                   | `Crossings`
  writhe                                      | `Sum of signs`
  arrivals                                    | `Where each strand ends`
  join_hint                                   | `Join the ends to close this braid into a knot or a link.`
  no_facts                                    | `There's nothing to count until this line can be read.`
  loops(count: Int)                           | `{count, plural, one {One loop: a knot} other {# loops: a link}}`
  loop_strands(count: Int, list: Text)        | `{count, plural, one {strand {list}} other {strands {list}}}`
  knot_hint                                   | `A linking number needs two loops, so a knot has none.`
  linking_numbers                             | `Linking numbers`
  pair                                        | `Loops`
  linking_number                              | `Linking`
  show_pair(first: Text, second: Text)        | `Show where {first} and {second} cross`
  pair_hint                                   | `Choose a pair to see the crossings that are counted.`
  pair_sum(positive: Int, negative: Int, number: Text) | `({positive} right-handed − {negative} left-handed) ÷ 2 = {number}`
  zero_hint                                   | `A linking number of 0 doesn't prove that two loops come apart.`
}

pub Say is translated
