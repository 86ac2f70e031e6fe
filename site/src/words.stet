// Everything that the page says.
import messages

pub table Say                                 | text: Literal? {
  title                                       | `Braid Word Viewer`
  editor                                      | `Braid words`
  editor_hint                                 | `One word to a line. s1 takes strand 1 over strand 2, and s1^-1 takes it under.`
  line(number: Int)                           | `Line {number}`
  drawing                                     | `Drawing`
  braid_picture(strands: Int, crossings: Int) | `A braid of {strands, plural, one {# strand} other {# strands}} with {crossings, plural, one {# crossing} other {# crossings}}`
  strands(count: Int)                         | `{count, plural, one {# strand} other {# strands}}`
  add_strand                                  | `Add a strand`
  remove_strand                               | `Remove a strand`
  nothing_typed                               | `Type a word, such as s1 s2 s1, to see its braid.`
  drawn_up_to_mistake                         | `This line has a mistake, so only the part before it is drawn.`
}

pub Say is translated
