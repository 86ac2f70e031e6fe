// Everything that the page says.
import messages
import ./braid { max_crossings, max_strands }
import ./markov { MarkovMove }
import ./moves { Kind }
import ./notation { Problem }

pub table Say                                  | text: Literal? {
  title                                        | `Braid Word Viewer`
  editor                                       | `Braid words`
  editor_hint                                  | `One word to a line. s1 takes the top strand over the second, and s1^-1 takes it under.`
  line(number: Int)                            | `Line {number}`
  drawing                                      | `Drawing`
  braid_picture(strands: Int, crossings: Int)  | `A braid of {strands, plural, one {# strand} other {# strands}} with {crossings, plural, one {# crossing} other {# crossings}}`
  strands(count: Int)                          | `{count, plural, one {# strand} other {# strands}}`
  add_strand                                   | `Add a strand`
  remove_strand                                | `Remove a strand`
  nothing_typed                                | `Type a word, such as s1 s2 s1, to see its braid.`
  drawn_up_to_mistake                          | `This line has a mistake, so only the part before it is drawn.`
  more_left                                    | `More to the left`
  more_right                                   | `More to the right`

  // The closure.
  join                                         | `Join the ends`
  open_up                                      | `Open the ends`
  ring_picture(loops: Int, crossings: Int)     | `A closed braid of {loops, plural, one {# loop} other {# loops}} with {crossings, plural, one {# crossing} other {# crossings}}`
  open_braid                                   | `The open braid`
  crossings                                    | `Crossings`
  writhe                                       | `Sum of signs`
  arrivals                                     | `Where each strand ends`
  join_hint                                    | `Join the ends to close this braid into a knot or a link.`
  no_facts                                     | `There's nothing to count until this line can be read.`
  loops(count: Int)                            | `{count, plural, one {One loop: a knot} other {# loops: a link}}`
  loop_strands(count: Int, list: Text)         | `{count, plural, one {strand {list}} other {strands {list}}}`
  knot_hint                                    | `A linking number needs two loops, so a knot has none.`
  linking_numbers                              | `Linking numbers`
  pair                                         | `Loops`
  linking_number                               | `Linking`
  show_pair(first: Text, second: Text)         | `Show where {first} and {second} cross`
  pair_hint                                    | `Choose a pair to see the crossings that are counted.`
  pair_crossings(positive: Int, negative: Int) | `Their crossings: {positive} right-handed and {negative} left-handed.`
  zero_hint                                    | `A linking number of 0 doesn't prove that two loops come apart.`

  // The derivation.
  derivation                                   | `Derivation`
  cancel                                       | `Cancel inverses`
  insert                                       | `Insert inverses`
  commute                                      | `Swap far crossings`
  slide                                        | `Braid relation`
  rotate                                       | `Rotate`
  conjugate                                    | `Conjugate`
  stabilize                                    | `Stabilize`
  destabilize                                  | `Destabilize`
  restated                                     | `The same symbols, so no move is made`
  rejected                                     | `Not one move`
  rejected_hint                                | `The two lines may still be the same braid.`
  rejected_link_hint                           | `The closures may still be the same link.`
  lacks_strand(line: Int, strands: Int)        | `This move needs more strands, and line {line} has only {strands, plural, one {# strand} other {# strands}}.`
  lacks_tilde                                  | `It would be accepted as a Markov move if this line began with “~”.`
  unchecked                                    | `Not checked until both lines can be read`
  no_steps                                     | `Write one word below another, and the step between them will be checked.`
  shown_equal(first: Int, last: Int, moves: Int) | `Lines {first} and {last} are the same braid, {moves, plural, =0 {with no moves} one {by # move} other {by # moves}}.`
  shown_same_link(first: Int, from: Int, last: Int, to: Int, moves: Int) | `Line {first} on {from, plural, one {# strand} other {# strands}} and line {last} on {to} close to the same link, by {moves, plural, one {# move} other {# moves}}.`
  gap(from: Int, to: Int)                      | `There's a gap from line {from} to line {to}, so this shows nothing yet, either way.`

  // Mistakes in a word.
  unexpected(text: Text)                       | `“{text}” doesn't belong here. Symbols look like s1, s2^-1 or (s1 s2)^3.`
  missing_symbol                               | `Something is missing here. Write out every symbol, as in s1 s2 s3.`
  missing_index                                | `A symbol needs a number, as in s1.`
  bad_index(most: Int)                         | `Symbols go from s1 to s{most}.`
  missing_power                                | `A power is a whole number, as in s1^3 or s1^-1.`
  unclosed_group                               | `This bracket is never closed.`
  second_mark(text: Text)                      | `Start a new line for the word after “{text}”.`
  not_in_list(text: Text)                      | `“{text}” doesn't belong here. A list is the whole word, with spaces or commas between its numbers, as in 1 -2 or [1, -2].`
  missing_number                               | `A number is missing here. Lists look like 1 -2 or [1, -2].`
  bad_number(most: Int)                        | `A list's numbers go from 1 to {most}, or from -1 to -{most}, with spaces or commas between them.`
  too_long(most: Int)                          | `A word can have up to {most} crossings.`
  too_deep                                     | `There are too many brackets inside one another.`

  // Selecting and rewriting.
  rewrite                                      | `Rewrite`
  symbols                                      | `Symbols`
  symbol_at(symbol: Text, position: Int)       | `{symbol} at {position}`
  select_hint                                  | `Select a few symbols here, in the text or in the drawing, to see their rewrites.`
  clear_selection                              | `Clear the selection`

  reaches_out                                  | `The selection has no rewrite by itself, but it does with its neighbors.`
  no_rewrites                                  | `No relation rewrites these symbols. Inserting a pair of inverses may help.`
  choose_rewrite(count: Int)                   | `{count, plural, one {There is # rewrite. Choose it} other {There are # rewrites. Choose one}} to write the next line.`
  empty_word                                   | `This is the identity, e. The only move is to insert a pair of inverses, apart from the Markov moves.`
  span(first: Int, last: Int)                  | `symbols {first}–{last}`
  insert_before                                | `Insert before`
  insert_after                                 | `Insert after`
  markov_moves                                 | `Markov moves`
  undo                                         | `Undo`
  redo                                         | `Redo`

  // Looking for missing moves.
  search                                       | `Look for the missing moves`
  search_failed                                | `A short search found no way across. That doesn't show that there is none.`

  // The examples.
  examples                                     | `Examples`
  knots_and_links                              | `Knots and links`
  derivations                                  | `Derivations and puzzles`
  trefoil                                      | `Trefoil knot`
  figure_eight                                 | `Figure-eight knot`
  hopf                                         | `Hopf link`
  solomon                                      | `Solomon's link`
  whitehead                                    | `Whitehead link`
  borromean                                    | `Borromean rings`
  turks_head                                   | `Turk's head knot`
  torus                                        | `Torus link T(4, 6)`
  full_twist                                   | `A full twist is two half twists`
  conjugates                                   | `Neighbors are conjugate`
  two_trefoils                                 | `Two braids close to the trefoil`
  untangle                                     | `Puzzle: untangle it in 4 moves`
  pass_through                                 | `Puzzle: pass a twist in 4 moves`
  drop_a_strand                                | `Puzzle: drop a strand in 4 moves`
  previous_line                                | `Previous line`
  next_line                                    | `Next line`

  // Keeping and sharing.
  earlier_work                                 | `Earlier work`
  share                                        | `Copy link`
  copied                                       | `The link to this derivation is copied.`
  not_copied                                   | `This browser wouldn't copy the link.`
  opened_link                                  | `Opened the link's derivation. Undo brings back your own.`
  broken_link                                  | `That link is incomplete, so nothing was opened.`
  forget                                       | `Forget my work`
  forget_question                              | `Forget all your work in this browser?`
  forget_detail                                | `The present text and all earlier work will be erased. This can't be undone. The page's other tabs in this browser are cleared too.`
  forget_accept                                | `Forget it all`
  forget_decline                               | `Cancel`
  not_all_forgotten                            | `This tab is cleared, but the browser's storage is full or blocked. Other tabs and saved work may not have been cleared. Close the other tabs, and clear this site's data in the browser's settings.`

  // The help sheet.
  help                                         | `Help`
  close                                        | `Close`
  help_writing                                 | `Writing a word`
  help_generator                               | `The strand in row 1 passes over the one in row 2. Rows count from the top, and words read from the left.`
  help_inverse                                 | `The inverse, in which it passes under.`
  help_power                                   | `Powers and groups, which are expanded into single crossings.`
  help_identity                                | `The identity, which has no crossings.`
  help_list                                    | `A list of numbers, here σ₁ σ₂⁻¹, with spaces or commas between them. A list is the whole word, so it takes no power and doesn't mix with symbols. The lines that the page writes below it are lists too.`
  help_lone_one                                | `The list of just σ₁ needs its brackets, since a lone 1 is the identity.`
  help_comment                                 | `A comment. A line may also start with “=”, or with “~” for a Markov move.`
  help_moves                                   | `The permitted moves`
  help_steps                                   | `A step is accepted if it makes just one of these moves, in one place and in either direction. A step that isn't accepted may only need more lines.`
  help_cancel                                  | `A symbol and its inverse, in either order, can be cancelled or inserted.`
  help_commute                                 | `Symbols whose numbers differ by 2 or more can be swapped, whatever their signs.`
  help_slide                                   | `The numbers are neighbors. With inverses, σᵢᵃ σⱼᵇ σᵢᶜ = σⱼᶜ σᵢᵇ σⱼᵃ holds for signs a, b and c unless they alternate.`
  help_closure                                 | `Closing a braid`
  help_linking                                 | `Each row's end is joined to its own start. The linking number of two loops is half the sum of the signs where they cross each other. A generator is right-handed and counts +1, and an inverse counts −1.`
  help_tilde                                   | `Start a line with ~, ∼ or \sim to claim that it closes to the same link as the line above. That step may be one of the moves above, or one of these. A and B are any nonempty words, and w is any word.`
  help_rotate                                  | `The start of the word goes around the closure to its end.`
  help_conjugate                               | `A word goes on one end and its inverse on the other, or both come off. It can only cross strands that are already there.`
  help_stabilize                               | `A braid on n strands gets one more, which crosses the last just once, with either sign.`
  help_destabilize                             | `Exactly the reverse, so w can't touch the last strand. No other moves change the number of strands, and the strand buttons work only before the first “~”.`
}

pub Say is translated

const catalogs: [(Str, Str)] = embed "../catalogs/"

// For a message with no placeholders. Call it for a constant, so that the page needn't carry the
// catalogs.
pub fn in_every_language(message: Say) -> List<Text> {
  english = with Intl = messages.English {} { say(message) }
  key = "site/src/words.Say.{message.name}: {english}"
  [english] + catalogs.filter_map(((_, source)) => messages.read_catalog(source).get(key))
}

pub fn name_of(kind: Kind) -> Text {
  say(match kind {
    :cancel => :cancel
    :insert => :insert
    :commute => :commute
    :slide => :slide
  })
}

pub fn markov_name(move: MarkovMove) -> Text {
  say(match move {
    :rotate => :rotate
    :conjugate => :conjugate
    :stabilize => :stabilize
    :destabilize => :destabilize
  })
}

pub fn explain(problem: Problem) -> Text {
  say(match problem {
    :unexpected(text) => :unexpected(text)
    :missing_symbol => :missing_symbol
    :missing_index => :missing_index
    :bad_index => :bad_index(max_strands - 1)
    :missing_power => :missing_power
    :unclosed_group => :unclosed_group
    :second_mark(text) => :second_mark(text)
    :not_in_list(text) => :not_in_list(text)
    :missing_number => :missing_number
    :bad_number => :bad_number(max_strands - 1)
    :too_long => :too_long(max_crossings)
    :too_deep => :too_deep
  })
}
