// Whether the braid's ends are joined, and which two of its loops are being looked at.
import ./closure { Closure }
import ./linking { Linking, linkings }
import ./notebook

const milliseconds_to_bend = 900.0

pub var is_joined = false

// How far the drawing has got from straight, at 0, to closed, at 1.
var progress = 0.0
var chosen_pair: (Int, Int)? = none

pub live bend = @progress * @progress * (3.0 - 2.0 * @progress)
pub live closure = Closure(notebook.weave)
pub live pairs = linkings(@closure)

// The choice outlasts a change of line, so that one can watch a move leave the number alone.
pub live spotlight: Linking? = if @is_joined and notebook.word is not none {
  @pairs.first_where(pair => (pair.first, pair.second) == @chosen_pair)
} else {
  none
}

// Each strand has a color of its own, until it's part of a loop.
pub live inks: List<Int> = if @is_joined {
  @closure.loop_of
} else {
  List.filled_by(notebook.strands, strand => strand)
}

pub fn set_joined(is_wanted: Bool) { @is_joined = is_wanted }

// The braid is straight at once, as on a first visit.
pub fn reset() {
  @is_joined = false
  @progress = 0.0
  @chosen_pair = none
}

pub fn toggle_spotlight(pair: Linking) {
  @chosen_pair = if @spotlight == pair { none } else { (pair.first, pair.second) }
}

task animate {
  restart on @is_joined

  goal = if @is_joined { 1.0 } else { 0.0 }
  if Window.matches_media("(prefers-reduced-motion: reduce)") { @progress = goal }

  var last_frame = await Window.next_frame()
  while @progress != goal {
    now = await Window.next_frame()
    step = (now - last_frame) / milliseconds_to_bend
    last_frame = now
    @progress = if @is_joined { min(@progress + step, 1.0) } else { max(@progress - step, 0.0) }
  }
}
