import test_tabs { css, open_tab, wait }
import ./page_helpers { crossings_drawn, crossings_seen, number_in, open_with }

with test_tabs

test "the page opens on a braid" {
  tab = open_tab("/")
  expect tab.name_of(css(".picture")) == "A braid of 3 strands with 6 crossings"
}

test "each expanded symbol is drawn as one crossing, with the right strand on top" {
  tab = open_with("(s1 s2')^2 s3")
  expect crossings_drawn(tab)
    == ["1 over 2 +", "3 over 1 -", "2 over 3 +", "1 over 2 -", "2 over 4 +"]
  expect tab.texts(css(".symbol-label")) == ["σ₁", "σ₂⁻¹", "σ₁", "σ₂⁻¹", "σ₃"]
}

test "each label is above its own crossing" {
  tab = open_with("s1 s3 s1'")
  for nth, seen in crossings_seen(tab).sorted_by(it => it.at.x.ordered_bits()) {
    expect number_in(tab, ".symbol-label:nth-of-type({nth + 1})", "x").is_near(seen.at.x, 10.0)
  }
}

test "the drawing follows the caret from line to line" {
  tab = open_with("s1\n\ns1 s2 s2'")
  expect tab.texts(css(".stage h2")) == ["Line 3"] and crossings_drawn(tab).size == 3
  tab.press("up")
  expect tab.texts(css(".stage h2")) == ["Line 1"] and crossings_drawn(tab) == ["1 over 2 +"]
  expect tab.is_visible("3 strands")
}

test "a half-typed word is drawn up to its mistake, and says so" {
  tab = open_with("s2 s1^")
  expect crossings_drawn(tab) == ["2 over 3 +"]
  expect tab.is_visible("This line has a mistake, so only the part before it is drawn.")
}

test "an empty page says what to do" {
  expect open_with("").is_visible("Type a word, such as s1 s2 s1, to see its braid.")
}

test "spare strands can be added and removed, but not those that a word needs" {
  tab = open_with("s2")
  expect tab.is_disabled("Remove a strand")
  tab.click("Add a strand")
  expect tab.count(css(".picture .rope")) == 4
  tab.click("Remove a strand")
  tab.type("Braid words", "s1")
  expect tab.is_visible("2 strands")
  tab.type("Braid words", "s11")
  expect tab.is_disabled("Add a strand")
}

test "all the lines share the strands that their expanded symbols need" {
  tab = open_with("s1^2 s2^0")
  expect tab.is_visible("2 strands")
  tab.type("Braid words", "s3\ns1^2 s2^0")
  expect tab.name_of(css(".picture")) == "A braid of 4 strands with 2 crossings"
}

test "the arrows step through the lines, and skip blank ones" {
  tab = open_with("s1\n\ns2")
  expect tab.is_disabled("Next line")
  tab.click("Previous line")
  expect tab.texts(css(".stage h2")) == ["Line 1"] and tab.is_disabled("Previous line")
  tab.click("Next line")
  expect tab.texts(css(".stage h2")) == ["Line 3"]
}

test "the page fits a phone, and a finger can make a move" {
  tab = open_with("s1 s2 s1 s3^20")
  tab.resize(360, 740)
  for symbol in ["σ₁ at 1", "σ₂ at 2", "σ₁ at 3"] { tab.tap(symbol) }
  tab.tap("Join the ends")
  expect not tab.overflows_horizontally(css("html"))
  tab.tap(css(".offer"))
  expect tab.texts(css(".conclusion")) == ["Lines 1 and 2 are the same braid, by 1 move."]
}

test "the longest word on the most strands has all of its crossings" {
  set_time_limit(120s)
  tab = open_with("(s1 s3' s5 s7 s9 s11 s2 s4 s6' s8)^30")
  paths = List.filled_by(12, it => tab.attribute(css(".rope:nth-of-type({13 + it})"), "d") else "")
  expect paths.sum(path => path.count("M") - 1) == 300 and tab.count(css(".symbol")) == 300
}

test "at 300 crossings the right strand is on top at each, along the braid and around the ring" {
  set_time_limit(120s)
  tab = open_with("(s1 s3' s5 s7 s9 s11 s2 s4 s6' s8 s10^-2)^25")

  // A negative number is an inverse.
  turn = [1, -3, 5, 7, 9, 11, 2, 4, -6, 8, -10, -10]
  var rows = List.filled_by(12, row => row), expected = List<(Int, Int, Int)>()
  for at in 0..300 {
    symbol = turn[at % 12]
    (upper, lower) = (copy rows[symbol.abs() - 1], copy rows[symbol.abs()])
    expected.push(if symbol > 0 { (upper, lower, 1) } else { (lower, upper, -1) })
    rows.swap(symbol.abs() - 1, symbol.abs())
  }

  straight = crossings_seen(tab).sorted_by(it => it.at.x.ordered_bits())
  expect straight.map(it => (it.over, it.under, it.sign)) == expected

  // The ring starts at its lowest point, and runs clockwise.
  tab.set_reduced_motion(true)
  tab.click("Join the ends")
  wait(100ms)
  seen = crossings_seen(tab)
  middle = seen.sum(it => it.at.y) / 300.0
  around = seen.sorted_by(it => it.at.x.atan2(middle - it.at.y).ordered_bits())
  expect around.map(it => (it.over, it.under, it.sign)) == expected

  // Once the ring has closed, its first and last crossings are only some rows apart.
  expect around[0].at.minus(around[299].at).length() < 700.0
}

test "a phone's keyboard leaves what's typed alone" {
  expect open_tab("/").attribute("Braid words", "autocapitalize") is some("off" | "none")
}

test "clicking and typing at random never breaks the page" {
  set_time_limit(180s)
  open_tab("/").run_random_steps(80)
}
