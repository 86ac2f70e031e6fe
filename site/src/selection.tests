import test_tabs { BrowserTab, css, wait }
import ./page_helpers { crossings_seen, number_in, open_with }

with test_tabs

// The symbols that are selected, counting from 1. Each has to have its own crossing lit.
fn lit(tab: BrowserTab) -> List<Int> {
  crossings = crossings_seen(tab).map(it => it.at).sorted_by(it => it.x.ordered_bits())
  pressed = List
    .filled_by(tab.count(css(".symbol")), at => at)
    .filter(at => tab.attribute(css("#symbol-{at}"), "aria-pressed") == "true")
  expect tab.count(css(".glow")) == pressed.size
  for nth, at in pressed {
    glow = ".picture > .glow:nth-of-type({nth + 1})"
    expect number_in(tab, glow, "cx").is_near(crossings[at].x, 3.0)
    expect number_in(tab, glow, "cy").is_near(crossings[at].y, 3.0)
  }

  pressed.map(at => at + 1)
}

test "clicking symbols lights up their crossings" {
  tab = open_with("s1 s2' s3 s1^2")
  tab.click("σ₂⁻¹ at 2")
  tab.click("σ₃ at 3")
  expect lit(tab) == [2, 3]
  tab.key_down("shift")
  tab.click("σ₁ at 5")
  tab.key_up("shift")
  expect lit(tab) == [2, 3, 4, 5]
  tab.click("Clear the selection")
  expect lit(tab) == []
}

test "a drag selects a run, and stops when the button is let go somewhere else" {
  tab = open_with("s1^5")
  tab.hover("σ₁ at 4")
  tab.pointer_down()
  tab.point_at("σ₁ at 2", 9.0, 9.0)
  tab.point_at(css("h1"), 9.0, 9.0)
  tab.pointer_up()
  tab.hover("σ₁ at 1")
  expect lit(tab) == [2, 3, 4]
}

test "the arrow keys select, and Escape clears" {
  tab = open_with("s1^4")
  tab.press_in("σ₁ at 1", "right")
  tab.press("shift+right")
  expect lit(tab) == [2, 3] and tab.is_focused("σ₁ at 3")
  tab.press("escape")
  expect lit(tab) == []
}

test "Home and End go to the ends of the strip, and with Shift they select from the click" {
  tab = open_with("s1 s2 s3 s4")
  tab.click("σ₂ at 2")
  tab.press("shift+end")
  expect lit(tab) == [2, 3, 4]
  tab.press("shift+home")
  expect lit(tab) == [1, 2]
  tab.press("end")
  expect lit(tab) == [4]
}

test "clicking a crossing selects its symbol" {
  tab = open_with("s1 s2 s1")
  tab.click(css(".target:last-of-type"))
  expect lit(tab) == [3]
}

test "selecting text selects every symbol that it stands for" {
  tab = open_with("σ₃ # đầu\n(σ₁ σ₂)²")
  for key in ["left", "left", "shift+left", "shift+left"] { tab.press(key) }
  wait(100ms)
  expect lit(tab) == [2, 4]
}

test "selecting numbers in a list selects their crossings, ready to be rewritten" {
  tab = open_with("2 -3 3 4")
  for _ in 0..2 { tab.press("left") }
  for _ in 0..4 { tab.press("shift+left") }
  wait(100ms)
  expect lit(tab) == [2, 3]
  tab.click(css(".offer", showing: "Cancel inverses"))
  expect tab.value("Braid words") == "2 -3 3 4\n= 2 4"
}

test "a selection doesn't carry over to another word" {
  tab = open_with("s1\ns1^3")
  tab.click("σ₁ at 3")
  tab.click(css("#line-1"))
  expect lit(tab) == []
  tab.type("Braid words", "\ns2")
  expect lit(tab) == []
}

test "a selection that runs back onto the end of the line above keeps its symbols" {
  tab = open_with("s1 s3\ns3 s1")
  for key in ["shift+home", "shift+left"] { tab.press(key) }
  wait(100ms)
  expect tab.texts(css(".stage h2")) == ["Line 2"] and lit(tab) == [1, 2]
}

test "wherever selected text starts, the first line with a selected symbol is shown and lit" {
  set_time_limit(120s)
  lines = ["s1 s3 #", "", "#", "e", "x", "= s2 s4"]
  text = lines.join("\n")
  tab = open_with(text)
  for start in reverse 0..text.size {
    tab.press("shift+left")
    wait(100ms)

    // Every symbol here ends in a digit, and is selected as soon as that is.
    selected = text[start..].split('\n').list().map(it => it.bytes.count(byte => byte.is_digit()))
    first = selected.find_where(count => count > 0) else panic("the text ends in a symbol")
    expect tab.texts(css(".stage h2")) == ["Line {lines.size - selected.size + first + 1}"]
    expect tab.count(css(".glow")) == selected[first]
  }
}

test "symbols that are selected in the text can be rewritten by keyboard alone" {
  tab = open_with("s1 s3")
  tab.press("shift+home")
  wait(100ms)

  // Tab indents in the editor, unless it follows Escape.
  tab.press("escape")
  for _ in 0..30 {
    if tab.count(css(".offer:focus")) == 0 { tab.press("tab") }
  }

  expect tab.count(css(".offer:focus")) == 1
  tab.press("enter")
  expect tab.value("Braid words") == "s1 s3\n= s3 s1"
}

test "an Escape that leaves a menu, the help sheet or the editor keeps the selection" {
  place = each("Insert before", "Examples", "Help", "the editor")
  tab = open_with("s1 s3")
  tab.press("shift+home")
  wait(100ms)
  if place != "the editor" { tab.click(place) }
  tab.press("escape")
  expect lit(tab) == [1, 2]
}
