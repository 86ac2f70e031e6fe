import test_tabs { BrowserTab, css, open_tab, wait }
import ./page_helpers { crossings_drawn, link_from, open_at, open_with }

with test_tabs

const look = "Look for the missing moves"

test "each accepted step names its move and the symbols that it rewrote" {
  tab = open_with("s3 s1 s2 s1 s2'\ns3 s2 s1 s2 s2'\ns3 s2 s1\ns3 s2 s1 s4' s4\ns3 s2 s4' s1 s4")
  expect tab.texts(css(".step")) == [
    "Braid relation σ₁ σ₂ σ₁ → σ₂ σ₁ σ₂",
    "Cancel inverses σ₂ σ₂⁻¹ → e",
    "Insert inverses e → σ₄⁻¹ σ₄",
    "Swap far crossings σ₁ σ₄⁻¹ → σ₄⁻¹ σ₁",
  ]
  expect tab.texts(css(".conclusion")) == ["Lines 1 and 5 are the same braid, by 4 moves."]
}

test "a rejected step is told the same thing, whether or not its braids are equal" {
  (second_line, change) = each(("s3", "σ₁ σ₂ σ₂⁻¹ σ₁⁻¹ → e"), ("s3 s2 s1 s2' s1'", "σ₁ σ₂ → σ₂ σ₁"))
  tab = open_with("s3 s1 s2 s2' s1'\n\n{second_line}")
  expect tab.texts(css(".step p"))
    == ["Not one move {change} The two lines may still be the same braid. {look}"]
  expect tab.texts(css(".conclusion"))
    == ["There's a gap from line 1 to line 3, so this shows nothing yet, either way."]
}

test "writing the same symbols another way isn't counted as a move" {
  tab = open_with("s1^2\ns1 s1")
  expect tab.texts(css(".step")) == ["The same symbols, so no move is made"]
  expect tab.texts(css(".conclusion")) == ["Lines 1 and 2 are the same braid, with no moves."]
}

test "the conclusion counts just the moves, and names the first of several gaps" {
  text = "# start\ns1^2 s3\ns1 s1 s3\n\ns1 s3 s1\ns3 s1 s1\ns3 s1^2"
  tab = open_with(text)
  expect tab.texts(css(".conclusion")) == ["Lines 2 and 7 are the same braid, by 2 moves."]
  tab.type("Braid words", "{text}\n\ns2\ns2 x\ns1")
  expect tab.texts(css(".conclusion"))
    == ["There's a gap from line 7 to line 9, so this shows nothing yet, either way."]
}

test "a mistake is explained, and the steps on either side wait for it" {
  tab = open_with("s1\ns12\ns1")
  expect tab.texts(css(".line .mistake")) == ["Symbols go from s1 to s11."]
  expect tab.texts(css(".editor [class*=mark]")) == ["s12"]
  expect tab.count(css(".step"), showing: "Not checked") == 2
  expect tab.count(css(".conclusion.shown")) == 0
}

test "a tilde is shown however it's spelled, except on the first line" {
  tab = open_with("~ s1 s3\n\\sim s3 s1\n= s1 s3")
  expect [1, 2, 3].map(it => tab.texts(css("#line-{it} .tilde")).join("")) == ["", "~", ""]
}

test "clicking a line draws it" {
  tab = open_with("s1^-2\ns2")
  tab.click(css("#line-1"))
  expect tab.texts(css(".line[aria-current] .math")) == ["σ₁⁻¹ σ₁⁻¹"]
  expect crossings_drawn(tab) == ["2 over 1 -", "1 over 2 -"]
}

test "the missing moves are written into the gap, and checked" {
  tab = open_with("s1 s2 s1 s2'\ns2 s1 # goal")
  tab.click(look)
  expect tab.value("Braid words") == "s1 s2 s1 s2'\n= s2 s1 s2 s2^-1\ns2 s1 # goal"
  expect tab.texts(css(".conclusion")) == ["Lines 1 and 3 are the same braid, by 2 moves."]
  tab.click("Undo")
  expect tab.count(css(".rejected")) == 1
}

test "a search that fails claims nothing, and is offered again for other words" {
  tab = open_with("s1 s2\ns2 s1")
  tab.click(look)
  expect tab.is_visible("A short search found no way across. That doesn't show that there is none.")
  expect tab.value("Braid words") == "s1 s2\ns2 s1" and not tab.is_visible(look)
  tab.press_in("Braid words", "'")
  expect tab.is_visible(look)
}

test "dots that stand for something left out aren't read as a word" {
  tab = open_with("s1 s1'\n· · ·")
  expect tab.texts(css(".conclusion"))
    == ["There's a gap from line 1 to line 2, so this shows nothing yet, either way."]
  tab.type("Braid words", "σ1σ2 · · · σ5")
  expect tab.texts(css(".facts")) == ["There's nothing to count until this line can be read."]
  expect tab.texts(css(".symbol-label")) == ["σ₁", "σ₂"]
}

// The strands, the loops and any linking numbers that each line shows, once the ends are joined.
fn closures(tab: BrowserTab) -> List<Text> {
  List.filled_by(tab.count(css(".line")), at => {
    tab.click(css("#line-{at + 1}"))
    tab.texts(css(".stepper output, .facts h2, .linkings td:last-child")).join(", ")
  })
}

test "the trefoil's proof reads the same when it's typed, reloaded or opened from a link" {
  set_time_limit(120s)
  var tab = open_with("(s1 s2)^2\n= s1 s1 s2 s1\n~ s1^3 s2\n~ s1^3")
  tab.click("Join the ends")
  match each("typed", "reloaded", "linked") {
    "reloaded" => tab.reload()
    "linked" => tab = open_tab(link_from(tab), browser: "friend")
    else => {}
  }

  expect tab.texts(css(".accepted strong")) == ["Braid relation", "Rotate", "Destabilize"]
  expect closures(tab) == [3, 3, 3, 2].map(it => "{it} strands, One loop: a knot")
  expect tab.texts(css(".conclusion.shown"))
    == ["Line 1 on 3 strands and line 4 on 2 close to the same link, by 3 moves."]
}

test "a list is shown, drawn and closed as its word in symbols is" {
  set_time_limit(120s)
  figure_eight = ("σ₁ σ₂⁻¹ σ₁ σ₂⁻¹", "3 strands, One loop: a knot")
  (list, (shown, closure)) = each(
    (`{1,-2,1,-2}`, figure_eight),
    ("[ 1, −2, 1, −2 ]", figure_eight),
    ("1 -2 1 -2", figure_eight),
    ("1, 1, 1, 1", ("σ₁ σ₁ σ₁ σ₁", "2 strands, 2 loops: a link, +2")),
  )
  tab = open_with(shown)
  drawn = crossings_drawn(tab)
  tab.type("Braid words", list)
  expect tab.texts(css(".line .math")) == [shown] and crossings_drawn(tab) == drawn
  expect tab.texts(css(".symbol-label")).join(" ") == shown
  tab.click("Join the ends")
  expect closures(tab) == [closure]
}

test "a list has the strands that its numbers need" {
  (list, shown, strands) = each(
    ("[10 -11]", "σ₁₀ σ₁₁⁻¹", "12 strands"),
    ("-3", "σ₃⁻¹", "4 strands"),
    (`{}`, "e", "1 strand"),
  )
  tab = open_with(list)
  expect tab.texts(css(".line .math")) == [shown] and tab.is_visible(strands)
}

test "different lines may use different notations" {
  tab = open_with("[1,2,1,2]\n= s1 s1 s2 s1\n~ 1 1 1 2\n~ \{1,1,1} # trefoil")
  expect tab.texts(css(".accepted strong")) == ["Braid relation", "Rotate", "Destabilize"]
  expect tab.texts(css(".conclusion"))
    == ["Line 1 on 3 strands and line 4 on 2 close to the same link, by 3 moves."]
  tab.type("Braid words", "s2^2\n2 2")
  expect tab.texts(css(".step")) == ["The same symbols, so no move is made"]
}

test "a mistake in a list is marked and explained, and the numbers before it are drawn" {
  tab = open_with("2 12\n[2,3,]\n[2,3\n[−2,3]^2")
  expect tab.texts(css(".editor [class*=mark]")) == ["12", ",", "[2,3", "^"]
  expect tab.texts(css(".line .mistake")) == [
    "A list's numbers go from 1 to 11, or from -1 to -11, with spaces or commas between them.",
    "A number is missing here. Lists look like 1 -2 or [1, -2].",
    "This bracket is never closed.",
    "“^” doesn't belong here. A list is the whole word, with spaces or commas between its numbers, as in 1 -2 or [1, -2].",
  ]
  expect tab.texts(css(".symbol-label")) == ["σ₂⁻¹", "σ₃"]
}

test "each line is closed on its own strands, so Markov moves leave its loops alone" {
  tab = open_with("s1^2\n~ s1^2 s2^-1\n~ s2^-1 s1^2\n~ s1 s2' s1^2 s1'")
  tab.click("Join the ends")
  expect tab.texts(css(".accepted")) == ["Stabilize", "Rotate", "Conjugate"]
  expect closures(tab) == [2, 3, 3, 3].map(it => "{it} strands, 2 loops: a link, +1")
  tab.type("Braid words", "s1 s2 s2^-1\n= s1\n~ s1 s3")
  expect closures(tab) == [3, 3, 4].map(it => "{it} strands, 2 loops: a link, 0")
}

test "a rejected tilde is told the same thing, whether or not the links are the same" {
  (text, change) = each(("s1^2\n~ s1", "σ₁ → e"), ("s1 s2 s1\n~ s1^2", "σ₂ → e"))
  tab = open_with(text)
  expect tab.texts(css(".step p"))
    == ["Not one move {change} The closures may still be the same link. {look}"]
  expect tab.texts(css(".conclusion"))
    == ["There's a gap from line 1 to line 2, so this shows nothing yet, either way."]
}

test "the strand buttons work only before the first tilde, and a spare strand can't be destabilized" {
  tab = open_with("s1^3 s2\n~ s1^3")
  expect tab.texts(css(".step")) == ["Destabilize"] and tab.is_disabled("Add a strand")
  tab.click("Previous line")
  tab.click("Add a strand")
  expect tab.texts(css(".step strong")) == ["Not one move"] and tab.is_visible("4 strands")
  tab.click("Next line")
  expect tab.is_visible("2 strands")
  tab.type("Braid words", "s1\n~ s1 s4\n= s4 s1")
  expect tab.is_visible("5 strands")
    and tab.is_disabled("Remove a strand")
    and tab.is_disabled("Add a strand")
}

test "a Markov move with no tilde isn't one move, and the verdict suggests the tilde" {
  tab = open_with("s1 s2\ns2 s1")
  expect tab.texts(css(".step strong, .step small")) == [
    "Not one move",
    "It would be accepted as a Markov move if this line began with “~”.",
    "The two lines may still be the same braid.",
  ]
}

test "the missing moves into a tilde may be Markov moves" {
  (text, from, to) = each(("(s1 s2)^2\n~ s1^3", 3, 2), ("s1 s2^-1 s3\n~ e", 4, 1))
  tab = open_with(text)
  tab.click(look)
  expect tab.texts(css(".conclusion"))
    == ["Line 1 on {from} strands and line 4 on {to} close to the same link, by 3 moves."]
}

test "the missing moves below a bare list are bare lists, and the typed lines stay as they were" {
  tab = open_with("1 2 1 2\n~ s1^3")
  tab.click(look)
  expect tab.value("Braid words") == "1 2 1 2\n= 1 1 2 1\n~ 1 1 1 2\n~ s1^3"
  expect tab.texts(css(".conclusion"))
    == ["Line 1 on 3 strands and line 4 on 2 close to the same link, by 3 moves."]
}

test "a gap below the longest list is filled with a list that can be read" {
  set_time_limit(120s)
  start = "-11, ".repeat(296)
  tab = open_with("e")
  tab.press("ctrl+a")
  tab.paste("Braid words", "[{start}1 2 1 -2]\n[{start}2 1]")
  tab.click(look)
  expect tab.value("Braid words").lines()[1] == "= [{start}2, 1, 2, -2]"
  expect tab.texts(css(".conclusion")) == ["Lines 1 and 3 are the same braid, by 2 moves."]
}

test "a search for Markov moves that fails claims nothing, and is offered again for other strands" {
  set_time_limit(120s)
  tab = open_with("s1^3\n~ s1^-3")
  tab.click(look)
  expect tab.value("Braid words") == "s1^3\n~ s1^-3"
  expect tab.texts(css(".step small")) == [
    "The closures may still be the same link.",
    "A short search found no way across. That doesn't show that there is none.",
  ]
  for button in ["Previous line", "Add a strand"] { tab.click(button) }
  expect tab.is_visible(look)
}

test "a move that needs a strand which the line above lacks says so" {
  tab = open_with("s1^3 s2\n~ s1^3\n= s1^3 s2 s2^-1")
  expect tab.has_text(
    css(".rejected"),
    "This move needs more strands, and line 2 has only 2 strands.",
  )
  expect tab.name_of(css(".picture")) == "A braid of 3 strands with 5 crossings"
}

fn expect_on_screen_below_the_editor(tab: BrowserTab) {
  (field, verdict) = (tab.bounding_box("Braid words"), tab.bounding_box(css(".near-verdict")))
  expect field.y >= 0.0 and 0.0 <= verdict.y - (field.y + field.height) < 20.0
  expect verdict.y + verdict.height <= 800.0 and not tab.overflows_horizontally(css("html"))
}

test "on a phone the verdict is on the screen with the editor, and claims no more than it knows" {
  tab = open_at(390, 800, "s1 s2 s1\ns2 s1 s2")
  expect tab.texts(css(".near-verdict")) == ["Braid relation σ₁ σ₂ σ₁ → σ₂ σ₁ σ₂"]
  expect_on_screen_below_the_editor(tab)
  for _ in 0..3 { tab.press("backspace") }
  expect tab.texts(css(".near-verdict"))
    == ["Not one move σ₁ → e The two lines may still be the same braid. {look}"]
  expect_on_screen_below_the_editor(tab)
}

test "on a phone a Markov move is named just below the editor" {
  tab = open_at(390, 800, "s1^3 s2\n~ s1^3")
  expect tab.texts(css(".near-verdict")) == ["Destabilize"]
  expect_on_screen_below_the_editor(tab)
}

test "below the editor is the step into the line on show, or else its mistake" {
  tab = open_at(390, 800, "s1 s3\n\ns3 s1\n(s3 s1)\ns12\ns1")
  for said in [
    "Not checked until both lines can be read",
    "Symbols go from s1 to s11.",
    "The same symbols, so no move is made",
    "Swap far crossings σ₁ σ₃ → σ₃ σ₁",
  ] {
    expect tab.texts(css(".near-verdict")) == [said]
    tab.click("Previous line")
  }

  expect tab.count(css(".near-verdict > *")) == 0
  tab.type("Braid words", "s")
  expect tab.texts(css(".near-verdict")) == ["A symbol needs a number, as in s1."]
}

test "the verdict on the longest words fits a phone, and a wide screen doesn't repeat it" {
  set_time_limit(120s)
  tab = open_at(390, 800, "s1^300\ns2^300")
  expect_on_screen_below_the_editor(tab)
  for (width, copies) in [(959, 2), (960, 1)] {
    tab.resize(width, 800)
    wait(100ms)
    expect tab.count(css(".rejected")) == copies
  }
}
