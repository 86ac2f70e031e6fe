import test_tabs { BrowserTab, css, wait }
import ./reading { crossings_drawn, open_with }

with test_tabs

const look = "Look for the missing moves"

test "each accepted step names its move and the symbols that it rewrote" {
  tab = open_with("s3 s1 s2 s1 s2'\ns3 s2 s1 s2 s2'\ns3 s2 s1\ns3 s2 s1 s4' s4\ns3 s2 s4' s1 s4")
  expect tab.texts(css(".step")) == [
    "Braid relation σ₁ σ₂ σ₁ → σ₂ σ₁ σ₂",
    "Cancel inverses σ₂ σ₂⁻¹ → e",
    "Insert inverses e → σ₄⁻¹ σ₄",
    "Swap far crossings σ₁ σ₄⁻¹ → σ₄⁻¹ σ₁",
  ]
  expect tab.texts(css(".conclusion")) == ["Lines 1 and 5 are the same braid, by 4 moves."]
}

test "a rejected step is told the same thing, whether or not its braids are equal" {
  (second_line, change) = each(("s3", "σ₁ σ₂ σ₂⁻¹ σ₁⁻¹ → e"), ("s3 s2 s1 s2' s1'", "σ₁ σ₂ → σ₂ σ₁"))
  tab = open_with("s3 s1 s2 s2' s1'\n\n{second_line}")
  expect tab.texts(css(".step p"))
    == ["Not one move {change} The two lines may still be the same braid. {look}"]
  expect tab.texts(css(".conclusion"))
    == ["There's a gap from line 1 to line 3, so this shows nothing yet, either way."]
}

test "writing the same symbols another way isn't counted as a move" {
  tab = open_with("s1^2\ns1 s1")
  expect tab.texts(css(".step")) == ["The same symbols, so no move is made"]
  expect tab.texts(css(".conclusion")) == ["Lines 1 and 2 are the same braid, with no moves."]
}

test "the conclusion counts just the moves, and names the first of several gaps" {
  text = "# start\ns1^2 s3\ns1 s1 s3\n\ns1 s3 s1\ns3 s1 s1\ns3 s1^2"
  tab = open_with(text)
  expect tab.texts(css(".conclusion")) == ["Lines 2 and 7 are the same braid, by 2 moves."]
  tab.type("Braid words", "{text}\n\ns2\ns2 x\ns1")
  expect tab.texts(css(".conclusion"))
    == ["There's a gap from line 7 to line 9, so this shows nothing yet, either way."]
}

test "a mistake is explained, and the steps on either side wait for it" {
  tab = open_with("s1\ns12\ns1")
  expect tab.texts(css(".line .mistake")) == ["Symbols go from s1 to s11."]
  expect tab.texts(css(".editor [class*=mark]")) == ["s12"]
  expect tab.count(css(".step"), showing: "Not checked") == 2
  expect tab.count(css(".conclusion.shown")) == 0
}

test "a tilde is shown however it's spelled, except on the first line" {
  tab = open_with("~ s1 s3\n\\sim s3 s1\n= s1 s3")
  expect [1, 2, 3].map(it => tab.texts(css("#line-{it} .tilde")).join("")) == ["", "~", ""]
}

test "clicking a line draws it" {
  tab = open_with("s1^-2\ns2")
  tab.click(css("#line-1"))
  expect tab.texts(css(".line[aria-current] .math")) == ["σ₁⁻¹ σ₁⁻¹"]
  expect crossings_drawn(tab) == ["2 over 1 -", "1 over 2 -"]
}

test "the missing moves are written into the gap, and checked" {
  tab = open_with("s1 s2 s1 s2'\ns2 s1 # goal")
  tab.click(look)
  expect tab.value("Braid words") == "s1 s2 s1 s2'\n= s2 s1 s2 s2^-1\ns2 s1 # goal"
  expect tab.texts(css(".conclusion")) == ["Lines 1 and 3 are the same braid, by 2 moves."]
  tab.click("Undo")
  expect tab.count(css(".rejected")) == 1
}

test "a search that fails claims nothing, and is offered again for other words" {
  tab = open_with("s1 s2\ns2 s1")
  tab.click(look)
  expect tab.is_visible("A short search found no way across. That doesn't show that there is none.")
  expect tab.value("Braid words") == "s1 s2\ns2 s1" and not tab.is_visible(look)
  tab.press_in("Braid words", "'")
  expect tab.is_visible(look)
}

test "dots that stand for something left out aren't read as a word" {
  tab = open_with("s1 s1'\n· · ·")
  expect tab.texts(css(".conclusion"))
    == ["There's a gap from line 1 to line 2, so this shows nothing yet, either way."]
  tab.type("Braid words", "σ1σ2 · · · σ5")
  expect tab.texts(css(".facts")) == ["There's nothing to count until this line can be read."]
  expect tab.texts(css(".symbol-label")) == ["σ₁", "σ₂"]
}

fn open_on_a_phone(text: Str) -> BrowserTab {
  tab = open_with(text)
  tab.resize(390, 800)
  wait(100ms)
  tab
}

fn expect_on_screen_below_the_editor(tab: BrowserTab) {
  (field, verdict) = (tab.bounding_box("Braid words"), tab.bounding_box(css(".near-verdict")))
  expect field.y >= 0.0 and 0.0 <= verdict.y - (field.y + field.height) < 20.0
  expect verdict.y + verdict.height <= 800.0 and not tab.overflows_horizontally(css("html"))
}

test "on a phone the verdict is on the screen with the editor, and claims no more than it knows" {
  tab = open_on_a_phone("s1 s2 s1\ns2 s1 s2")
  expect tab.texts(css(".near-verdict")) == ["Braid relation σ₁ σ₂ σ₁ → σ₂ σ₁ σ₂"]
  expect_on_screen_below_the_editor(tab)
  for _ in 0..3 { tab.press("backspace") }
  expect tab.texts(css(".near-verdict"))
    == ["Not one move σ₁ → e The two lines may still be the same braid. {look}"]
  expect_on_screen_below_the_editor(tab)
}

test "below the editor is the step into the line on show, or else its mistake" {
  tab = open_on_a_phone("s1 s3\n\ns3 s1\n(s3 s1)\ns12\ns1")
  for said in [
    "Not checked until both lines can be read",
    "Symbols go from s1 to s11.",
    "The same symbols, so no move is made",
    "Swap far crossings σ₁ σ₃ → σ₃ σ₁",
  ] {
    expect tab.texts(css(".near-verdict")) == [said]
    tab.click("Previous line")
  }

  expect tab.count(css(".near-verdict > *")) == 0
  tab.type("Braid words", "s")
  expect tab.texts(css(".near-verdict")) == ["A symbol needs a number, as in s1."]
}

test "the verdict on the longest words fits a phone, and a wide screen doesn't repeat it" {
  set_time_limit(120s)
  tab = open_on_a_phone("s1^300\ns2^300")
  expect_on_screen_below_the_editor(tab)
  for (width, copies) in [(959, 2), (960, 1)] {
    tab.resize(width, 800)
    wait(100ms)
    expect tab.count(css(".rejected")) == copies
  }
}
