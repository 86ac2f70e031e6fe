import test_tabs { BrowserTab, css }
import ./reading { open_with }

with test_tabs

// The editor has `text`, and has just got the focus, with the caret at the end.
fn start_with(text: Str) -> BrowserTab {
  tab = open_with(text)
  tab.click(css("h1"))
  tab.press_in("Braid words", "ctrl+end")
  tab
}

// Types at the caret, where `BrowserTab.type` would replace everything.
fn key_in(tab: BrowserTab, text: Str) {
  for key in text.chars {
    tab.press(match key {
      '\n' => "enter"
      ' ' => "space"
      else => "{key}"
    })
  }
}

fn text_after(tab: BrowserTab, button: Str) -> Text {
  tab.click(button)
  tab.value("Braid words")
}

test "Undo takes back one typed line, with the line break before it" {
  set_time_limit(120s)
  tab = start_with("s1 s2 s1 s1")
  key_in(tab, "\ns2 s1 s2 s1\ns2 s2 s1 s2\ns2")
  expect text_after(tab, "Undo") == "s1 s2 s1 s1\ns2 s1 s2 s1\ns2 s2 s1 s2"
  expect tab.texts(css(".conclusion")) == ["Lines 1 and 3 are the same braid, by 2 moves."]
  expect text_after(tab, "Undo") == "s1 s2 s1 s1\ns2 s1 s2 s1"
  tab.click("Redo")
  expect text_after(tab, "Redo") == "s1 s2 s1 s1\ns2 s1 s2 s1\ns2 s2 s1 s2\ns2"
}

test "typing in another line is another step" {
  tab = start_with("s1\ns2")
  for (place, text) in [("up", " s1"), ("down", " s2")] {
    tab.press(place)
    key_in(tab, text)
  }

  expect text_after(tab, "Undo") == "s1 s1\ns2"
  expect text_after(tab, "Undo") == "s1\ns2"
}

test "typing over several lines is a step by itself" {
  tab = start_with("s1 s3")
  key_in(tab, "\ns3 s1")
  tab.press("ctrl+a")
  key_in(tab, "e")
  expect text_after(tab, "Undo") == "s1 s3\ns3 s1"
  expect text_after(tab, "Undo") == "s1 s3"
}
