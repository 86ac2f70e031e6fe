import random
import test_tabs { BrowserTab, css, open_tab, wait }
import ./page_helpers { choose, erase, key_in, link_to_s3, open_with_step_ended }

with test_tabs

fn text_after(tab: BrowserTab, button: Str) -> Text {
  tab.click(button)
  tab.value("Braid words")
}

test "Undo takes back one typed line, with the line break before it" {
  set_time_limit(120s)
  tab = open_with_step_ended("s1 s2 s1 s1")
  key_in(tab, "\ns2 s1 s2 s1\ns2 s2 s1 s2\ns2")
  expect text_after(tab, "Undo") == "s1 s2 s1 s1\ns2 s1 s2 s1\ns2 s2 s1 s2"
  expect tab.texts(css(".conclusion")) == ["Lines 1 and 3 are the same braid, by 2 moves."]
  expect text_after(tab, "Undo") == "s1 s2 s1 s1\ns2 s1 s2 s1"
  tab.click("Redo")
  expect text_after(tab, "Redo") == "s1 s2 s1 s1\ns2 s1 s2 s1\ns2 s2 s1 s2\ns2"
}

test "typing in another line is another step" {
  tab = open_with_step_ended("s1\ns2")
  for (place, text) in [("up", " s1"), ("down", " s2")] {
    tab.press(place)
    key_in(tab, text)
  }

  expect text_after(tab, "Undo") == "s1 s1\ns2"
  expect text_after(tab, "Undo") == "s1\ns2"
}

test "typing over several lines is a step by itself" {
  tab = open_with_step_ended("s1 s3")
  key_in(tab, "\ns3 s1")
  tab.press("ctrl+a")
  key_in(tab, "e")
  expect text_after(tab, "Undo") == "s1 s3\ns3 s1"
  expect text_after(tab, "Undo") == "s1 s3"
}

test "Enter is one step with the indent that it keeps, and so is Tab on several lines" {
  tab = open_with_step_ended("  s1")
  key_in(tab, "\ns2")
  for key in ["ctrl+a", "tab"] { tab.press(key) }
  expect tab.value("Braid words") == "    s1\n    s2"
  expect text_after(tab, "Undo") == "  s1\n  s2"
  expect text_after(tab, "Undo") == "  s1"
}

test "a link that opens while the editor has the focus ends the step of typing" {
  tab = open_with_step_ended("s1")
  key_in(tab, " s2")
  tab.visit(link_to_s3)
  tab.press_in("Braid words", "ctrl+end")
  key_in(tab, " s4")
  for text in ["s3", "s1 s2", "s1"] { expect text_after(tab, "Undo") == text }
}

fn text_after_key(tab: BrowserTab, key: Str) -> Text {
  tab.press_in("Braid words", key)
  tab.value("Braid words")
}

test "Ctrl+Z takes back an example, and adds nothing that was erased before it" {
  tab = open_tab("/")
  erase(tab)
  key_in(tab, "s2")
  erase(tab)
  choose(tab, "Hopf link")
  expect text_after_key(tab, "ctrl+z") == ""
  expect text_after_key(tab, "ctrl+y") == "# Hopf link\ns1^2"
}

test "Ctrl+Z takes back a rewrite and a paste, and Ctrl+Shift+Z brings them back" {
  tab = open_tab("/")
  erase(tab)
  tab.paste("Braid words", "s1 s2 s1")
  tab.press("ctrl+a")
  wait(100ms)
  tab.click(css(".offer"))
  for text in ["s1 s2 s1", ""] { expect text_after_key(tab, "ctrl+z") == text }
  for text in ["s1 s2 s1", "s1 s2 s1\n= s2 s1 s2"] {
    expect text_after_key(tab, "ctrl+shift+z") == text
  }
}

test "Ctrl+Y brings back all that Ctrl+Z took" {
  tab = open_tab("/")
  example = tab.value("Braid words")
  erase(tab)
  key_in(tab, "s1 s2 s1")
  for text in ["", example] { expect text_after_key(tab, "ctrl+z") == text }
  for text in ["", "s1 s2 s1"] { expect text_after_key(tab, "ctrl+y") == text }
}

test "after Ctrl+Z or Ctrl+Y, typing goes on at the end of the line on show" {
  (is_redone, text) = each((false, "s1^2\ns2"), (true, "s1 s3^2\ns2"))
  tab = open_with_step_ended("s1\ns2")
  tab.press("up")
  key_in(tab, " s3")
  tab.press("ctrl+z")
  if is_redone { tab.press("ctrl+y") }
  key_in(tab, "^2")
  expect tab.value("Braid words") == text and tab.is_disabled("Redo")
}

type Stroke =
  | letter
  | enter
  | backspace
  | delete
  | paste
  | left
  | right
  | top
  | bottom
  | select_left
  | select_all
  | leave

// A plain editor, which remembers its text at the start of each step.
data Model { text: Text, anchor: Int, caret: Int, starts: List<Text>, last_line: Int? = none }

fn Model.line_at(self, at: Int) -> Int { @text[..at].count("\n") }

fn Model.move_to(edit self, at: Int) { (@anchor, @caret) = (at, at) }

fn Model.put(edit self, text: Str, stroke: Stroke) {
  var from = min(@anchor, @caret), to = max(@anchor, @caret)
  here = @line_at(from)
  is_alone = stroke == :paste or here != @line_at(to)
  if from == to and stroke == :backspace { from = max(from - 1, 0) }
  if from == to and stroke == :delete { to = min(to + 1, @text.size) }

  changed = "{@text[..from]}{text}{@text[to..]}"
  if changed != @text {
    if is_alone or stroke == :enter or here != @last_line { @begin_step() }
    @last_line = if is_alone or @line_at(from) < here { none } else { here + text.count("\n") }
  }

  @text = changed
  @move_to(from + text.size)
}

// A step that left the text as it was has nothing to take back.
fn Model.begin_step(edit self) {
  if @starts.last() != @text { @starts.push(@text) }
}

fn Model.strike(edit self, stroke: Stroke, text: Str) {
  (from, to) = (min(@anchor, @caret), max(@anchor, @caret))
  match stroke {
    :letter | :paste => @put(text, stroke)
    :enter => @put("\n", stroke)
    :backspace | :delete => @put("", stroke)
    :left => @move_to(if from < to { from } else { max(from - 1, 0) })
    :right => @move_to(if from < to { to } else { min(to + 1, @text.size) })
    :top => @move_to(0)
    :bottom => @move_to(@text.size)
    :select_left => @caret = max(@caret - 1, 0)
    :select_all => (@anchor, @caret) = (0, @text.size)
    :leave => {
      @last_line = none
      @move_to(@text.size)
    }
  }
}

fn strike(tab: BrowserTab, stroke: Stroke, text: Str) {
  match stroke {
    :letter => tab.press(text)
    :enter | :backspace | :delete | :left | :right => tab.press(stroke.name)
    :paste => tab.paste("Braid words", text)
    :top => tab.press("ctrl+home")
    :bottom => tab.press("ctrl+end")
    :select_left => tab.press("shift+left")
    :select_all => tab.press("ctrl+a")
    :leave => {
      tab.click(css("h1"))
      tab.press_in("Braid words", "ctrl+end")
    }
  }
}

test "whatever is typed, Undo goes back a step at a time, and Redo retraces the steps" {
  set_time_limit(120s)
  var rng = random.new(each(0..6))
  tab = open_with_step_ended("s1\ns2\ns3")
  var model = Model { text: "s1\ns2\ns3", anchor: 8, caret: 8, starts: [] }

  // Most strokes are letters, so that a step often has several.
  strokes = Stroke.all + List.filled(8, Stroke.letter) + [:enter, :enter, :backspace, :select_left]
  for count in 0..70 {
    stroke = strokes[rng.below(strokes.size)]
    text = if stroke == :paste { ["e", "s4\ns5"][rng.below(2)] } else { "{count % 10}" }
    strike(tab, stroke, text)
    model.strike(stroke, text)
    expect tab.value("Braid words") == model.text
  }

  model.begin_step()
  for text in reverse model.starts[..model.starts.size - 1] {
    expect text_after(tab, "Undo") == text
  }

  for text in model.starts[1..] { expect text_after(tab, "Redo") == text }
  expect tab.is_disabled("Redo")
}

type Deed = write | erase | paste | example | rewrite | add_strand | undo | redo | undo_elsewhere

fn carry_out(tab: BrowserTab, deed: Deed, count: Int, uses_keys: Bool) {
  match deed {
    :write => {
      tab.press_in("Braid words", ["ctrl+end", "ctrl+home"][count % 2])
      key_in(tab, ["\n{count % 10}", "s"][count % 2])
    }
    :erase => erase(tab)
    :paste => {
      tab.press_in("Braid words", "ctrl+end")
      tab.paste("Braid words", "\ns1 s3")
    }
    :example => choose(tab, ["Hopf link", "Neighbors are conjugate"][count % 2])
    :rewrite => if tab.is_enabled("Markov moves") {
      tab.click("Markov moves")
      tab.click(css("[role=menuitem]:first-of-type", showing: "w"))
    }
    :add_strand => if tab.is_enabled("Add a strand") { tab.click("Add a strand") }
    :undo if uses_keys => tab.press_in("Braid words", ["ctrl+z", "meta+z"][count % 2])
    :redo if uses_keys => {
      tab.press_in("Braid words", ["ctrl+y", "ctrl+shift+z", "meta+y", "meta+shift+z"][count % 4])
    }
    :undo => if tab.is_enabled("Undo") { tab.click("Undo") }
    :redo => if tab.is_enabled("Redo") { tab.click("Redo") }

    // Outside the editor these keys are the browser's own commands, which would act on the editor.
    :undo_elsewhere => {
      tab.click(css("h1"))
      if uses_keys { tab.press(["ctrl+z", "ctrl+shift+z"][count % 2]) }
    }
  }
}

// That has the line on show, its strands, and which buttons are disabled. The bench has the
// selection, which any caret in the editor clears, and the keys need one there.
fn outside_the_bench(tab: BrowserTab) -> List<Text> {
  screen = tab.screen()
  (above, some(rest)) = screen.cut_text("\nRewrite") else panic("the page has a bench")
  [above] + tab.texts(css(".facts, .derivation"))
}

test "whatever was done, the keys do just what the buttons do, and show only texts from before" {
  set_time_limit(300s)
  var rng = random.new(each(0..3))
  (by_keys, by_buttons) = (open_tab("/"), open_tab("/", browser: "other"))
  var held = Set.of([by_keys.value("Braid words")])
  deeds = Deed.all[..] + [Deed.write, :undo, :undo, :undo, :redo, :redo]
  for count in 0..40 {
    deed = deeds[rng.below(deeds.size)]
    carry_out(by_keys, deed, count, true)
    carry_out(by_buttons, deed, count, false)
    wait(100ms)
    expect outside_the_bench(by_keys) == outside_the_bench(by_buttons)
    text = by_keys.value("Braid words")
    expect text == by_buttons.value("Braid words")
    if deed is :undo | :redo | :undo_elsewhere { expect held.has(text) }
    held.add(text)
  }
}
