// What Earlier work keeps of a text that's cleared from the editor.
import json
import random
import test_tabs { BrowserTab, css, open_tab }
import ./drafts { Sheet }
import ./page_helpers { choose, erase, key_in, listed, open_and_key_in }
import ./shelf { Shelf }

with test_tabs

type Way = backspace | delete | erase | type_over | paste_over

// The last two leave `next` in the editor.
fn clear(tab: BrowserTab, way: Way, next: Str) {
  match way {
    :backspace | :delete => {
      tab.press_in("Braid words", if way == :delete { "ctrl+home" } else { "ctrl+end" })
      for _ in tab.value("Braid words").chars { tab.press(way.name) }
    }
    :erase => erase(tab)
    :type_over | :paste_over => {
      tab.press_in("Braid words", "ctrl+a")
      if way == :type_over { key_in(tab, next) } else { tab.paste("Braid words", next) }
    }
  }

  expect tab.value("Braid words") == if way is :type_over | :paste_over { next } else { "" }
}

test "however a derivation is cleared, it's kept whole and alone, with its strands" {
  set_time_limit(180s)
  tab = open_and_key_in("s1 s2 s1\n= s2 s1 s2")
  tab.click("Add a strand")
  clear(tab, Way.all[each(0..Way.all.size)], "s1^3")
  tab.reload()
  expect listed(tab) == ["s1 s2 s1 / = s2 s1 s2"]
  tab.click("Earlier work")
  tab.click(css("[role=menuitem]", showing: "s1 s2 s1"))
  expect tab.value("Braid words") == "s1 s2 s1\n= s2 s1 s2" and tab.is_visible("4 strands")
}

test "a correction replaces the version before it" {
  tab = open_and_key_in("s1 s2 s3")
  tab.press("backspace")
  key_in(tab, "1")
  choose(tab, "Hopf link")
  expect listed(tab) == ["s1 s2 s1"]
}

test "a reload ends a run of deleting, and a click elsewhere doesn't" {
  set_time_limit(120s)
  is_reloaded = each(true, false)
  tab = open_and_key_in("s1 s2 s3")
  for _ in 0..3 { tab.press("backspace") }
  if is_reloaded { tab.reload() } else { tab.click(css("h1")) }
  clear(tab, :backspace, "")
  expect listed(tab) == [if is_reloaded { "s1 s2" } else { "s1 s2 s3" }]
}

test "an Undo that turns a text back into an example leaves that text in Earlier work" {
  tab = open_tab("/")
  choose(tab, "Hopf link")
  tab.press_in("Braid words", "ctrl+end")
  key_in(tab, " s2")
  tab.press("ctrl+z")
  expect tab.value("Braid words") == "# Hopf link\ns1^2"
  expect listed(tab) == ["# Hopf link / s1^2 s2"]
}

test "no piece of an example is kept, and deleting through an example leaves none either" {
  addition = each("", " s2")
  tab = open_and_key_in("")
  choose(tab, "Hopf link")
  tab.press_in("Braid words", "ctrl+end")
  key_in(tab, addition)
  clear(tab, :backspace, "")
  expect listed(tab) == if addition == "" { [] } else { ["# Hopf link / s1^2 s2"] }
}

test "once Undo has gone back to other work, that's the work which deleting clears" {
  tab = open_and_key_in("s1 s2")
  clear(tab, :paste_over, "s3 s4")
  tab.press("backspace")
  for _ in 0..2 { tab.click("Undo") }
  clear(tab, :backspace, "")
  expect listed(tab) == ["s1 s2"]
}

test "indenting the whole text isn't typing over it" {
  tab = open_and_key_in("s1\ns2")
  for key in ["ctrl+a", "tab"] { tab.press(key) }
  expect tab.value("Braid words") == "  s1\n  s2" and listed(tab) == []
}

// A plain model of Earlier work. It has the present text, and each that was typed over or deleted
// until nothing was left, as it stood before that began. `cleared` has the latest first.
data Model { present: Sheet, cleared: List<Sheet> = [], before_deleting: Sheet? = none }

fn Model.keep(edit self, sheet: Sheet) {
  if not sheet.text.is_blank() { @cleared.insert(0, sheet) }
}

fn Model.write(edit self, text: Str) {
  @before_deleting = none
  @present.text = text
}

fn Model.delete(edit self, left: Str) {
  before = @before_deleting.take() else copy @present
  if left.is_blank() { @keep(before) } else { @before_deleting = before }
  @present.text = left
}

type Deed =
  | write
  | write_line
  | retype_end
  | backspace
  | delete
  | delete_end
  | add_strand
  | leave
  | clear

// No letter is typed twice, so no two versions have the same text.
const letters = "abcdefghijklmnopqrstuvwxyzABCDEFGHIJKLMNOPQRSTUVWXYZ0123456789"

fn carry_out(tab: BrowserTab, deed: Deed, way: Way, next: Str, edit model: Model) {
  tab.press_in("Braid words", if deed == :delete { "ctrl+home" } else { "ctrl+end" })
  match deed {
    :write => key_in(tab, next)
    :write_line => key_in(tab, "\n{next}")
    :retype_end => for key in ["shift+left", next[..1]] { tab.press(key) }
    :backspace | :delete => tab.press(deed.name)
    :delete_end => for key in ["shift+left", "shift+left", "delete"] { tab.press(key) }
    :add_strand => tab.click("Add a strand")
    :leave => tab.click(css("h1"))
    :clear => clear(tab, way, next)
  }

  text = tab.value("Braid words")
  is_typed_over = deed == :clear and way is :type_over | :paste_over
  if is_typed_over or (deed == :retype_end and text.trim().size == 1) {
    model.keep(copy model.present)
  }

  if is_typed_over or deed is :write | :write_line | :retype_end {
    model.write(text)
  } else if deed == :add_strand {
    model.present.strands += 1
  } else if deed != :leave {
    model.delete(text)
  }
}

test "whatever is typed and deleted, just the present text and those that were cleared are kept" {
  set_time_limit(300s)
  var rng = random.new(each(0..4))
  tab = open_and_key_in("")
  var model = Model { present: Sheet { text: "" } }
  deeds = Deed.all[..] + [Deed.write, :write, :backspace, :clear, :clear]
  for count in 0..letters.size / 2 {
    (deed, way) = (deeds[rng.below(deeds.size)], Way.all[rng.below(Way.all.size)])
    carry_out(tab, deed, way, letters[2 * count..2 * count + 2], edit model)
    present = [model.present].filter(it => not it.text.is_blank())
    stored = json.decode<Shelf>(tab.stored(:local, "braids.shelf") else "\{}")
    expect stored.sheets == present + model.cleared
  }
}
