// Earlier work tells an example from a student's own text, in either language.
import json
import random
import test_tabs { BrowserTab, css, open_tab, role }
import ./page_helpers { choose, forget_in, key_in, link_from, listed, open_examples, open_with }
import ./shelf { Shelf }

with test_tabs

test "an example isn't kept after a change of language, either way" {
  set_time_limit(120s)
  tab = open_tab("/")
  tab.click("Tiếng Việt")
  choose(tab, "Liên kết Hopf")
  expect listed(tab) == []
  tab.click("English")
  expect tab.value("Braid words") == "# Liên kết Hopf\ns1^2"
  choose(tab, "Trefoil knot")
  expect listed(tab) == []
}

fn open_hopf_and_change_language() -> BrowserTab {
  tab = open_tab("/")
  choose(tab, "Hopf link")
  tab.click("Tiếng Việt")
  tab
}

test "an example from the other language isn't kept when it's deleted or typed over" {
  set_time_limit(120s)
  is_typed_over = each(false, true)
  tab = open_hopf_and_change_language()
  tab.reload()
  if is_typed_over {
    tab.press_in("Các từ bện", "ctrl+a")
    key_in(tab, "s3")
  } else {
    tab.press_in("Các từ bện", "ctrl+end")
    for _ in "# Hopf link\ns1^2".chars { tab.press("backspace") }
  }

  expect tab.value("Các từ bện") == if is_typed_over { "s3" } else { "" }
  expect listed(tab) == []
}

test "an example from the other language isn't kept by a new tab" {
  set_time_limit(120s)
  first = open_hopf_and_change_language()
  address = first.address()
  first.close()
  tab = open_tab(address)
  expect tab.value("Các từ bện") == "# Hopf link\ns1^2"
  choose(tab, "Nút ba lá")
  expect listed(tab) == []
}

test "an example that's changed in the other language is kept" {
  set_time_limit(120s)
  tab = open_hopf_and_change_language()
  tab.press_in("Các từ bện", "ctrl+end")
  key_in(tab, " s2")
  choose(tab, "Nút ba lá")
  expect listed(tab) == ["# Hopf link / s1^2 s2"]
}

test "an example's word is kept under another comment, or under none" {
  set_time_limit(120s)
  text = each("# Bài 1\ns1^2", "s1^2", "# Nút ba lá\ns1^2")
  tab = open_with(text)
  tab.click("Tiếng Việt")
  choose(tab, "Nút ba lá")
  expect listed(tab) == [text.replace("\n", " / ")]
}

test "the example that a tab starts over on isn't kept when it changes language" {
  set_time_limit(120s)
  (first, second) = (open_tab("/"), open_tab("/"))
  second.click("Tiếng Việt")
  forget_in(first)
  second.click("English")
  expect listed(first) == []
  choose(second, "Hopf link")
  expect listed(first) == [] and listed(second) == []
}

test "a tab that has only changed language doesn't hide the latest work from a new one" {
  set_time_limit(120s)
  untouched = open_tab("/")
  open_with("s2^7").close()
  untouched.click("Tiếng Việt")
  expect open_tab("/").value(css("textarea")) == "s2^7"
}

// Returns the example's text, in the tab's language.
fn choose_nth(tab: BrowserTab, nth: Int) -> Text {
  open_examples(tab)
  tab.click(role(:menuitem, tab.texts(css("[role=group] > [role=menuitem]"))[nth]))
  tab.value(css("textarea"))
}

// The menu leaves out the text that's in the editor, and this doesn't.
fn shelved(tab: BrowserTab) -> List<Text> {
  json.decode<Shelf>(tab.stored(:local, "braids.shelf") else "\{}").sheets.map(it => it.text)
}

test "no example is kept when it comes by a link, whichever languages the two pages are in" {
  set_time_limit(300s)
  (sender, friend) = (open_tab("/"), open_tab("/", browser: "phone"))
  for tab in [sender, friend] {
    if each(false, true) { tab.click("Tiếng Việt") }
  }

  for nth in 0..Example.all.size {
    text = choose_nth(sender, nth)
    friend.visit("{friend.address()}#{link_from(sender).cut('#').1 else ""}")
    expect friend.value(css("textarea")) == text
    expect shelved(sender) == [] and shelved(friend) == []
  }
}

type Deed = choose | change_language | reload | new_tab | undo | erase | change | write | forget

test "whatever two tabs do in either language, just the texts that the student wrote are kept" {
  set_time_limit(300s)
  var rng = random.new(each(0..3))
  var tabs = List.filled_by(2, _ => open_tab("/")), written = List<Text>()
  editor = css("textarea")
  deeds = Deed.all[..] + [Deed.choose, :choose, :change_language, :change_language, :change]
  for count in 0..30 {
    (at, deed) = (rng.below(2), deeds[rng.below(deeds.size)])
    (tab, before) = (copy tabs[at], tabs[at].value(editor))

    // Going on with one's own text would replace it, which clearing.tests covers.
    if deed is :undo | :change and written.has(before) { continue }
    match deed {
      :choose => _ = choose_nth(tab, rng.below(Example.all.size))
      :change_language => tab.click(css(".top > a"))
      :reload => tab.reload()
      :new_tab => {
        tab.close()
        tabs[at] = open_tab("/")
      }
      :undo => tab.press_in(editor, "ctrl+z")
      :erase => tab.type(editor, "")
      :change => {
        tab.press_in(editor, if rng.below(2) == 0 { "ctrl+home" } else { "ctrl+end" })
        tab.paste(editor, " #{count}")
      }
      :write => {
        tab.press_in(editor, "ctrl+a")
        tab.paste(editor, "# {count}\n{Example.all[rng.below(Example.all.size)].words}")
      }
      :forget => {
        forget_in(tab)
        written.clear()
      }
    }

    if deed is :change | :write { written.push(tab.value(editor)) }
    if deed is :change_language | :reload { expect tab.value(editor) == before }
    expect shelved(tabs[at]).sorted() == written.sorted()
  }
}
