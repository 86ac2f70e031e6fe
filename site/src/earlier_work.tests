// Work can be got back, whatever has taken its place. Clearing the editor is in clearing.tests.
import test_tabs { BrowserTab, css, open_tab }
import ./page_helpers { choose, link_from, link_to_s3, listed, open_with }

with test_tabs

// Whether the page shows `text`, or has it in a menu from which it can be opened.
pub fn can_get_back(tab: BrowserTab, text: Str) -> Bool {
  if tab.value("Braid words") == text { return true }
  tab.click("Earlier work")
  tab.click(css("[role=menuitem]", showing: text))
  tab.value("Braid words") == text
}

test "work that a link replaced is still there after a change of language" {
  set_time_limit(120s)
  link = link_from(open_tab("/", browser: "teacher"))
  open_with("s1 s5 s1").close()
  tab = open_tab(link)
  tab.click("Tiếng Việt")
  tab.click("English")
  expect can_get_back(tab, "s1 s5 s1")
}

test "a closed tab's work is still there after an older tab is reloaded" {
  set_time_limit(120s)
  older = open_with("s1")
  open_with("s2 s5 s2").close()
  older.reload()
  expect can_get_back(open_tab("/"), "s2 s5 s2")
}

// Everything that can take the place of some work, in the editor or in the browser's storage.
type Newcomer = example | link_here | link_in_new_tab | typing_in_new_tab | typing_in_older_tab

test "whatever takes the place of someone's work, they can get it back on another day" {
  set_time_limit(300s)
  newcomer = Newcomer.all[each(0..Newcomer.all.size)]
  older = open_with("s4")
  mine = open_with("s1 s5 s1")
  match newcomer {
    :example => {
      choose(mine, "Hopf link")
      mine.type("Braid words", "s3")
    }
    :link_here => mine.visit(link_to_s3)
    :link_in_new_tab => open_tab(link_to_s3).close()
    :typing_in_new_tab => open_with("s3").close()
    :typing_in_older_tab => older.type("Braid words", "s3")
  }

  mine.close()
  older.close()
  tab = open_tab("/")
  expect tab.value("Braid words") == "s3"
  expect can_get_back(tab, "s1 s5 s1")
}

test "tabs that take turns to type leave one text each, the latest first" {
  set_time_limit(120s)
  (first, second) = (open_tab("/"), open_tab("/"))
  expect listed(first) == []
  first.type("Braid words", "s1^1")
  second.type("Braid words", "s2^1")
  for power in 2..=3 {
    for tab in [first, second] {
      tab.press_in("Braid words", "backspace")
      tab.press("{power}")
    }
  }

  second.click("Add a strand")
  second.type("Braid words", "")
  expect listed(second) == ["s2^3", "s1^3"]
  expect can_get_back(second, "s2^3") and second.is_visible("4 strands")
  expect listed(second) == ["s1^3"]
}

test "work that was saved before there was a shelf outlasts a link" {
  set_time_limit(120s)
  tab = open_tab("/")
  tab.store(:local, "braids", `{"text":"s1 s5 s1"}`)
  linked = open_tab(link_to_s3)
  linked.reload()
  expect linked.value("Braid words") == "s3" and can_get_back(linked, "s1 s5 s1")
}
