import json
import random
import test_tabs { BrowserTab, TabStorageArea, css, open_blank_tab, open_tab, role, wait }
import ./drafts { Kept }
import ./page_helpers { choose, forget_in, link_from, link_to_s3, listed, open_with }

with test_tabs

test "a reload keeps the text, the strands, the line and the closure" {
  tab = open_with("s1\ns1 (")
  for button in ["Add a strand", "Previous line", "Join the ends"] { tab.click(button) }
  tab.reload()
  expect tab.value("Braid words") == "s1\ns1 (" and tab.is_disabled("Undo")
  expect tab.texts(css(".loops li")) == ["A strands 1, 2", "B strand 3"]
}

test "two tabs each keep their own work, and a third gets the latest" {
  set_time_limit(120s)
  (first, second) = (open_with("s1"), open_with("s2"))
  expect open_tab("/").value("Braid words") == "s2"
  first.reload()
  second.reload()
  expect first.value("Braid words") == "s1" and second.value("Braid words") == "s2"
}

test "a link opens the same work for someone else, once, and they can get their own back" {
  set_time_limit(120s)
  sender = open_with("σ₁² # 100% \"đúng\" & +")
  sender.click("Add a strand")
  sender.click("Join the ends")

  friend = open_tab("/", browser: "phone")
  friend.type("Braid words", "s5")
  friend.visit(link_from(sender))
  expect friend.value("Braid words") == "σ₁² # 100% \"đúng\" & +"
  expect friend.texts(css(".facts h2")) == ["3 loops: a link"]
  friend.click("Undo")
  friend.reload()
  expect friend.value("Braid words") == "s5"
}

test "a link works in a browser that has never seen the page" {
  expect open_tab(link_from(open_with("s2")), browser: "phone").value("Braid words") == "s2"
}

test "a link that was cut short changes nothing, and says so" {
  tab = open_with("s1 s2")
  tab.visit(link_from(tab).first_bytes(20))
  expect tab.is_visible("That link is incomplete, so nothing was opened.")
  expect tab.value("Braid words") == "s1 s2"
}

fn link_with(fragment: Str) -> Text { "/#{fragment.percent_encode()}" }

test "a link gives the line on show, the strands and the closure" {
  set_time_limit(120s)
  tab = open_tab(link_with(`{"text":"s1^2\n~ s1^2 s3","strands":3,"line":2,"is_joined":true}`))
  expect tab.texts(css(".stage h2")) == ["Line 2"] and tab.is_visible("4 strands")
  expect tab.texts(css(".step")) == ["Stabilize"]
  expect tab.texts(css(".loops li")) == ["A strand 1", "B strand 2", "C strands 3, 4"]
  expect tab.texts(css(".linkings td:last-child")) == ["+1", "0", "0"]
}

test "a link with too many strands is refused, and one past the last line shows the last" {
  tab = open_with("s5")
  tab.visit(link_with(`{"text":"s1","strands":13}`))
  expect tab.is_visible("That link is incomplete, so nothing was opened.")
  expect tab.value("Braid words") == "s5"
  tab.visit(link_with(`{"text":"s1\ns2","line":99}`))
  expect tab.value("Braid words") == "s1\ns2" and tab.texts(css(".stage h2")) == ["Line 2"]
}

// Whether the page shows `text`, or has it in a menu from which it can be opened.
fn can_get_back(tab: BrowserTab, text: Str) -> Bool {
  if tab.value("Braid words") == text { return true }
  tab.click("Earlier work")
  tab.click(css("[role=menuitem]", showing: text))
  tab.value("Braid words") == text
}

test "work that a link replaced is still there after a change of language" {
  set_time_limit(120s)
  link = link_from(open_tab("/", browser: "teacher"))
  open_with("s1 s5 s1").close()
  tab = open_tab(link)
  tab.click("Tiếng Việt")
  tab.click("English")
  expect can_get_back(tab, "s1 s5 s1")
}

test "a closed tab's work is still there after an older tab is reloaded" {
  set_time_limit(120s)
  older = open_with("s1")
  open_with("s2 s5 s2").close()
  older.reload()
  expect can_get_back(open_tab("/"), "s2 s5 s2")
}

// Everything that can take the place of some work, in the editor or in the browser's storage.
type Newcomer = example | link_here | link_in_new_tab | typing_in_new_tab | typing_in_older_tab

test "whatever takes the place of someone's work, they can get it back on another day" {
  set_time_limit(300s)
  newcomer = Newcomer.all[each(0..Newcomer.all.size)]
  older = open_with("s4")
  mine = open_with("s1 s5 s1")
  match newcomer {
    :example => {
      choose(mine, "Hopf link")
      mine.type("Braid words", "s3")
    }
    :link_here => mine.visit(link_to_s3)
    :link_in_new_tab => open_tab(link_to_s3).close()
    :typing_in_new_tab => open_with("s3").close()
    :typing_in_older_tab => older.type("Braid words", "s3")
  }

  mine.close()
  older.close()
  tab = open_tab("/")
  expect tab.value("Braid words") == "s3"
  expect can_get_back(tab, "s1 s5 s1")
}

test "tabs that take turns to type leave one text each, the latest first" {
  set_time_limit(120s)
  (first, second) = (open_tab("/"), open_tab("/"))
  expect listed(first) == []
  first.type("Braid words", "s1^1")
  second.type("Braid words", "s2^1")
  for power in 2..=3 {
    for tab in [first, second] {
      tab.press_in("Braid words", "backspace")
      tab.press("{power}")
    }
  }

  second.click("Add a strand")
  second.type("Braid words", "")
  expect listed(second) == ["s2^3", "s1^3"]
  expect can_get_back(second, "s2^3") and second.is_visible("4 strands")
  expect listed(second) == ["s1^3"]
}

test "work that was saved before there was a shelf outlasts a link" {
  set_time_limit(120s)
  tab = open_tab("/")
  tab.store(:local, "braids", `{"text":"s1 s5 s1"}`)
  linked = open_tab(link_to_s3)
  linked.reload()
  expect linked.value("Braid words") == "s3" and can_get_back(linked, "s1 s5 s1")
}

test "work, earlier work and a mark of forgetting are read as they have always been stored" {
  set_time_limit(120s)
  tab = open_blank_tab()
  for (key, stored) in [
    ("braids", `{"text":"s1^3","strands":3,"line":1,"is_joined":true}`),
    ("braids.shelf", `{"sheets":[{"text":"s1^3","strands":3},{"text":"s2 s1","strands":5}]}`),
    ("braids-forgotten", "1700000000000"),
  ] {
    tab.store(:local, key, stored)
  }

  tab.visit("/")
  expect tab.value("Braid words") == "s1^3" and tab.is_visible("3 strands")
  expect tab.texts(css(".facts h2, .linkings td:last-child")) == ["2 loops: a link", "0"]
  expect listed(tab) == ["s2 s1"]
  expect can_get_back(tab, "s2 s1") and tab.is_visible("5 strands")
}

fn open_link_to(text: Str) -> BrowserTab {
  open_tab("/#{json.encode(Kept { text }).percent_encode()}")
}

test "a link that was written on Windows lights the symbol that's selected" {
  tab = open_link_to("s1\r\ns1\r\ns1\r\ns1 s2 s3 s4")
  tab.press_in("Braid words", "ctrl+end")
  tab.press("shift+left")
  wait(100ms)
  expect tab.texts(css(".symbol[aria-pressed=true]")) == ["σ₄"]
}

test "however a link ends its lines, those that are checked are those in the editor" {
  end = each("\r", "\r\n", "\n\r", "\r\r\n", "\n")
  tab = open_link_to("s1 s3 # start{end}s3 s1{end}s2")
  (shown, checked) = (tab.value("Braid words"), tab.texts(css(".line")))
  expect json.decode<Kept>(tab.stored(:tab, "braids") else "").text == shown

  tab.type("Braid words", "")
  tab.type("Braid words", shown)
  expect tab.texts(css(".line")) == checked and checked.size == 3
}

const full_twist = "(s1 s2)^3\n= s1 s2 s1 s1 s2 s1\n= (s1 s2 s1)^2"

fn expect_first_visit(tab: BrowserTab) {
  expect tab.value("Braid words") == "# A full twist is two half twists\n{full_twist}"
  expect tab.is_disabled("Undo") and tab.is_disabled("Redo") and listed(tab) == []
}

fn all_stored(tab: BrowserTab) -> Text {
  areas: List<TabStorageArea> = [:local, :session, :device, :tab, :unsent]
  areas.flat_map(area => tab.stored_keys(area).filter_map(key => tab.stored(area, key))).join(" ")
}

test "work is forgotten only if the student agrees, and then stays forgotten" {
  set_time_limit(120s)
  tab = open_with("s1^5")
  choose(tab, "Hopf link")
  tab.type("Braid words", "s1^7")
  stored = all_stored(tab)
  expect stored.contains("s1^5") and stored.contains("s1^7")

  tab.click("Earlier work")
  tab.click(role(:menuitem, "Forget my work"))
  expect tab.has_text(css("dialog"), "This can't be undone.")
  expect tab.has_text(css("dialog"), "The page's other tabs in this browser are cleared too.")
  tab.click("Cancel")
  expect tab.value("Braid words") == "s1^7" and listed(tab) == ["s1^5"]
  expect all_stored(tab) == stored and tab.is_enabled("Undo")

  forget_in(tab)
  expect_first_visit(tab)
  expect not all_stored(tab).contains("s1^")
  tab.reload()
  expect_first_visit(tab)
  expect_first_visit(open_tab("/"))
  tab.click("Tiếng Việt")
  expect tab.value("Các từ bện").ends_with(full_twist) and listed(tab) == []
  expect tab.is_disabled("Hoàn tác") and tab.is_disabled("Làm lại")
}

test "work can be forgotten before there's any earlier work" {
  set_time_limit(120s)
  tab = open_with("s1^5")
  expect listed(tab) == []
  forget_in(tab)
  expect_first_visit(open_tab("/"))
}

test "a link to forgotten work still opens, and Undo then gives the first example" {
  set_time_limit(120s)
  tab = open_with("s1^5")
  link = link_from(tab)
  forget_in(tab)
  tab.visit(link)
  expect tab.value("Braid words") == "s1^5"
  tab.click("Undo")
  expect tab.value("Braid words") == "# A full twist is two half twists\n{full_twist}"
}

test "once work is forgotten the page is as on a first visit, and no key brings it back" {
  set_time_limit(120s)
  tab = open_tab("/")
  (screen, drawing) = (tab.screen(), tab.bounding_box(css(".picture")))
  tab.type("Braid words", "(s1 s2)^3\ns1^5")
  for button in ["Undo", "Add a strand", "σ₁ at 1", "Join the ends", "Zoom in"] {
    tab.click(button)
  }

  forget_in(tab)
  expect tab.screen() == screen and tab.bounding_box(css(".picture")) == drawing
  for key in ["ctrl+z", "ctrl+z", "ctrl+shift+z", "ctrl+y"] {
    tab.press_in("Braid words", key)
    expect_first_visit(tab)
  }
}

test "copies of what couldn't be read are forgotten too, and other pages' keys are left" {
  set_time_limit(120s)
  tab = open_blank_tab()
  for key in ["braids", "braids.shelf"] { tab.store(:local, key, `{"text":"s1^5`) }
  tab.store(:tab, "braids", `{"text":"s1^6","newer":"s1^7"}`)
  tab.store(:local, "braidsmith", "kept")
  tab.visit("/")
  expect tab.stored_keys(:local).has("braids.unread")
  forget_in(tab)
  tab.type("Braid words", "s2")
  expect not all_stored(tab).contains("s1^") and tab.stored(:local, "braidsmith") == "kept"
}

const answer = "s1 s2 s1 # my answer\n= s2 s1 s2"

fn copy_storage(area: TabStorageArea, from: BrowserTab, to: BrowserTab, is_heard: Bool = true) {
  for key in to.stored_keys(area) + from.stored_keys(area) {
    to.store(area, key, from.stored(area, key), is_heard: is_heard)
  }
}

// A browser gives a reopened tab what it had stored.
fn reopened(tab: BrowserTab) -> BrowserTab {
  (next, address) = (open_blank_tab(), tab.address())
  copy_storage(:tab, tab, next)
  tab.close()
  next.visit(address)
  next
}

test "another tab starts over too, whether it's open or is closed and reopened" {
  set_time_limit(180s)
  (has_moved_on, is_closed) = each((false, false), (true, false), (false, true))
  first = open_with(answer)
  if has_moved_on { choose(first, "Hopf link") }
  forget_in(open_tab("/"))

  tab = if is_closed { reopened(first) } else { first }
  expect_first_visit(tab)
  expect not all_stored(tab).contains("my answer")
  tab.type("Braid words", "s1^5")
  tab.reload()
  expect tab.value("Braid words") == "s1^5"
}

type Waking = show | reload | type | delete | undo | example | earlier_work

test "however a tab wakes that slept through it, it starts over, and later work is left alone" {
  set_time_limit(300s)
  waking = Waking.all[each(0..Waking.all.size)]
  tab = open_with("s1^4 # my answer")
  tab.type("Braid words", answer)
  if waking == :show { tab.hide() }

  // The other tab is in another browser, so that this one gets its writes without hearing of them.
  other = open_tab("/", browser: "other")
  forget_in(other)
  other.type("Braid words", "s2^7")
  copy_storage(:local, other, tab, is_heard: false)
  match waking {
    :show => tab.show()
    :reload => tab.reload()
    :type => tab.press("1")
    :delete => tab.press("backspace")
    :undo => tab.press("ctrl+z")
    :example => choose(tab, "Hopf link")
    :earlier_work => {
      tab.click("Earlier work")
      tab.click(css("[role=menuitem]:first-of-type", showing: "s"))
    }
  }

  expect tab.value("Braid words").ends_with(full_twist) and listed(tab) == ["s2^7"]
  expect tab.is_disabled("Undo") and tab.is_disabled("Redo")
  expect not all_stored(tab).contains("my answer") and open_tab("/").value("Braid words") == "s2^7"
}

type Deed = write | erase | undo | reload | reopen | change_language | forget

test "whatever three tabs do, none has forgotten work, and each keeps what it has written since" {
  set_time_limit(300s)
  var rng = random.new(each(0..3))
  var tabs = List.filled_by(3, _ => open_tab("/"))
  var forgotten = List<Text>(), written = List<Text>()
  editor = css("textarea")
  deeds = Deed.all[..] + [Deed.write, :write]
  for count in 0..24 {
    (at, deed) = (rng.below(3), deeds[rng.below(deeds.size)])
    (tab, before) = (copy tabs[at], tabs.map(it => it.value(editor)))
    match deed {
      :write => {
        written.push("#{count}.")
        tab.type(editor, "#{count}.")
      }
      :erase => tab.type(editor, "")
      :undo => tab.press_in(editor, "ctrl+z")
      :reload => tab.reload()
      :reopen => tabs[at] = reopened(tab)
      :change_language => tab.click(css(".top > a"))
      :forget => {
        forget_in(tab)
        forgotten.append(replace(edit written, []))
      }
    }

    for nth, other in tabs {
      held = "{other.value(editor)} {all_stored(other)}"
      expect not forgotten.any(it => held.contains(it))
      if deed == :forget {
        expect other.value(editor).ends_with(full_twist)
        expect other.count(css(".editor header button:disabled")) == 2
        expect not held.contains("sheets\":[\{")
      } else if nth != at or deed is :reload | :reopen | :change_language {
        expect other.value(editor) == before[nth]
      }
    }
  }
}

test "with storage full from the start, forgetting still leaves this tab clean" {
  set_time_limit(120s)
  tab = open_blank_tab()
  tab.set_storage_full(true)
  tab.visit("/")
  tab.type("Braid words", answer)
  forget_in(tab)
  expect_first_visit(tab)
}

test "whenever storage is full, this tab is left clean, and so are the others or it says so" {
  set_time_limit(300s)
  (is_full_at_first, is_full_later, is_full_at_the_end) =
    (each(false, true), each(false, true), each(false, true))
  tabs = [open_blank_tab(), open_blank_tab()]
  for tab in tabs {
    tab.set_storage_full(is_full_at_first)
    tab.visit("/")
  }

  for (is_full, text) in [(is_full_at_first, "s1 # my answer"), (is_full_later, answer)] {
    for tab in tabs { tab.set_storage_full(is_full) }
    for tab in tabs { tab.paste("Braid words", text) }
  }

  for tab in tabs { tab.set_storage_full(is_full_at_the_end) }
  forget_in(tabs[0])
  is_warned = tabs[0].screen().contains("Other tabs and saved work may not have been cleared")
  expect is_warned == is_full_at_the_end
  cleared = tabs[..if is_warned { 1 } else { 2 }]
  for tab in cleared { expect_first_visit(tab) }

  // Nor is it saved once there's room, by itself or along with later work.
  for tab in cleared {
    tab.set_storage_full(false)
    tab.hide()
    wait(1m)
    tab.show()
    expect not all_stored(tab).contains("my answer")
    tab.type("Braid words", "s1^5")
    expect listed(tab) == [] and not all_stored(tab).contains("my answer")
    tab.reload()
    expect tab.value("Braid words") == "s1^5"
  }
}

test "a closed tab that's reopened has its own work, unless that has been forgotten since" {
  set_time_limit(120s)
  is_forgotten = each(false, true)
  tab = open_with("s2")
  if is_forgotten { forget_in(tab) }

  // A browser gives a reopened tab what it had stored.
  reopened = open_blank_tab()
  reopened.store(:tab, "braids", `{"text":"s1^5"}`)
  reopened.visit("/")
  if is_forgotten { expect_first_visit(reopened) }
  expect (reopened.value("Braid words") == "s1^5") == not is_forgotten
  expect all_stored(reopened).contains("s1^5") == not is_forgotten
}

test "Back doesn't bring back work that was forgotten in the other language" {
  set_time_limit(120s)
  tab = open_with("s1^5")
  tab.click("Tiếng Việt")
  expect tab.value("Các từ bện") == "s1^5"
  forget_in(tab)
  tab.back()
  expect tab.value(css("textarea")).ends_with(full_twist)
  expect not all_stored(tab).contains("s1^5")
}
