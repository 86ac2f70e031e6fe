// Forgetting reaches the other tabs, whether they're open, asleep or closed.
import random
import test_tabs { BrowserTab, TabStorageArea, css, open_blank_tab, open_tab }
import ./forgetting { all_stored, answer, expect_first_visit, full_twist }
import ./page_helpers { choose, forget_in, listed, open_with }

with test_tabs

fn copy_storage(area: TabStorageArea, from: BrowserTab, to: BrowserTab, is_heard: Bool = true) {
  for key in to.stored_keys(area) + from.stored_keys(area) {
    to.store(area, key, from.stored(area, key), is_heard: is_heard)
  }
}

// A browser gives a reopened tab what it had stored.
fn reopened(tab: BrowserTab) -> BrowserTab {
  (next, address) = (open_blank_tab(), tab.address())
  copy_storage(:tab, tab, next)
  tab.close()
  next.visit(address)
  next
}

test "another tab starts over too, whether it's open or is closed and reopened" {
  set_time_limit(180s)
  (has_moved_on, is_closed) = each((false, false), (true, false), (false, true))
  first = open_with(answer)
  if has_moved_on { choose(first, "Hopf link") }
  forget_in(open_tab("/"))

  tab = if is_closed { reopened(first) } else { first }
  expect_first_visit(tab)
  expect not all_stored(tab).contains("my answer")
  tab.type("Braid words", "s1^5")
  tab.reload()
  expect tab.value("Braid words") == "s1^5"
}

type Waking = show | reload | type | delete | undo | example | earlier_work

test "however a tab wakes that slept through it, it starts over, and later work is left alone" {
  set_time_limit(300s)
  waking = Waking.all[each(0..Waking.all.size)]
  tab = open_with("s1^4 # my answer")
  tab.type("Braid words", answer)
  if waking == :show { tab.hide() }

  // The other tab is in another browser, so that this one gets its writes without hearing of them.
  other = open_tab("/", browser: "other")
  forget_in(other)
  other.type("Braid words", "s2^7")
  copy_storage(:local, other, tab, is_heard: false)
  match waking {
    :show => tab.show()
    :reload => tab.reload()
    :type => tab.press("1")
    :delete => tab.press("backspace")
    :undo => tab.press("ctrl+z")
    :example => choose(tab, "Hopf link")
    :earlier_work => {
      tab.click("Earlier work")
      tab.click(css("[role=menuitem]:first-of-type", showing: "s"))
    }
  }

  expect tab.value("Braid words").ends_with(full_twist) and listed(tab) == ["s2^7"]
  expect tab.is_disabled("Undo") and tab.is_disabled("Redo")
  expect not all_stored(tab).contains("my answer") and open_tab("/").value("Braid words") == "s2^7"
}

type Deed = write | erase | undo | reload | reopen | change_language | forget

test "whatever three tabs do, none has forgotten work, and each keeps what it has written since" {
  set_time_limit(300s)
  var rng = random.new(each(0..3))
  var tabs = List.filled_by(3, _ => open_tab("/"))
  var forgotten = List<Text>(), written = List<Text>()
  editor = css("textarea")
  deeds = Deed.all[..] + [Deed.write, :write]
  for count in 0..24 {
    (at, deed) = (rng.below(3), deeds[rng.below(deeds.size)])
    (tab, before) = (copy tabs[at], tabs.map(it => it.value(editor)))
    match deed {
      :write => {
        written.push("#{count}.")
        tab.type(editor, "#{count}.")
      }
      :erase => tab.type(editor, "")
      :undo => tab.press_in(editor, "ctrl+z")
      :reload => tab.reload()
      :reopen => tabs[at] = reopened(tab)
      :change_language => tab.click(css(".top > a"))
      :forget => {
        forget_in(tab)
        forgotten.append(replace(edit written, []))
      }
    }

    for nth, other in tabs {
      held = "{other.value(editor)} {all_stored(other)}"
      expect not forgotten.any(it => held.contains(it))
      if deed == :forget {
        expect other.value(editor).ends_with(full_twist)
        expect other.count(css(".editor header button:disabled")) == 2
        expect not held.contains("sheets\":[\{")
      } else if nth != at or deed is :reload | :reopen | :change_language {
        expect other.value(editor) == before[nth]
      }
    }
  }
}

test "a closed tab that's reopened has its own work, unless that has been forgotten since" {
  set_time_limit(120s)
  is_forgotten = each(false, true)
  tab = open_with("s2")
  if is_forgotten { forget_in(tab) }

  // A browser gives a reopened tab what it had stored.
  reopened = open_blank_tab()
  reopened.store(:tab, "braids", `{"text":"s1^5"}`)
  reopened.visit("/")
  if is_forgotten { expect_first_visit(reopened) }
  expect (reopened.value("Braid words") == "s1^5") == not is_forgotten
  expect all_stored(reopened).contains("s1^5") == not is_forgotten
}

test "Back doesn't bring back work that was forgotten in the other language" {
  set_time_limit(120s)
  tab = open_with("s1^5")
  tab.click("Tiếng Việt")
  expect tab.value("Các từ bện") == "s1^5"
  forget_in(tab)
  tab.back()
  expect tab.value(css("textarea")).ends_with(full_twist)
  expect not all_stored(tab).contains("s1^5")
}
