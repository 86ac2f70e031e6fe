// What forgetting leaves in the tab where it's chosen. The other tabs are in forget_mark.tests.
import test_tabs { BrowserTab, TabStorageArea, css, open_blank_tab, open_tab, role, wait }
import ./page_helpers { choose, forget_in, link_from, listed, open_with }

with test_tabs

pub const answer = "s1 s2 s1 # my answer\n= s2 s1 s2"
pub const full_twist = "(s1 s2)^3\n= s1 s2 s1 s1 s2 s1\n= (s1 s2 s1)^2"

pub fn expect_first_visit(tab: BrowserTab) {
  expect tab.value("Braid words") == "# A full twist is two half twists\n{full_twist}"
  expect tab.is_disabled("Undo") and tab.is_disabled("Redo") and listed(tab) == []
}

pub fn all_stored(tab: BrowserTab) -> Text {
  areas: List<TabStorageArea> = [:local, :session, :device, :tab, :unsent]
  areas.flat_map(area => tab.stored_keys(area).filter_map(key => tab.stored(area, key))).join(" ")
}

test "work is forgotten only if the student agrees, and then stays forgotten" {
  set_time_limit(120s)
  tab = open_with("s1^5")
  choose(tab, "Hopf link")
  tab.type("Braid words", "s1^7")
  stored = all_stored(tab)
  expect stored.contains("s1^5") and stored.contains("s1^7")

  tab.click("Earlier work")
  tab.click(role(:menuitem, "Forget my work"))
  expect tab.has_text(css("dialog"), "This can't be undone.")
  expect tab.has_text(css("dialog"), "The page's other tabs in this browser are cleared too.")
  tab.click("Cancel")
  expect tab.value("Braid words") == "s1^7" and listed(tab) == ["s1^5"]
  expect all_stored(tab) == stored and tab.is_enabled("Undo")

  forget_in(tab)
  expect_first_visit(tab)
  expect not all_stored(tab).contains("s1^")
  tab.reload()
  expect_first_visit(tab)
  expect_first_visit(open_tab("/"))
  tab.click("Tiếng Việt")
  expect tab.value("Các từ bện").ends_with(full_twist) and listed(tab) == []
  expect tab.is_disabled("Hoàn tác") and tab.is_disabled("Làm lại")
}

test "work can be forgotten before there's any earlier work" {
  set_time_limit(120s)
  tab = open_with("s1^5")
  expect listed(tab) == []
  forget_in(tab)
  expect_first_visit(open_tab("/"))
}

test "a link to forgotten work still opens, and Undo then gives the first example" {
  set_time_limit(120s)
  tab = open_with("s1^5")
  link = link_from(tab)
  forget_in(tab)
  tab.visit(link)
  expect tab.value("Braid words") == "s1^5"
  tab.click("Undo")
  expect tab.value("Braid words") == "# A full twist is two half twists\n{full_twist}"
}

test "once work is forgotten the page is as on a first visit, and no key brings it back" {
  set_time_limit(120s)
  tab = open_tab("/")
  (screen, drawing) = (tab.screen(), tab.bounding_box(css(".picture")))
  tab.type("Braid words", "(s1 s2)^3\ns1^5")
  for button in ["Undo", "Add a strand", "σ₁ at 1", "Join the ends", "Zoom in"] {
    tab.click(button)
  }

  forget_in(tab)
  expect tab.screen() == screen and tab.bounding_box(css(".picture")) == drawing
  for key in ["ctrl+z", "ctrl+z", "ctrl+shift+z", "ctrl+y"] {
    tab.press_in("Braid words", key)
    expect_first_visit(tab)
  }
}

test "copies of what couldn't be read are forgotten too, and other pages' keys are left" {
  set_time_limit(120s)
  tab = open_blank_tab()
  for key in ["braids", "braids.shelf"] { tab.store(:local, key, `{"text":"s1^5`) }
  tab.store(:tab, "braids", `{"text":"s1^6","newer":"s1^7"}`)
  tab.store(:local, "braidsmith", "kept")
  tab.visit("/")
  expect tab.stored_keys(:local).has("braids.unread")
  forget_in(tab)
  tab.type("Braid words", "s2")
  expect not all_stored(tab).contains("s1^") and tab.stored(:local, "braidsmith") == "kept"
}

test "with storage full from the start, forgetting still leaves this tab clean" {
  set_time_limit(120s)
  tab = open_blank_tab()
  tab.set_storage_full(true)
  tab.visit("/")
  tab.type("Braid words", answer)
  forget_in(tab)
  expect_first_visit(tab)
}

test "whenever storage is full, this tab is left clean, and so are the others or it says so" {
  set_time_limit(300s)
  (is_full_at_first, is_full_later, is_full_at_the_end) =
    (each(false, true), each(false, true), each(false, true))
  tabs = [open_blank_tab(), open_blank_tab()]
  for tab in tabs {
    tab.set_storage_full(is_full_at_first)
    tab.visit("/")
  }

  for (is_full, text) in [(is_full_at_first, "s1 # my answer"), (is_full_later, answer)] {
    for tab in tabs { tab.set_storage_full(is_full) }
    for tab in tabs { tab.paste("Braid words", text) }
  }

  for tab in tabs { tab.set_storage_full(is_full_at_the_end) }
  forget_in(tabs[0])
  is_warned = tabs[0].screen().contains("Other tabs and saved work may not have been cleared")
  expect is_warned == is_full_at_the_end
  cleared = tabs[..if is_warned { 1 } else { 2 }]
  for tab in cleared { expect_first_visit(tab) }

  // Nor is it saved once there's room, by itself or along with later work.
  for tab in cleared {
    tab.set_storage_full(false)
    tab.hide()
    wait(1m)
    tab.show()
    expect not all_stored(tab).contains("my answer")
    tab.type("Braid words", "s1^5")
    expect listed(tab) == [] and not all_stored(tab).contains("my answer")
    tab.reload()
    expect tab.value("Braid words") == "s1^5"
  }
}
