import test_tabs { css, open_blank_tab, open_tab }
import ./earlier_work { can_get_back }
import ./page_helpers { listed, open_with }

with test_tabs

test "a reload keeps the text, the strands, the line and the closure" {
  tab = open_with("s1\ns1 (")
  for button in ["Add a strand", "Previous line", "Join the ends"] { tab.click(button) }
  tab.reload()
  expect tab.value("Braid words") == "s1\ns1 (" and tab.is_disabled("Undo")
  expect tab.texts(css(".loops li")) == ["A strands 1, 2", "B strand 3"]
}

test "two tabs each keep their own work, and a third gets the latest" {
  set_time_limit(120s)
  (first, second) = (open_with("s1"), open_with("s2"))
  expect open_tab("/").value("Braid words") == "s2"
  first.reload()
  second.reload()
  expect first.value("Braid words") == "s1" and second.value("Braid words") == "s2"
}

test "work, earlier work and a mark of forgetting are read as they have always been stored" {
  set_time_limit(120s)
  tab = open_blank_tab()
  for (key, stored) in [
    ("braids", `{"text":"s1^3","strands":3,"line":1,"is_joined":true}`),
    ("braids.shelf", `{"sheets":[{"text":"s1^3","strands":3},{"text":"s2 s1","strands":5}]}`),
    ("braids-forgotten", "1700000000000"),
  ] {
    tab.store(:local, key, stored)
  }

  tab.visit("/")
  expect tab.value("Braid words") == "s1^3" and tab.is_visible("3 strands")
  expect tab.texts(css(".facts h2, .linkings td:last-child")) == ["2 loops: a link", "0"]
  expect listed(tab) == ["s2 s1"]
  expect can_get_back(tab, "s2 s1") and tab.is_visible("5 strands")
}
